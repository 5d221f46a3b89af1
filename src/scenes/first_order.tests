// README.md's example of filling a first order.
import server/scenarios
import ./helpers { ask, expect_accepted, lead_reds_to, wait_for_shake, with_ann_on_slow_server }

test "README.md's example runs as shown" with scenarios {
  with_ann_on_slow_server(() => {
    expect ask("orders") == """
      Open orders:
        1: Bozena wants 50 red at 85% purity, for 225 coins, within 390 shakes
        2: Greta wants 90 green at 60% purity, for 180 coins, within 394 shakes
        3: Greta wants 30 blue at 85% purity, for 135 coins, within 312 shakes
      """
    expect ask("chart hopper thickness") == """
      The thickness of the newest 100 beads (Red, Amber, Green, Blue, White):
          1.5-1.7 |AAGWWWWWWWWWWWWWWWWWWWW
          1.8-2.0 |AAAAAW
          2.1-2.3 |AAAAAAAAAGGBBBBBBBB
          2.4-2.6 |GGGGGGGGGGGGGBBBBBBBBBBW
          2.7-2.9 |GGGGGGGB
          3.0-3.2 |
          3.3-3.5 |RRR
          3.6-3.8 |RRRRRRRRRRRR
          3.9-4.1 |RRRRR
      """

    expect ask("build slot thin 3.0") == "You built thin (slot 3.0)."
    expect ask("build bin reds") == "You built reds (bin)."
    expect ask("connect thin through scrap") == "You connected thin through > scrap."
    expect ask("connect thin over reds") == "You connected thin over > reds."
    expect ask("connect hopper thin") == "You connected hopper out > thin."

    wait_for_shake(60)
    expect ask("inspect reds") == """
      reds (bin) holds 84 beads.
         76 red    90%
          3 white   3%
          2 amber   2%
          2 blue    2%
          1 green   1%
      """
    expect ask("fill 1 reds")
      == "You filled order 1 from reds. Bozena paid 225 coins, and the till has 225."
  })
}

test "README.md's example works for a player who starts late" with scenarios {
  start = each(5, 25, 120, 320)
  with_ann_on_slow_server(() => {
    wait_for_shake(start)
    expect_accepted(["build bin reds"])
    lead_reds_to("reds")
    wait_for_shake(start + 60)
    expect_accepted(["fill 1 reds"])
  })
}
