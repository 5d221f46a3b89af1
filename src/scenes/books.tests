// The books, the till and motors.
import tasks
import server/scenarios { wait }
import ./helpers {
  ask, expect_accepted, join, lead_reds_to, send, wait_for_shake, with_ann_on_slow_server,
}

// Waits until that delivery ends, and returns the line of news just before the next is announced.
fn closing_line(delivery: Int) -> Text {
  wait_for_shake(delivery * 600 - 1)
  wait(1m)
  news = send("ann", "")
  announcement = "* Delivery {delivery + 1} starts to pour, with new shapes for every color."
  at = news.lines().find(announcement) else panic("there's no announcement")
  news.lines()[at - 1]
}

// Sorts the reds out with the slot "thin", and sells them at shake 60.
fn earn_225_coins() {
  expect_accepted(["build bin reds"])
  lead_reds_to("reds")
  wait_for_shake(60)
  expect ask("fill 1 reds").ends_with("the till has 225.")
}

test "spills and empty tips cost nothing, and a loss can be the best so far" with scenarios {
  with_ann_on_slow_server(() => {
    wait_for_shake(40)
    expect ask("look").ends_with(" + 140 scrapped")
    expect ask("books")
      == "Delivery 1 so far: earned 0, motors 0, dumped 0, tips 0, bill 0, profit 0."
    expect ask("motor hopper") == "That motor costs 500 coins, and the till has 0."
    expect_accepted(["tip hopper scrap", "tip hopper scrap"])
    expect ask("books").ends_with("dumped 200, tips 1, bill 55, profit -55.")

    expect closing_line(1)
      == "* Delivery 1: earned 0, motors 0, dumped 200, tips 1, bill 55, profit -55. The till paid 0 and has 0."
    expect ask("books").ends_with("\nBest: delivery 1, profit -55.")
    for shake in [1200, 1800] {
      wait_for_shake(shake)
      expect ask("books").ends_with("\nBest: delivery 2, profit 0.")
    }
  })
}

test "the books show what an order paid, and what an outlet dumped" with scenarios {
  with_ann_on_slow_server(() => {
    earn_225_coins()
    expect ask("books")
      == "Delivery 1 so far: earned 225, motors 0, dumped 364, tips 0, bill 91, profit 134."
  })
}

test "a motor runs to the end of its delivery, whose profit stays the one to beat" with scenarios {
  with_ann_on_slow_server(() => {
    earn_225_coins()
    expect ask("motor reds") == "A bin can't take a motor."
    expect ask("motor x") == "There's no part named x."
    expect_accepted(["remove thin", "build ramp r 1", "connect r roll reds"])

    wait_for_shake(70)
    expect ask("tip hopper r").starts_with("You tipped 40 beads")
    expect ask("motor r") == "You hired a motor for r, for 100 coins. The till has 125."
    expect_accepted(["set r 2"])
    expect ask("motor r") == "r already has a motor."
    expect ask("motor hopper") == "That motor costs 500 coins, and the till has 125."
    expect ask("inspect r").contains("handles 8 a shake")
    expect ask("look").contains("roll > reds, slide > NOWHERE, motor\n")
    wait_for_shake(73)
    expect ask("inspect reds").contains("holds 24 beads")
    expect ask("books").ends_with("tips 1, bill 96, profit 29.")

    wait_for_shake(599)
    expect ask("inspect reds").contains("holds 40 beads")
    expect_accepted(["tip hopper r"])
    first = "Delivery 1: earned 225, motors 100, dumped 364, tips 2, bill 101, profit 24."
    expect closing_line(1) == "* {first} The till paid 101 and has 24."
    expect ask("inspect reds").contains("holds 48 beads")
    expect not ask("look").contains("motor")
    wait_for_shake(601)
    expect ask("inspect reds").contains("holds 52 beads")

    wait_for_shake(602)
    expect_accepted(["tip hopper scrap"])
    expect ask("books") == """
      Delivery 2 so far: earned 0, motors 0, dumped 178, tips 1, bill 49, profit -49.
      {first}
      Best: delivery 1, profit 24.
      """
    expect closing_line(2).ends_with("profit -49. The till paid 0 and has 24.")

    wait_for_shake(4200)
    nothing = "earned 0, motors 0, dumped 0, tips 0, bill 0, profit 0."
    listed = ["8 so far", "7", "6", "5", "4", "3"].map(which => "Delivery {which}: {nothing}\n")
    expect ask("books") == "{listed.join("")}Best: delivery 1, profit 24."
  })
}

test "a motor goes with its part, and the till pays what it can of the bill" with scenarios {
  with_ann_on_slow_server(() => {
    earn_225_coins()
    expect_accepted(["motor thin", "remove thin", "build chute thin"])
    expect ask("inspect thin").contains("handles 4 a shake")
    expect_accepted(["motor thin"])
    expect ask("inspect thin").contains("handles 8 a shake")
    expect ask("motor thin") == "thin already has a motor."
    expect closing_line(1)
      == "* Delivery 1: earned 225, motors 200, dumped 364, tips 0, bill 91, profit -66. The till paid 25 and has 0."
  })
}

test "when players hire motors at once, each is paid for once, while the coins last"
    with scenarios {
  (part_count, hired) = each((1, 1), (3, 2))
  with_ann_on_slow_server(() => {
    earn_225_coins()
    expect_accepted(["build chute c0", "build chute c1", "build chute c2"])
    for i in 0..3 { join("p{i}") }
    replies =
      simulate(only: [], () => tasks.map_index(3, i => send("p{i}", "motor c{i % part_count}\n")))
    expect replies.count(reply => reply.contains("You hired a motor")) == hired
    news = send("ann", "")
    expect news.count(" hired a motor for c") == hired
    expect news.ends_with(", for 100 coins. The till has {225 - hired * 100}.\n")
    expect ask("look").count(", motor\n") == hired
  })
}
