// How `chart` and `sample` show the beads of earlier deliveries.
import server/scenarios
import ./helpers { ask, clog_a_slot, expect_accepted, wait_for_shake, with_ann_on_slow_server }

const cost_of_clearing = "That dumps any fresh ones too, and adds to the bill."

// Returns how many capitals a chart's bars have, and how many small letters.
fn count_letters(chart: Str) -> (Int, Int) {
  bars = chart.lines().filter_map(line => line.cut('|').1).join("")
  (bars.bytes.count(byte => byte is 'A'..='Z'), bars.bytes.count(byte => byte is 'a'..='z'))
}

fn count_marks(sample: Str) -> Int { sample.lines().count(line => line.ends_with("  old")) }

fn has_no_warning(reply: Str) -> Bool { not reply.contains("earlier delivery") }

fn expect_keep_is_all_old() {
  chart = ask("chart keep thickness")
  expect chart.lines().last_items(2) == [
    "Small letters are from an earlier delivery: 100 of 100. To clear them out: tip keep scrap",
    cost_of_clearing,
  ]
  expect count_letters(chart) == (0, 100)
  sample = ask("sample keep")
  expect count_marks(sample) == 12
  expect sample.lines().last_items(2) == [
    "Rows marked old are from an earlier delivery: 12 of 12. To clear them out: tip keep scrap",
    cost_of_clearing,
  ]
}

test "a bin's beads are old from the next delivery on, even back in the hopper" with scenarios {
  with_ann_on_slow_server(() => {
    wait_for_shake(40)
    expect_accepted(["build bin keep", "tip hopper keep", "connect hopper scrap"])
    wait_for_shake(599)
    chart = ask("chart keep thickness")
    expect count_letters(chart) == (100, 0) and has_no_warning(chart)

    wait_for_shake(600)
    expect_keep_is_all_old()
    just_poured = ask("sample hopper")
    expect just_poured.lines().size == 1 + 6
    expect count_marks(just_poured) == 0 and has_no_warning(just_poured)

    for shake in [640, 1300] {
      wait_for_shake(shake)
      expect_keep_is_all_old()
    }

    expect_accepted(["tip hopper scrap", "remove keep"])
    expect ask("chart hopper width")
      .ends_with(": 100 of 100. To clear them out: tip hopper scrap\n{cost_of_clearing}")
  })
}

test "the advice for an idle hopper's old beads says what it costs" with scenarios {
  with_ann_on_slow_server(() => {
    wait_for_shake(20)
    for reply in [ask("chart hopper width"), ask("sample hopper")] {
      expect has_no_warning(reply) and not reply.contains(cost_of_clearing)
    }

    wait_for_shake(620)
    expect ask("chart hopper width").lines().last_items(2) == [
      "Small letters are from an earlier delivery: 100 of 100. To clear them out: tip hopper scrap",
      cost_of_clearing,
    ]
    expect ask("sample hopper").lines().last_items(2) == [
      "Rows marked old are from an earlier delivery: 12 of 12. To clear them out: tip hopper scrap",
      cost_of_clearing,
    ]
  })
}

test "a warning counts just the old beads that are shown" with scenarios {
  with_ann_on_slow_server(() => {
    wait_for_shake(610)
    expect_accepted([
      "build ramp r 50", "build bin mix", "tip hopper r", "tip r mix", "tip hopper scrap",
    ])
    wait_for_shake(620)
    expect_accepted(["tip hopper mix"])
    chart = ask("chart mix length")
    expect count_letters(chart) == (60, 40) and chart.contains("delivery: 40 of 100.")
    sample = ask("sample mix")
    expect count_marks(sample) == 0 and has_no_warning(sample)

    wait_for_shake(626)
    expect_accepted(["tip hopper mix"])
    expect ask("chart mix length").contains("delivery: 4 of 100.")

    wait_for_shake(627)
    expect_accepted(["tip hopper mix"])
    expect has_no_warning(ask("chart mix length"))
    expect ask("inspect mix").starts_with("mix (bin) holds {40 + 17 * 6} beads.")
  })
}

test "plugs from an earlier delivery are old when they're knocked loose" with scenarios {
  with_ann_on_slow_server(() => {
    clog_a_slot()
    wait_for_shake(700)
    (inspection, plugs) = ask("inspect thin").cut_text(" holes are plugged, by:\n")
    expect inspection.contains("has a backlog of 0 beads")
    rows = (plugs else panic("it has no plugs")).lines()[1..].map(row => "{row}  old")

    expect_accepted(["knock thin"])
    expect ask("sample thin").lines()[1..].join("\n") == """
      {rows.join("\n")}
      Rows marked old are from an earlier delivery: {rows.size} of {rows.size}. To clear them out: tip thin scrap
      {cost_of_clearing}
      """
  })
}
