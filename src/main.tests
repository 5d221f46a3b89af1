// These tests run the real main on a simulated network and clock, so a wait takes no time and a
// race can be repeated.
import tasks
import server/scenarios { checkpoint, close, send_sigterm }
import ./scenes/helpers {
  ask, expect_accepted, join, send, wait_for_shake, with_ann_on_slow_server, with_server,
}

test "players work on one machine, and hear what the others do" with scenarios {
  with_server(() => {
    join("ann")
    join("bob")
    expect send("bob", "build sieve fine 3.8\n") == "You built fine (sieve 3.8).\n"
    expect send("ann", "") == "* bob comes in.\n* bob built fine (sieve 3.8).\n"
    for (line, reply) in [
      ("set fine 4", "You set fine to sieve 4.0."),
      ("set hopper 4", "A hopper has no setting."),
      ("connect fine scrap", "Say which outlet of fine: through or over."),
      ("connect fine over jar", "There's no part named jar."),
      ("connect fine over scrap", "You connected fine over > scrap."),
      ("inspect jar", "There's no part named jar."),
      ("sample fine", "There's nothing to sample."),
      ("chart fine color", "You can chart length, width, thickness or roundness."),
      ("build bin fine", "There's already a part named fine."),
      ("build bin scrap", "The name scrap is taken."),
      (
        "connect fine through hopper",
        "Beads don't fall uphill. It takes a chute to feed the hopper or close a loop.",
      ),
      ("connect fine under scrap", "The outlets are out, through, over, roll and slide."),
      ("remove hopper", "The hopper is bolted down."),
      ("knock hopper", "hopper has no holes to plug."),
      ("tip fine fine", "You can't tip a part into itself."),
      ("knock fine", "You knocked 0 beads loose from fine."),
      ("remove fine", "You removed fine, sending 0 beads to the hopper and 0 to the scrap."),
    ] {
      expect send("ann", "{line}\n") == "{reply}\n"
    }

    expect send("bob", "").lines().size == 4  // Nobody else hears of a refusal.
  })
}

test "when players tip the same bin at once, only one of them gets its beads" with scenarios {
  with_server(() => {
    for i in 0..3 { join("p{i}") }
    expect send("p0", "build bin jar\ntip hopper jar\n").contains("You tipped 100 beads")
    replies = simulate(only: [], () => tasks.map_index(3, i => send("p{i}", "tip jar scrap\n")))
    expect replies.count(reply => reply.contains("You tipped 100 beads")) == 1
    expect replies.count(reply => reply.contains("You tipped 0 beads")) == 2
    expect send("p0", "books\n").ends_with("dumped 100, tips 2, bill 35, profit -35.\n")
  })
}

test "a shutdown says goodbye, and doesn't wait for an idle player" with scenarios {
  with_server(() => {
    join("ann")
    since = checkpoint()
    send_sigterm()
    expect since.exit_codes() == [0]
    elapsed_ms = checkpoint().at - since.at
    expect elapsed_ms < 3000
    expect send("ann", "") == "The works are closing. Goodbye.\n"
  })
}

// Returns how many capitals a chart's bars have, and how many small letters.
fn count_letters(chart: Str) -> (Int, Int) {
  bars = chart.lines().filter_map(line => line.cut('|').1).join("")
  (bars.bytes.count(byte => byte is 'A'..='Z'), bars.bytes.count(byte => byte is 'a'..='z'))
}

fn count_marks(sample: Str) -> Int { sample.lines().count(line => line.ends_with("  old")) }

fn has_no_warning(reply: Str) -> Bool { not reply.contains("earlier delivery") }

const cost_of_clearing = "That dumps any fresh ones too, and adds to the bill."

fn expect_keep_is_all_old() {
  chart = ask("chart keep thickness")
  expect chart.lines().last_items(2) == [
    "Small letters are from an earlier delivery: 100 of 100. To clear them out: tip keep scrap",
    cost_of_clearing,
  ]
  expect count_letters(chart) == (0, 100)
  sample = ask("sample keep")
  expect count_marks(sample) == 12
  expect sample.lines().last_items(2) == [
    "Rows marked old are from an earlier delivery: 12 of 12. To clear them out: tip keep scrap",
    cost_of_clearing,
  ]
}

test "a bin's beads are old from the next delivery on, even back in the hopper" with scenarios {
  with_ann_on_slow_server(() => {
    wait_for_shake(40)
    expect_accepted(["build bin keep", "tip hopper keep", "connect hopper scrap"])
    wait_for_shake(599)
    chart = ask("chart keep thickness")
    expect count_letters(chart) == (100, 0) and has_no_warning(chart)

    wait_for_shake(600)
    expect_keep_is_all_old()
    just_poured = ask("sample hopper")
    expect just_poured.lines().size == 1 + 6
    expect count_marks(just_poured) == 0 and has_no_warning(just_poured)

    for shake in [640, 1300] {
      wait_for_shake(shake)
      expect_keep_is_all_old()
    }

    expect_accepted(["tip hopper scrap", "remove keep"])
    expect ask("chart hopper width")
      .ends_with(": 100 of 100. To clear them out: tip hopper scrap\n{cost_of_clearing}")
  })
}

test "the advice for an idle hopper's old beads says what it costs" with scenarios {
  with_ann_on_slow_server(() => {
    wait_for_shake(20)
    for reply in [ask("chart hopper width"), ask("sample hopper")] {
      expect has_no_warning(reply) and not reply.contains(cost_of_clearing)
    }

    wait_for_shake(620)
    expect ask("chart hopper width").lines().last_items(2) == [
      "Small letters are from an earlier delivery: 100 of 100. To clear them out: tip hopper scrap",
      cost_of_clearing,
    ]
    expect ask("sample hopper").lines().last_items(2) == [
      "Rows marked old are from an earlier delivery: 12 of 12. To clear them out: tip hopper scrap",
      cost_of_clearing,
    ]
  })
}

test "a warning counts just the old beads that are shown" with scenarios {
  with_ann_on_slow_server(() => {
    wait_for_shake(610)
    expect_accepted([
      "build ramp r 50", "build bin mix", "tip hopper r", "tip r mix", "tip hopper scrap",
    ])
    wait_for_shake(620)
    expect_accepted(["tip hopper mix"])
    chart = ask("chart mix length")
    expect count_letters(chart) == (60, 40) and chart.contains("delivery: 40 of 100.")
    sample = ask("sample mix")
    expect count_marks(sample) == 0 and has_no_warning(sample)

    wait_for_shake(626)
    expect_accepted(["tip hopper mix"])
    expect ask("chart mix length").contains("delivery: 4 of 100.")

    wait_for_shake(627)
    expect_accepted(["tip hopper mix"])
    expect has_no_warning(ask("chart mix length"))
    expect ask("inspect mix").starts_with("mix (bin) holds {40 + 17 * 6} beads.")
  })
}

// Leaves the slot "thin" with plugs, and nothing more on its way there.
fn clog_a_slot() {
  expect_accepted(["build slot thin 3.3", "connect thin through scrap", "connect thin over scrap"])
  expect_accepted(["connect hopper thin"])
  wait_for_shake(150)
  expect_accepted(["connect hopper scrap"])
}

test "plugs from an earlier delivery are old when they're knocked loose" with scenarios {
  with_ann_on_slow_server(() => {
    clog_a_slot()
    wait_for_shake(700)
    (inspection, plugs) = ask("inspect thin").cut_text(" holes are plugged, by:\n")
    expect inspection.contains("has a backlog of 0 beads")
    rows = (plugs else panic("it has no plugs")).lines()[1..].map(row => "{row}  old")

    expect_accepted(["knock thin"])
    expect ask("sample thin").lines()[1..].join("\n") == """
      {rows.join("\n")}
      Rows marked old are from an earlier delivery: {rows.size} of {rows.size}. To clear them out: tip thin scrap
      {cost_of_clearing}
      """
  })
}

test "a visitor who changes nothing leaves a slot's plugs where they were" with scenarios {
  with_ann_on_slow_server(() => {
    clog_a_slot()
    wait_for_shake(200)
    before = ask("inspect thin")
    expect before.contains("holes are plugged")

    join("bob")
    for line in ["say hello", "look", "orders", "knock hopper", "quit"] {
      expect send("bob", "{line}\n") != ""
    }

    expect send("ann", "") == "* bob comes in.\n<bob> hello\n* bob leaves.\n"
    expect ask("inspect thin") == before
  })
}

// Things that a visitor can type, at the name prompt or after it, and that change nothing.
table Remark  | line: Str {
  name        | "bob"
  taken_name  | "ann"
  blank       | ""
  say         | "say knock thin"
  who         | "who"
  help        | "help"
  look        | "look"
  orders      | "orders"
  books       | "books"
  inspect     | "inspect thin"
  sample      | "sample thin"
  chart       | "chart thin width"
  misread     | "knock thin hard"
  bad_setting | "set thin wide"
  refused     | "connect thin over hopper"
  dear_motor  | "motor thin"
  short_fill  | "fill 1 jar"
  joint_fill  | "fill 1 jar thin"
  closed_fill | "fill 99 jar"
  quit        | "quit"
}

type Doing = say(Remark) | send_too_much | hang_up

fn survey() -> Text {
  _ = send("ann", "")
  parts = ["hopper", "thin", "jar"].map(name => "inspect {name}\nchart {name} length\n")
  send("ann", "look\norders\nbooks\n{parts.join("")}")
}

test "nobody changes the works by coming, going, talking, asking or being refused" (
  doings: [Doing; 8],
) with scenarios {
  with_ann_on_slow_server(() => {
    expect_accepted(["build slot thin 3.3", "build bin jar", "connect hopper thin"])
    expect_accepted(["connect thin through jar", "connect thin over scrap"])
    wait_for_shake(20)
    before = survey()
    expect before.contains("holes are plugged")

    join("bob")
    for doing in doings[..] + [Doing.hang_up] {
      match doing {
        :say(remark) => _ = send("bob", "{remark.line}\n")
        :send_too_much => _ = send("bob", "x".repeat(1000))
        :hang_up => {
          _ = send("bob", "")  // This reconnects him, if he has gone already.
          close("bob")
        }
      }
    }

    expect survey() == before
  })
}
