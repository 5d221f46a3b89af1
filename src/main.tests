// These tests run the real main on a simulated network and clock, so a wait takes no time and a
// race can be repeated.
import tasks
import server/scenarios { checkpoint, close, send_sigterm, wait }
import ./scenes/helpers {
  ask, expect_accepted, join, lead_reds_to, send, wait_for_shake, with_ann_on_slow_server,
  with_server,
}

test "players work on one machine, and hear what the others do" with scenarios {
  with_server(() => {
    join("ann")
    join("bob")
    expect send("bob", "build sieve fine 3.8\n") == "You built fine (sieve 3.8).\n"
    expect send("ann", "") == "* bob comes in.\n* bob built fine (sieve 3.8).\n"
    for (line, reply) in [
      ("set fine 4", "You set fine to sieve 4.0."),
      ("set hopper 4", "A hopper has no setting."),
      ("connect fine scrap", "Say which outlet of fine: through or over."),
      ("connect fine over jar", "There's no part named jar."),
      ("connect fine over scrap", "You connected fine over > scrap."),
      ("inspect jar", "There's no part named jar."),
      ("sample fine", "There's nothing to sample."),
      ("chart fine color", "You can chart length, width, thickness or roundness."),
      ("build bin fine", "There's already a part named fine."),
      ("build bin scrap", "The name scrap is taken."),
      (
        "connect fine through hopper",
        "Beads don't fall uphill. It takes a chute to feed the hopper or close a loop.",
      ),
      ("connect fine under scrap", "The outlets are out, through, over, roll and slide."),
      ("remove hopper", "The hopper is bolted down."),
      ("knock hopper", "hopper has no holes to plug."),
      ("tip fine fine", "You can't tip a part into itself."),
      ("knock fine", "You knocked 0 beads loose from fine."),
      ("remove fine", "You removed fine, sending 0 beads to the hopper and 0 to the scrap."),
    ] {
      expect send("ann", "{line}\n") == "{reply}\n"
    }

    expect send("bob", "").lines().size == 4  // Nobody else hears of a refusal.
  })
}

test "when players tip the same bin at once, only one of them gets its beads" with scenarios {
  with_server(() => {
    for i in 0..3 { join("p{i}") }
    expect send("p0", "build bin jar\ntip hopper jar\n").contains("You tipped 100 beads")
    replies = simulate(only: [], () => tasks.map_index(3, i => send("p{i}", "tip jar scrap\n")))
    expect replies.count(reply => reply.contains("You tipped 100 beads")) == 1
    expect replies.count(reply => reply.contains("You tipped 0 beads")) == 2
    expect send("p0", "books\n").ends_with("dumped 100, tips 2, bill 35, profit -35.\n")
  })
}

test "a shutdown says goodbye, and doesn't wait for an idle player" with scenarios {
  with_server(() => {
    join("ann")
    since = checkpoint()
    send_sigterm()
    expect since.exit_codes() == [0]
    elapsed_ms = checkpoint().at - since.at
    expect elapsed_ms < 3000
    expect send("ann", "") == "The works are closing. Goodbye.\n"
  })
}

// Returns how many capitals a chart's bars have, and how many small letters.
fn count_letters(chart: Str) -> (Int, Int) {
  bars = chart.lines().filter_map(line => line.cut('|').1).join("")
  (bars.bytes.count(byte => byte is 'A'..='Z'), bars.bytes.count(byte => byte is 'a'..='z'))
}

fn count_marks(sample: Str) -> Int { sample.lines().count(line => line.ends_with("  old")) }

fn has_no_warning(reply: Str) -> Bool { not reply.contains("earlier delivery") }

const cost_of_clearing = "That dumps any fresh ones too, and adds to the bill."

fn expect_keep_is_all_old() {
  chart = ask("chart keep thickness")
  expect chart.lines().last_items(2) == [
    "Small letters are from an earlier delivery: 100 of 100. To clear them out: tip keep scrap",
    cost_of_clearing,
  ]
  expect count_letters(chart) == (0, 100)
  sample = ask("sample keep")
  expect count_marks(sample) == 12
  expect sample.lines().last_items(2) == [
    "Rows marked old are from an earlier delivery: 12 of 12. To clear them out: tip keep scrap",
    cost_of_clearing,
  ]
}

test "a bin's beads are old from the next delivery on, even back in the hopper" with scenarios {
  with_ann_on_slow_server(() => {
    wait_for_shake(40)
    expect_accepted(["build bin keep", "tip hopper keep", "connect hopper scrap"])
    wait_for_shake(599)
    chart = ask("chart keep thickness")
    expect count_letters(chart) == (100, 0) and has_no_warning(chart)

    wait_for_shake(600)
    expect_keep_is_all_old()
    just_poured = ask("sample hopper")
    expect just_poured.lines().size == 1 + 6
    expect count_marks(just_poured) == 0 and has_no_warning(just_poured)

    for shake in [640, 1300] {
      wait_for_shake(shake)
      expect_keep_is_all_old()
    }

    expect_accepted(["tip hopper scrap", "remove keep"])
    expect ask("chart hopper width")
      .ends_with(": 100 of 100. To clear them out: tip hopper scrap\n{cost_of_clearing}")
  })
}

test "the advice for an idle hopper's old beads says what it costs" with scenarios {
  with_ann_on_slow_server(() => {
    wait_for_shake(20)
    for reply in [ask("chart hopper width"), ask("sample hopper")] {
      expect has_no_warning(reply) and not reply.contains(cost_of_clearing)
    }

    wait_for_shake(620)
    expect ask("chart hopper width").lines().last_items(2) == [
      "Small letters are from an earlier delivery: 100 of 100. To clear them out: tip hopper scrap",
      cost_of_clearing,
    ]
    expect ask("sample hopper").lines().last_items(2) == [
      "Rows marked old are from an earlier delivery: 12 of 12. To clear them out: tip hopper scrap",
      cost_of_clearing,
    ]
  })
}

test "a warning counts just the old beads that are shown" with scenarios {
  with_ann_on_slow_server(() => {
    wait_for_shake(610)
    expect_accepted([
      "build ramp r 50", "build bin mix", "tip hopper r", "tip r mix", "tip hopper scrap",
    ])
    wait_for_shake(620)
    expect_accepted(["tip hopper mix"])
    chart = ask("chart mix length")
    expect count_letters(chart) == (60, 40) and chart.contains("delivery: 40 of 100.")
    sample = ask("sample mix")
    expect count_marks(sample) == 0 and has_no_warning(sample)

    wait_for_shake(626)
    expect_accepted(["tip hopper mix"])
    expect ask("chart mix length").contains("delivery: 4 of 100.")

    wait_for_shake(627)
    expect_accepted(["tip hopper mix"])
    expect has_no_warning(ask("chart mix length"))
    expect ask("inspect mix").starts_with("mix (bin) holds {40 + 17 * 6} beads.")
  })
}

// Leaves the slot "thin" with plugs, and nothing more on its way there.
fn clog_a_slot() {
  expect_accepted(["build slot thin 3.3", "connect thin through scrap", "connect thin over scrap"])
  expect_accepted(["connect hopper thin"])
  wait_for_shake(150)
  expect_accepted(["connect hopper scrap"])
}

test "plugs from an earlier delivery are old when they're knocked loose" with scenarios {
  with_ann_on_slow_server(() => {
    clog_a_slot()
    wait_for_shake(700)
    (inspection, plugs) = ask("inspect thin").cut_text(" holes are plugged, by:\n")
    expect inspection.contains("has a backlog of 0 beads")
    rows = (plugs else panic("it has no plugs")).lines()[1..].map(row => "{row}  old")

    expect_accepted(["knock thin"])
    expect ask("sample thin").lines()[1..].join("\n") == """
      {rows.join("\n")}
      Rows marked old are from an earlier delivery: {rows.size} of {rows.size}. To clear them out: tip thin scrap
      {cost_of_clearing}
      """
  })
}

test "a visitor who changes nothing leaves a slot's plugs where they were" with scenarios {
  with_ann_on_slow_server(() => {
    clog_a_slot()
    wait_for_shake(200)
    before = ask("inspect thin")
    expect before.contains("holes are plugged")

    join("bob")
    for line in ["say hello", "look", "orders", "knock hopper", "quit"] {
      expect send("bob", "{line}\n") != ""
    }

    expect send("ann", "") == "* bob comes in.\n<bob> hello\n* bob leaves.\n"
    expect ask("inspect thin") == before
  })
}

// Things that a visitor can type, at the name prompt or after it, and that change nothing.
table Remark  | line: Str {
  name        | "bob"
  taken_name  | "ann"
  blank       | ""
  say         | "say knock thin"
  who         | "who"
  help        | "help"
  look        | "look"
  orders      | "orders"
  books       | "books"
  inspect     | "inspect thin"
  sample      | "sample thin"
  chart       | "chart thin width"
  misread     | "knock thin hard"
  bad_setting | "set thin wide"
  refused     | "connect thin over hopper"
  dear_motor  | "motor thin"
  short_fill  | "fill 1 jar"
  joint_fill  | "fill 1 jar thin"
  closed_fill | "fill 99 jar"
  quit        | "quit"
}

type Doing = say(Remark) | send_too_much | hang_up

fn survey() -> Text {
  _ = send("ann", "")
  parts = ["hopper", "thin", "jar"].map(name => "inspect {name}\nchart {name} length\n")
  send("ann", "look\norders\nbooks\n{parts.join("")}")
}

test "nobody changes the works by coming, going, talking, asking or being refused" (
  doings: [Doing; 8],
) with scenarios {
  with_ann_on_slow_server(() => {
    expect_accepted(["build slot thin 3.3", "build bin jar", "connect hopper thin"])
    expect_accepted(["connect thin through jar", "connect thin over scrap"])
    wait_for_shake(20)
    before = survey()
    expect before.contains("holes are plugged")

    join("bob")
    for doing in doings[..] + [Doing.hang_up] {
      match doing {
        :say(remark) => _ = send("bob", "{remark.line}\n")
        :send_too_much => _ = send("bob", "x".repeat(1000))
        :hang_up => {
          _ = send("bob", "")  // This reconnects him, if he has gone already.
          close("bob")
        }
      }
    }

    expect survey() == before
  })
}

// Waits until that delivery ends, and returns the line of news just before the next is announced.
fn closing_line(delivery: Int) -> Text {
  wait_for_shake(delivery * 600 - 1)
  wait(1m)
  news = send("ann", "")
  announcement = "* Delivery {delivery + 1} starts to pour, with new shapes for every color."
  at = news.lines().find(announcement) else panic("there's no announcement")
  news.lines()[at - 1]
}

test "spills and empty tips cost nothing, and a loss can be the best so far" with scenarios {
  with_ann_on_slow_server(() => {
    wait_for_shake(40)
    expect ask("look").ends_with(" + 140 scrapped")
    expect ask("books")
      == "Delivery 1 so far: earned 0, motors 0, dumped 0, tips 0, bill 0, profit 0."
    expect ask("motor hopper") == "That motor costs 500 coins, and the till has 0."
    expect_accepted(["tip hopper scrap", "tip hopper scrap"])
    expect ask("books").ends_with("dumped 200, tips 1, bill 55, profit -55.")

    expect closing_line(1)
      == "* Delivery 1: earned 0, motors 0, dumped 200, tips 1, bill 55, profit -55. The till paid 0 and has 0."
    expect ask("books").ends_with("\nBest: delivery 1, profit -55.")
    for shake in [1200, 1800] {
      wait_for_shake(shake)
      expect ask("books").ends_with("\nBest: delivery 2, profit 0.")
    }
  })
}

// Sorts the reds out with the slot "thin", and sells them at shake 60.
fn earn_225_coins() {
  expect_accepted(["build bin reds"])
  lead_reds_to("reds")
  wait_for_shake(60)
  expect ask("fill 1 reds").ends_with("the till has 225.")
}

test "the books show what an order paid, and what an outlet dumped" with scenarios {
  with_ann_on_slow_server(() => {
    earn_225_coins()
    expect ask("books")
      == "Delivery 1 so far: earned 225, motors 0, dumped 364, tips 0, bill 91, profit 134."
  })
}

test "a motor runs to the end of its delivery, whose profit stays the one to beat" with scenarios {
  with_ann_on_slow_server(() => {
    earn_225_coins()
    expect ask("motor reds") == "A bin can't take a motor."
    expect ask("motor x") == "There's no part named x."
    expect_accepted(["remove thin", "build ramp r 1", "connect r roll reds"])

    wait_for_shake(70)
    expect ask("tip hopper r").starts_with("You tipped 40 beads")
    expect ask("motor r") == "You hired a motor for r, for 100 coins. The till has 125."
    expect_accepted(["set r 2"])
    expect ask("motor r") == "r already has a motor."
    expect ask("motor hopper") == "That motor costs 500 coins, and the till has 125."
    expect ask("inspect r").contains("handles 8 a shake")
    expect ask("look").contains("roll > reds, slide > NOWHERE, motor\n")
    wait_for_shake(73)
    expect ask("inspect reds").contains("holds 24 beads")
    expect ask("books").ends_with("tips 1, bill 96, profit 29.")

    wait_for_shake(599)
    expect ask("inspect reds").contains("holds 40 beads")
    expect_accepted(["tip hopper r"])
    first = "Delivery 1: earned 225, motors 100, dumped 364, tips 2, bill 101, profit 24."
    expect closing_line(1) == "* {first} The till paid 101 and has 24."
    expect ask("inspect reds").contains("holds 48 beads")
    expect not ask("look").contains("motor")
    wait_for_shake(601)
    expect ask("inspect reds").contains("holds 52 beads")

    wait_for_shake(602)
    expect_accepted(["tip hopper scrap"])
    expect ask("books") == """
      Delivery 2 so far: earned 0, motors 0, dumped 178, tips 1, bill 49, profit -49.
      {first}
      Best: delivery 1, profit 24.
      """
    expect closing_line(2).ends_with("profit -49. The till paid 0 and has 24.")

    wait_for_shake(4200)
    nothing = "earned 0, motors 0, dumped 0, tips 0, bill 0, profit 0."
    listed = ["8 so far", "7", "6", "5", "4", "3"].map(which => "Delivery {which}: {nothing}\n")
    expect ask("books") == "{listed.join("")}Best: delivery 1, profit 24."
  })
}

test "a motor goes with its part, and the till pays what it can of the bill" with scenarios {
  with_ann_on_slow_server(() => {
    earn_225_coins()
    expect_accepted(["motor thin", "remove thin", "build chute thin"])
    expect ask("inspect thin").contains("handles 4 a shake")
    expect_accepted(["motor thin"])
    expect ask("inspect thin").contains("handles 8 a shake")
    expect ask("motor thin") == "thin already has a motor."
    expect closing_line(1)
      == "* Delivery 1: earned 225, motors 200, dumped 364, tips 0, bill 91, profit -66. The till paid 25 and has 0."
  })
}

test "when players hire motors at once, each is paid for once, while the coins last"
    with scenarios {
  (part_count, hired) = each((1, 1), (3, 2))
  with_ann_on_slow_server(() => {
    earn_225_coins()
    expect_accepted(["build chute c0", "build chute c1", "build chute c2"])
    for i in 0..3 { join("p{i}") }
    replies =
      simulate(only: [], () => tasks.map_index(3, i => send("p{i}", "motor c{i % part_count}\n")))
    expect replies.count(reply => reply.contains("You hired a motor")) == hired
    news = send("ann", "")
    expect news.count(" hired a motor for c") == hired
    expect news.ends_with(", for 100 coins. The till has {225 - hired * 100}.\n")
    expect ask("look").count(", motor\n") == hired
  })
}
