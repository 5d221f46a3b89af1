// Changing the parts of the machine, and all that leaves them alone.
import tasks
import server/scenarios { close }
import ./helpers {
  ask, clog_a_slot, expect_accepted, join, send, wait_for_shake, with_ann_on_slow_server,
  with_server,
}

test "players work on one machine, and hear what the others do" with scenarios {
  with_server(() => {
    join("ann")
    join("bob")
    expect send("bob", "build sieve fine 3.8\n") == "You built fine (sieve 3.8).\n"
    expect send("ann", "") == "* bob comes in.\n* bob built fine (sieve 3.8).\n"
    for (line, reply) in [
      ("set fine 4", "You set fine to sieve 4.0."),
      ("set hopper 4", "A hopper has no setting."),
      ("connect fine scrap", "Say which outlet of fine: through or over."),
      ("connect fine over jar", "There's no part named jar."),
      ("connect fine over scrap", "You connected fine over > scrap."),
      ("inspect jar", "There's no part named jar."),
      ("sample fine", "There's nothing to sample."),
      ("chart fine color", "You can chart length, width, thickness or roundness."),
      ("build bin fine", "There's already a part named fine."),
      ("build bin scrap", "The name scrap is taken."),
      (
        "connect fine through hopper",
        "Beads don't fall uphill. It takes a chute to feed the hopper or close a loop.",
      ),
      ("connect fine under scrap", "The outlets are out, through, over, roll and slide."),
      ("remove hopper", "The hopper is bolted down."),
      ("knock hopper", "hopper has no holes to plug."),
      ("tip fine fine", "You can't tip a part into itself."),
      ("knock fine", "You knocked 0 beads loose from fine."),
      ("remove fine", "You removed fine, sending 0 beads to the hopper and 0 to the scrap."),
    ] {
      expect send("ann", "{line}\n") == "{reply}\n"
    }

    expect send("bob", "").lines().size == 4  // Nobody else hears of a refusal.
  })
}

test "each refusal gives its own reason, and only to the player who asked" with scenarios {
  with_ann_on_slow_server(() => {
    expect_accepted(["build bin jar", "build ramp r 50"])
    join("bob")
    expect send("ann", "") == "* bob comes in.\n"
    expect ask("set jar 3") == "A bin has no setting."
    expect ask("set r 4.5") == "A ramp needs a roundness from 1 to 100."
    expect ask("set x wide") == "There's no part named x."
    expect ask("tip scrap jar") == "There's no part named scrap."
    expect ask("fill -1 x") == "Order -1 isn't open."
    expect ask("set r 70%") == "You set r to ramp 70%."
    expect send("bob", "") == "* ann set r to ramp 70%.\n"
  })
}

test "a new part doesn't inherit the connections to one of its name" with scenarios {
  with_ann_on_slow_server(() => {
    expect_accepted(["build bin jar", "connect hopper jar", "remove jar", "build bin jar"])
    expect ask("look").lines()[1].starts_with("  hopper ")
    expect ask("look").lines()[1].ends_with("out > NOWHERE")
  })
}

test "when players tip the same bin at once, only one of them gets its beads" with scenarios {
  with_server(() => {
    for i in 0..3 { join("p{i}") }
    expect send("p0", "build bin jar\ntip hopper jar\n").contains("You tipped 100 beads")
    replies = simulate(only: [], () => tasks.map_index(3, i => send("p{i}", "tip jar scrap\n")))
    expect replies.count(reply => reply.contains("You tipped 100 beads")) == 1
    expect replies.count(reply => reply.contains("You tipped 0 beads")) == 2
    expect send("p0", "books\n").ends_with("dumped 100, tips 2, bill 35, profit -35.\n")
  })
}

test "a visitor who changes nothing leaves a slot's plugs where they were" with scenarios {
  with_ann_on_slow_server(() => {
    clog_a_slot()
    wait_for_shake(200)
    before = ask("inspect thin")
    expect before.contains("holes are plugged")

    join("bob")
    for line in ["say hello", "look", "orders", "knock hopper", "quit"] {
      expect send("bob", "{line}\n") != ""
    }

    expect send("ann", "") == "* bob comes in.\n<bob> hello\n* bob leaves.\n"
    expect ask("inspect thin") == before
  })
}

// Things that a visitor can type, at the name prompt or after it, and that change nothing.
table Remark  | line: Str {
  name        | "bob"
  taken_name  | "ann"
  blank       | ""
  say         | "say knock thin"
  who         | "who"
  help        | "help"
  look        | "look"
  orders      | "orders"
  books       | "books"
  inspect     | "inspect thin"
  sample      | "sample thin"
  chart       | "chart thin width"
  misread     | "knock thin hard"
  bad_setting | "set thin wide"
  refused     | "connect thin over hopper"
  dear_motor  | "motor thin"
  short_fill  | "fill 1 jar"
  joint_fill  | "fill 1 jar thin"
  closed_fill | "fill 99 jar"
  quit        | "quit"
}

type Doing = say(Remark) | send_too_much | hang_up

fn survey() -> Text {
  _ = send("ann", "")
  parts = ["hopper", "thin", "jar"].map(name => "inspect {name}\nchart {name} length\n")
  send("ann", "look\norders\nbooks\n{parts.join("")}")
}

test "nobody changes the works by coming, going, talking, asking or being refused" (
  doings: [Doing; 8],
) with scenarios {
  with_ann_on_slow_server(() => {
    expect_accepted(["build slot thin 3.3", "build bin jar", "connect hopper thin"])
    expect_accepted(["connect thin through jar", "connect thin over scrap"])
    wait_for_shake(20)
    before = survey()
    expect before.contains("holes are plugged")

    join("bob")
    for doing in doings[..] + [Doing.hang_up] {
      match doing {
        :say(remark) => _ = send("bob", "{remark.line}\n")
        :send_too_much => _ = send("bob", "x".repeat(1000))
        :hang_up => {
          _ = send("bob", "")  // This reconnects him, if he has gone already.
          close("bob")
        }
      }
    }

    expect survey() == before
  })
}
