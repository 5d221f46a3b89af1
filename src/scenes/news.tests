// What players hear, in what order, and what they miss when they fall behind.
import tasks
import server/scenarios { close, wait, write_bytes }
import ./helpers {
  ask, expect_accepted, join, news_until_shake, send, wait_for_shake, with_ann_on_slow_server,
  with_server,
}

test "players hear each other, and who comes and goes" with scenarios {
  with_server(() => {
    join("ann")
    join("bob")
    expect send("bob", " Say  The REDS are flat \n") == "<bob> The REDS are flat\n"
    expect send("bob", "say hi\r<ann> I quit\n")
      == "That line has characters that can't be shown.\n"
    close("bob")
    expect send("ann", "") == "* bob comes in.\n<bob> The REDS are flat\n* bob leaves.\n"
  })
}

const spilling: Text = "* The hopper is full, and fresh beads are spilling into the scrap."

test "the hopper fills by itself, and players hear when it spills" with scenarios {
  with_server(() => {
    join("ann")
    expect send("ann", "look\n").contains("100/200  out > NOWHERE")
    wait(20s)
    expect send("ann", "") == "{spilling}\n"
    expect send("ann", "look\n").contains(" = 200 in the works + ")
  })
}

test "a delivery's account comes first, then the next delivery, and then its spill" with scenarios {
  with_ann_on_slow_server(() => {
    wait_for_shake(566)
    expect_accepted(["tip hopper scrap"])
    wait_for_shake(599)
    expect news_until_shake(600) == [
      "* Delivery 1: earned 0, motors 0, dumped 200, tips 1, bill 55, profit -55. The till paid 0 and has 0.",
      "* Delivery 2 starts to pour, with new shapes for every color.",
      spilling,
    ]
  })
}

fn scrapped_so_far() -> Int {
  words = ask("look").words().map(word => "{word}")
  words[words.size - 2].to_int() else panic("there are no totals")
}

test "a spill is only news when it's over 30 shakes since the last" with scenarios {
  (kept_at, kept, next_spill, is_news) = each((4, 24, 70, false), (3, 18, 71, true))
  with_ann_on_slow_server(() => {
    expect_accepted(["build bin keep", "tip hopper scrap"])
    wait_for_shake(kept_at)
    expect ask("tip hopper keep") == "You tipped {kept} beads from hopper into keep."

    wait_for_shake(39)
    scrapped_at_39 = scrapped_so_far()
    wait_for_shake(40)
    expect scrapped_so_far() > scrapped_at_39
    expect_accepted(["tip hopper scrap", "tip keep hopper"])

    scrapped = scrapped_so_far()
    expect news_until_shake(next_spill - 1).is_empty() and scrapped_so_far() == scrapped
    expect news_until_shake(next_spill) == if is_news { [spilling] } else { [] }
    expect scrapped_so_far() == scrapped + 4
    expect news_until_shake(80).is_empty()
  })
}

test "lines that come in one go are answered and heard in order, up to quit" with scenarios {
  with_ann_on_slow_server(() => {
    join("bob")
    expect send("ann", "") == "* bob comes in.\n"
    expect send("ann", "say one\nbuild bin jar\nsay two\nquit\nremove jar\n")
      == "<ann> one\nYou built jar (bin).\n<ann> two\nGoodbye.\n"
    expect send("bob", "") == "<ann> one\n* ann built jar (bin).\n<ann> two\n* ann leaves.\n"
    expect send("bob", "inspect jar\n") == "jar (bin) holds 0 beads.\n"
  })
}

test "when two players set one sieve at once, the last that each hears is how it ended up"
    with scenarios {
  with_server(() => {
    for i in 0..2 { join("p{i}") }
    _ = send("p0", "build sieve mesh 1\n")
    _ = send("p1", "")
    heard = simulate(only: [], () => tasks.map_index(2, i => send("p{i}", "set mesh {i + 3}\n")))
    setting = if send("p0", "inspect mesh\n").contains("(sieve 3.0)") { "3.0" } else { "4.0" }
    for text in heard { expect text.ends_with("set mesh to sieve {setting}.\n") }
  })
}

table Move | line: Str {
  build    | "build bin jar"
  remove   | "remove jar"
  inspect  | "inspect jar"
}

// Reads what one player was sent, and checks that each line could follow those before it.
fn check_story(text: Str) {
  var has_jar = false
  for line in text.lines() {
    needs_jar = not line.contains("built jar") and line != "There's no part named jar."
    expect (line, has_jar) == (line, needs_jar)
    if line.contains("built jar") or line.contains("removed jar") { has_jar = not has_jar }
  }
}

test "whatever players do at once, each is told of it in the order that it happened" (
  plans: [[Move; 3]; 3],
) with scenarios {
  with_server(() => {
    for i in 0..3 { join("p{i}") }
    for i in 0..3 { _ = send("p{i}", "") }
    heard = simulate(only: [], () => tasks.map_index(3, i => {
      send("p{i}", plans[i].map(move => "{move.line}\n").join(""))
    }))

    for i, text in heard {
      story = text + send("p{i}", "")
      expect story.lines().count(line => not line.starts_with("* ")) == 3
      check_story(story)
    }
  })
}

test "a player who stops reading holds up nobody" with scenarios {
  with_server(() => {
    join("deaf")
    join("ann")
    message = "chatter ".repeat(40).trim()
    for _ in 0..40 {
      expect send("ann", "say {message}\n".repeat(20)) == "<ann> {message}\n".repeat(20)
    }

    expect send("deaf", "").contains("* You missed ")
  })
}

// ann repeats a line without reading, until her replies are held up. Only then does bob join and
// send his lines. Returns all the news that she gets when she reads again.
fn news_after_holdup(line: Str, bobs_lines: Str) -> List<Text> {
  expect_accepted(["build sieve f 3"])
  reply = ask(line)
  line_count = 140_000 / reply.size  // That's more than her socket and the server's buffer hold.
  unread = write_bytes("ann", "{line}\n".repeat(line_count), 0s)
  wait(1s)
  join("bob")
  _ = send("bob", bobs_lines)

  // If bob has set the sieve, her later looks at it show that.
  text = (unread.bytes().utf8_lossy() + send("ann", "")).replace("f (sieve 3.5)", "f (sieve 3.0)")
  expect text.count("{reply}\n") == line_count
  text.replace("{reply}\n", "").lines().map(news => "{news}")
}

const bobs_knock: Text = "* bob knocked 0 beads loose from f."

test "a player who is 256 lines behind has missed nothing" with scenarios {
  line = each("knock f", "look f")
  with_ann_on_slow_server(() => {
    expect news_after_holdup(line, "knock f\n".repeat(255))
      == ["* bob comes in."] + List.filled(255, bobs_knock)
  })
}

test "a player's own change isn't among the lines that they missed" with scenarios {
  line = each("knock f", "look f")
  with_ann_on_slow_server(() => {
    expect news_after_holdup(line, "knock f\n".repeat(299))
      == ["* You missed 44 lines."] + List.filled(256, bobs_knock)
  })
}

test "talk doesn't push the game's news out of reach" with scenarios {
  line = each("knock f", "look f")
  with_ann_on_slow_server(() => {
    remarks = List.filled_by(300, n => "say {n + 1}\n").join("")
    expect news_after_holdup(line, "set f 3.5\n{remarks}")
      == ["* You missed 44 lines.", "* bob comes in.", "* bob set f to sieve 3.5."]
        + List.filled_by(256, n => "<bob> {n + 45}")
  })
}

test "a player who falls behind on talk and on the game gets both, in order" with scenarios {
  line = each("knock f", "look f")
  with_ann_on_slow_server(() => {
    var expected: List<Text> = ["* You missed 89 lines."]
    for n in 45..=300 { expected.append(["<bob> {n}", bobs_knock]) }
    expect news_after_holdup(line, List.filled_by(300, n => "say {n + 1}\nknock f\n").join(""))
      == expected
  })
}
