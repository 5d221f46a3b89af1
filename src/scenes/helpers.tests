// What the scenes share. A scene runs the real main on a simulated network and clock, so a wait
// takes no time and a race can be repeated.
import server/scenarios { wait, write_bytes }
import ../main

pub fn with_server(scenario: fn()) {
  scenarios.run(main.main, settings: ["--listen", "127.0.0.1:8090", "--seed", "1"], scenario)
}

// Signs ann in to a server that shakes once a minute, so that she can type many lines between two
// shakes.
pub fn with_ann_on_slow_server(scenario: fn()) {
  settings: List<Text> = ["--listen", "127.0.0.1:8090", "--seed", "1", "--shake-ms", "60000"]
  scenarios.run(main.main, settings: settings, () => {
    join("ann")
    scenario()
  })
}

// Sends text on the named connection, which stays open, and returns what arrives within a second.
pub fn send(connection: Str, text: Str) -> Text {
  write_bytes(connection, text, 1s).bytes().utf8_lossy()
}

pub fn join(player: Str) {
  expect send(player, "{player}\n").contains("Hello, {player}.")
}

// Sends a line as ann, and returns her news and the reply.
pub fn ask(line: Str) -> Text { send("ann", "{line}\n").trim_end() }

// Sends each line as ann, and checks that it's carried out.
pub fn expect_accepted(lines: [Str]) {
  for line in lines { expect send("ann", "{line}\n").starts_with("You ") }
}

fn shakes_so_far() -> Int {
  poured = ask("look").lines().last()?.cut(' ').0.to_int() else panic("there are no totals")
  (poured - 100) / 6
}

// Waits until that shake has passed, and returns the news that ann gets meanwhile.
pub fn news_until_shake(number: Int) -> List<Text> {
  shake_count = number - shakes_so_far()
  wait(1m * shake_count, jumps: shake_count)
  news = send("ann", "")
  expect shakes_so_far() == number
  news.lines().map(line => "{line}")
}

// Waits until that shake has passed, and skips ann's news.
pub fn wait_for_shake(number: Int) {
  shake_count = number - shakes_so_far()
  if shake_count > 0 { wait(1m * shake_count, jumps: shake_count) }
  expect shakes_so_far() == number
}

// ann builds the slot "thin", which leads the reds to a bin that's already there. With this seed,
// they're the thickest beads, and order 1 is for 50 of them at 85%.
pub fn lead_reds_to(bin: Str) {
  expect_accepted(["build slot thin 3.0", "connect thin through scrap"])
  expect_accepted(["connect thin over {bin}", "connect hopper thin"])
}

// Leaves the slot "thin" with plugs, and nothing more on its way there.
pub fn clog_a_slot() {
  expect_accepted(["build slot thin 3.3", "connect thin through scrap", "connect thin over scrap"])
  expect_accepted(["connect hopper thin"])
  wait_for_shake(150)
  expect_accepted(["connect hopper scrap"])
}
