// Runs the built server with a player who falls behind on the longest lines of talk, and on as much
// of the game's news as is kept.
import server/listener
import ./harness { await_line, start_server }

const knock_count = 255       // With bob's coming in, that's 256 lines of the game's news.
const remarks_per_knock = 40  // That's more talk than her socket holds, however early it comes.
const max_line_bytes = 2000

fn main() {
  server = start_server(shake_ms: 60_000)
  sockets = List.filled_by(2, _ => server.connect())
  var ann = listener.wrap_outgoing(sockets[0].id(), 30s)
  var bob = listener.wrap_outgoing(sockets[1].id(), 30s)
  ann.send("ann\nbuild sieve f 3\n")
  _ = await_line(edit ann, "You built")
  ann.send("help\n".repeat(8000) + "who\n")  // The replies are some 20 MB, which holds them up.
  ann.flush()

  // Each byte that isn't UTF-8 is passed on as three.
  remark = concat(["say ", List.filled(396, u8(0xff)), "\n"])
  bob.send("bob\n")
  for _ in 0..knock_count {
    for _ in 0..remarks_per_knock { bob.send(remark) }
    bob.send("knock f\n")
    _ = await_line(edit bob, "You knocked", max_line_bytes)
  }

  var game_count = 0, talk_count = 0, missed_count = 0
  loop {
    line = ann.read_line(max_line_bytes).utf8_lossy()
    if line.starts_with("At work: ") { break }
    if line.starts_with("* bob ") { game_count += 1 }
    if line.starts_with("<bob> ") { talk_count += 1 }
    if line.strip_prefix("* You missed ") is some(notice) {
      missed_count += notice.cut(' ').0.replace(",", "").to_int()
        else panic("the notice has no count")
    }
  }

  if missed_count == 0 { panic("ann didn't fall behind") }
  if game_count != knock_count + 1 { panic("ann missed some of the game's news") }
  if talk_count + missed_count != knock_count * remarks_per_knock {
    panic("the talk doesn't add up")
  }

  server.stop()
}
