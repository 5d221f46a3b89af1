// Runs the built server with a player who falls behind on the longest lines of talk, and on as much
// of the game's news as is kept.
import exec
import net
import settings
import server/listener { Connection }

const knock_count = 255       // With bob's coming in, that's 256 lines of the game's news.
const remarks_per_knock = 40  // That's more talk than her socket holds, however early it comes.

// Reads lines until one contains `wanted`.
fn await_line(edit player: Connection, wanted: Str) {
  while not player.read_line(2000).contains(wanted) {}
}

fn main() {
  program = Env.get("PROGRAM") else panic("PROGRAM isn't set")
  port = settings.port("PORT") else panic("PORT isn't set")
  command = exec.any_program(program, ["--listen", "127.0.0.1:{port}", "--shake-ms", "60000"])
  :started(server) = exec.start(command, exec.Start { output: :pipe, error: :inherit })
    else panic("the server didn't start")
  if Exec.stream(server, :output)?.next() is none { panic("the server didn't start") }

  sockets = List.filled_by(2, _ => net.connect("127.0.0.1", port))
  var ann = listener.wrap_outgoing(sockets[0].id(), 30s)
  var bob = listener.wrap_outgoing(sockets[1].id(), 30s)
  ann.send("ann\nbuild sieve f 3\n")
  await_line(edit ann, "You built")
  ann.send("help\n".repeat(8000) + "who\n")  // The replies are some 20 MB, which holds them up.
  ann.flush()

  // Each byte that isn't UTF-8 is passed on as three.
  remark = concat(["say ", List.filled(396, u8(0xff)), "\n"])
  bob.send("bob\n")
  for _ in 0..knock_count {
    for _ in 0..remarks_per_knock { bob.send(remark) }
    bob.send("knock f\n")
    await_line(edit bob, "You knocked")
  }

  var game_count = 0, talk_count = 0, missed_count = 0
  loop {
    line = ann.read_line(2000).utf8_lossy()
    if line.starts_with("At work: ") { break }
    if line.starts_with("* bob ") { game_count += 1 }
    if line.starts_with("<bob> ") { talk_count += 1 }
    if line.strip_prefix("* You missed ") is some(notice) {
      missed_count += notice.cut(' ').0.replace(",", "").to_int()
        else panic("the notice has no count")
    }
  }

  if missed_count == 0 { panic("ann didn't fall behind") }
  if game_count != knock_count + 1 { panic("ann missed some of the game's news") }
  if talk_count + missed_count != knock_count * remarks_per_knock {
    panic("the talk doesn't add up")
  }

  if exec.stop(server, :term, 10s) is not :exited(0) { panic("the server didn't stop cleanly") }
}
