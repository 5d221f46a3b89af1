// What the scripts share. This has no main, so it isn't run by itself.
import exec
import net
import settings
import server/listener { Connection }

pub type Server { child: exec.Child, port: net.Port }

// Starts the built server, and waits until it listens.
pub fn start_server(shake_ms: Int) -> Server {
  program = Env.get("PROGRAM") else panic("PROGRAM isn't set")
  port = settings.port("PORT") else panic("PORT isn't set")
  command = exec.any_program(program, ["--listen", "127.0.0.1:{port}", "--shake-ms", "{shake_ms}"])
  :started(child) = exec.start(command, exec.Start { output: :pipe, error: :inherit })
    else panic("the server didn't start")
  if Exec.stream(child, :output)?.next() is none { panic("the server didn't start") }
  Server { child, port }
}

pub fn Server.connect(self) -> net.Conn { net.connect("127.0.0.1", @port) }

pub fn Server.stop(self) {
  if exec.stop(@child, :term, 10s) is not :exited(0) { panic("the server didn't stop cleanly") }
}

// Reads lines until one contains `wanted`, and returns it. It fails at one of over `max_bytes`.
pub fn await_line(edit player: Connection, wanted: Str, max_bytes: Size = 1000) -> Text {
  loop {
    line = player.read_line(max_bytes).utf8_lossy()
    if line.contains(wanted) { return line }
  }
}
