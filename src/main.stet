// The Bead Sifting Works: a sorting machine that players share, over a line-by-line protocol.
import cli
import net
import tasks
import server/listener
import ./play
import ./room { Room, Shared }
import ./session
import ./workshop { Workshop }

// There are just four ways to the shared state, and each claims what it does to the workshop.
claim never uses Shared except [room.peek, room.change_hall, room.carry_out, room.shake]

// Nothing acts on the workshop but a player's line, and nothing shakes it but the clock.
claim never uses Room.act except [session.respond]
claim never uses session.respond except [session.serve_line]
claim never uses Room.tick except [room.keep_shaking]

// Nothing goes around those two, or swaps the workshop for a new one.
claim never uses play.act except [Room.act]
claim never uses Workshop.tick except [Room.tick]
claim never uses Workshop.new except [room.new]

type ShakeMillis = Int where 1 <= it <= 60_000

data Options is cli.Cli {
  listen: net.Address,           // where players connect
  shake_ms: ShakeMillis = 1000,  // the time between shakes
  seed: u64?,                    // repeats the same deliveries and first orders
}

// The exit code is 2 for a bad option, and 1 for any other failure.
fn main() {
  claim room.new.calls.size <= 1

  Options { listen: address, shake_ms, seed } = cli.read<Options>("beadworks")
  with Shared = room.new(seed else Random.bytes(8).load_le64(0)) {
    has_listened = listener.serve(
      address.host,
      address.port,
      session.options,
      port => Console.line("listening on {address.line_with_port(port)}"),
      connection => session.handle_connection(edit connection),
      session.send_goodbye,
      background: () => room.keep_shaking(Duration.from_ms(shake_ms)),
    )
    if not has_listened { tasks.quit(1) }
  }
}
