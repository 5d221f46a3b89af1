// Runs the built server at its largest: a full floor of full parts, and a full house of players.
import tasks
import server/listener { Connection }
import ./harness { await_line, start_server }

const player_count = 200
const bin_count = 29  // With the hopper, a sieve and a chute, that's the most parts allowed.

fn ask(edit player: Connection, line: Str, wanted: Str) -> Text {
  player.send("{line}\n")
  await_line(edit player, wanted)
}

// Returns how many beads are in the works, once it has checked that all of them add up.
fn audit(edit player: Connection) -> Int {
  line = ask(edit player, "look", " poured = ")
  [poured, held, sold, scrapped] =
    line.words().filter_map(word => word.to_int()) else panic("no totals")
  if poured != held + sold + scrapped { panic("the beads don't add up") }
  held
}

// Offers every bin for one order. Their beads are unsorted, so they're too impure for any.
fn offer_every_bin(edit player: Connection) {
  bins = List.filled_by(bin_count, n => "b{n}").join(" ")
  loop {
    _ = ask(edit player, "orders", "Open orders:")
    offer = await_line(edit player, " wants ")
    number = offer.cut(':').0.trim()
    player.send("fill {number} {bins}\n")

    // The reply comes after the other orders, and any news.
    var reply = await_line(edit player, "")
    while reply.starts_with("* ") or reply.starts_with("  ") { reply = await_line(edit player, "") }
    if reply.starts_with("Those bins are ") { return }

    // At this pace, an order may run out between the two lines.
    if reply != "Order {number} isn't open." { panic("the bins weren't refused") }
  }
}

fn fill_the_floor(edit builder: Connection) {
  for n in 0..bin_count {
    _ = ask(edit builder, "build bin b{n}", "You built")
    _ = ask(edit builder, "connect hopper b{n}", "You connected")
    _ = await_line(edit builder, "The bin b{n} is full.")
  }

  _ = ask(edit builder, "build sieve mesh 3", "You built")
  _ = ask(edit builder, "build chute back", "You built")
  _ = ask(edit builder, "build bin extra", "only has room for 32 parts")
  for link in ["hopper mesh", "mesh through back", "mesh over back", "back hopper"] {
    _ = ask(edit builder, "connect {link}", "You connected")
  }
}

fn main() {
  server = start_server(shake_ms: 2)
  sockets = List.filled_by(player_count, _ => server.connect())
  var players = sockets.map(socket => listener.wrap_outgoing(socket.id(), 30s))
  for n, edit player in players { _ = ask(edit player, "p{n}", "Hello, p{n}.") }
  turned_away = server.connect()
  var latecomer = listener.wrap_outgoing(turned_away.id(), 30s)
  _ = await_line(edit latecomer, "The workshop is full.")
  fill_the_floor(edit players[0])
  _ = await_line(edit players[0], "The till paid 0 and has 0.")

  tasks.each(edit players, (n, player) => {
    for _ in 0..3 {
      _ = ask(edit player, "knock mesh", "You knocked")
      _ = ask(edit player, "chart b{n % bin_count} length", "The length of the newest 100")
      _ = ask(edit player, "motor mesh", "That motor costs 100 coins, and the till has 0.")
      _ = ask(edit player, "books", "Best: delivery 1, profit 0.")
      offer_every_bin(edit player)
      if audit(edit player) < bin_count * 200 { panic("beads are missing") }
    }
  })

  server.stop()
}
