// Handles one connection: it asks for a name, and then answers each line.
import net
import shared_state
import tasks
import server/listener { Connection }
import ./command { Misread }
import ./hall { news_added }
import ./name { Name }
import ./play
import ./refusal { Refusal }
import ./room { Room, Shared }

const max_line_size = 400

pub const options: listener.Options = listener.Options {
  max_connections: 200,
  read_timeout: 5m,
  shutdown_timeout: 4s,
  limits: tasks.Limits { cpu: :per_slice(10s), memory: 4 << 20 },
}

// However the connection ends, even in a panic, its Visit is dropped, and that frees the name.
unique type Visit { player: Text } cleanup leave(player)

fn leave(player: Str) { room.change_hall((hall, tx) => hall.leave(edit tx, player)) }

pub fn handle_connection(edit connection: Connection) {
  claim never uses Room.tick  // No player sets off a shake.

  connection.send("Welcome to the Bead Sifting Works. What's your name?\n")
  connection.read_timeout = options.idle_timeout  // Half a name buys no more time than none.
  visit = sign_in(edit connection)
  connection.read_timeout = options.read_timeout
  connection.send(
    "Hello, {visit.player}. Type help to learn the trade, or look to see the machine.\n"
  )
  connection.idle_timeout = forever  // A player may just watch. TCP keepalive drops a dead one.
  while serve_line(edit connection, visit.player) {}
  connection.send("Goodbye.\n")
}

// Answers the player's next line. Returns false if they quit.
fn serve_line(edit connection: Connection, player: Str) -> Bool {
  // Each line that's read gets one response at most.
  claim respond.calls.size <= 1
  claim before respond(_, line) { last next_line returned read_line and read_line == line }

  line = next_line(edit connection, player)
  if line.is_blank() { return true }

  // News can come in along with the line, and has to go out before the reply. Nothing may wait
  // between taking it and responding, or another player could act in between.
  news = take_news(player)
  reply = respond(player, line) catch e {
    match e {
      Misread(misread) => Reply.text(misread.advice)
      Refusal(refusal) => Reply.text(refusal.text())
    }
  }

  connection.send(news)
  if reply is :text(text) { connection.send("{text}\n") }
  reply is not :goodbye
}

type Reply = text(Text) | in_the_news | goodbye

fn respond(player: Str, line: Str) -> Reply {
  // A line is carried out once at most, and as just the action that it was read as.
  claim shared_state.change.calls.size <= 1
  claim before Room.act(_, _, _, action) { command.parse(line) returned :act(action) }

  // A line that's refused hasn't been carried out.
  claim if fails { room.carry_out never returned _ }

  match command.parse(line) {
    :act(action) => :text(room.carry_out(player, action))
    :ask(question) => :text(room.peek(state => play.answer(state.workshop, question)))
    :say(message) => {
      room.change_hall((hall, tx) => hall.say(edit tx, player, message))
      :in_the_news
    }
    :who => :text(room.peek(state => state.hall.who()))
    :quit => :goodbye
  }
}

// Waits for the player's next line, and sends them the news meanwhile.
fn next_line(edit connection: Connection, player: Str) -> Text {
  loop {
    connection.send(take_news(player))
    connection.mark_idle()  // A shutdown doesn't wait for a connection that is between commands.
    line = connection.read_line_or(
      max_line_size,
      news_added,
      () => room.peek(state => state.hall.has_news_for(player)),
    ) else continue
    return line.utf8_lossy()
  }
}

fn take_news(player: Str) -> Text { room.change_hall((hall, _) => hall.take_news(player)) }

fn sign_in(edit connection: Connection) -> Visit {
  loop {
    connection.mark_idle()
    line = connection.read_line(max_line_size).utf8_lossy()
    player = Name.of(line.trim().lower_ascii()) else {
      connection.send("{name.rule} What's your name?\n")
      continue
    }

    if room.change_hall((hall, tx) => hall.join(edit tx, player)) { return Visit { player } }

    connection.send("Someone here has that name. What else can we call you?\n")
  }
}

// The listener calls this whenever a connection ends, unless handle_connection returned normally.
pub fn send_goodbye(socket: net.Conn, reason: listener.EndReason) {
  claim never uses Shared

  match reason {
    :full => _ = Net.write(socket, "The workshop is full. Try again later.\n")
    :draining => _ = Net.write(socket, "The works are closing. Goodbye.\n")
    :idle => _ = Net.write(socket, "You took too long. Goodbye.\n")
    :too_long => _ = Net.write(socket, "That line is too long. Goodbye.\n")
    :stopped(_) | :closed | :aborted => {}
  }
}
