// The state that all connections share. A change runs on a draft, so if it fails or panics, the
// state stays as it was and the other connections carry on.
import shared_state { SharedState, Table, Visitor }
import ./name { Name }

pub shared port Shared = SharedState<Room>

data Player {}

pub type Room { players: Table<Text, Player> = Table() }

fn Room.visit_tables(edit self, edit visitor: Visitor) { @players.visit(edit visitor) }

pub fn new() -> SharedState<Room> { shared_state.new(Room {}, Room.visit_tables) }

// Returns false if someone here has that name.
pub fn Room.join(edit self, name: Name) -> Bool {
  if @players.has(name) { return false }
  @players.put(name, Player {})
  true
}

pub fn Room.leave(edit self, name: Str) { @players.remove(name) }

pub fn Room.who(self) -> Text { "At work: {@players.keys().sorted().join(", ")}." }
