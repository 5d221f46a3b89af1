// The state that all connections share, and the only ways to it. A change runs on a draft, so if it
// fails or panics, the state stays as it was and the other connections carry on.
import shared_state { SharedState, Tx, Visitor }
import tasks
import ./command { Action }
import ./hall { Hall }
import ./play
import ./view
import ./workshop { Workshop }

pub shared port Shared = SharedState<Room>

pub type Room {
  // It's frozen so that a change that leaves it alone, such as taking the news, needn't copy it.
  pub readonly workshop: Frozen<Workshop>,
  pub readonly hall: Hall = Hall(),
}
  // Only time and a player's action change the workshop.
  claim every method except [tick, act] { identical(@workshop, old @workshop) }
  claim @workshop.has_true_books()

fn Room.visit_tables(edit self, edit visitor: Visitor) { @hall.visit_tables(edit visitor) }

pub fn new(seed: u64) -> SharedState<Room> {
  shared_state.new(Room { workshop: Frozen.of(Workshop(seed)) }, Room.visit_tables)
}

pub fn peek<R: Owned, E>(look: pure fn(Room) -> R fails E) -> R fails E {
  claim never uses shared_state.change

  shared_state.read(Shared, look)
}

// Changes who's here or what they've heard.
pub fn change_hall<R: Owned>(change: pure fn(edit Hall, edit Tx) -> R) -> R {
  claim shared_state.change.calls.size <= 1

  shared_state.change(Shared, (room, tx) => {
    claim identical(room.workshop, old room.workshop)

    change(edit room.hall, edit tx)
  })
}

// Carries out a player's action, and returns their reply.
pub fn carry_out(player: Str, action: Action) -> Text {
  claim shared_state.change.calls.size <= 1

  shared_state.change(Shared, (room, tx) => {
    // The workshop is left just as one Room.act leaves it. If that fails, the draft is dropped.
    claim Room.act.calls.size == 1 and if succeeds { Room.act returned _ }
    claim before Room.act(acting, _, _, _) { identical(acting.workshop, old room.workshop) }
    claim every Room.act(acted, _, _, _) returned _ {
      succeeds and identical(room.workshop, acted.workshop)
    }

    room.act(edit tx, player, action)
  })
}

fn shake() {
  claim shared_state.change.calls.size <= 1

  shared_state.change(Shared, (room, tx) => {
    // The workshop is left just as one Room.tick leaves it.
    claim Room.tick.calls.size == 1
    claim before Room.tick(ticking, _) { identical(ticking.workshop, old room.workshop) }
    claim every Room.tick(ticked, _) returned _ { identical(room.workshop, ticked.workshop) }

    room.tick(edit tx)
  })
}

// Shakes the machine at a steady pace, until it's canceled. A panic only costs one shake.
pub fn keep_shaking(interval: Duration) {
  while tasks.sleep(interval) is :woke {
    tasks.isolated(shake) catch why { Log.line("a shake failed: {why}") }
  }
}

fn Room.tick(edit self, edit tx: Tx) {
  claim @workshop.has_only_run_since(old @workshop)

  // One shake passes, and the workshop changes in no other way.
  claim Workshop.tick.calls.size == 1
  claim before Workshop.tick(workshop) { identical(workshop, old @workshop) }
  claim every Workshop.tick(workshop) returned _ { identical(@workshop, workshop) }

  for event in @workshop.edit_value(workshop => workshop.tick()) {
    @hall.announce(edit tx, "* {view.event_text(event)}")
  }
}

// Returns the player's reply, and tells the others.
fn Room.act(edit self, edit tx: Tx, player: Str, action: Action) -> Text {
  // The action is carried out once, and the workshop changes in no other way. So what play.act
  // claims of an accepted action holds here too.
  claim play.act.calls.size == 1 and if succeeds { play.act returned _ }
  claim before play.act(workshop, done) {
    identical(workshop, old @workshop) and identical(done, action)
  }

  claim every play.act(workshop, _) returned _ { succeeds and identical(@workshop, workshop) }
  claim if action is :fill(number, bins) and (old @workshop).can_fill(number, bins) { succeeds }

  deed = @workshop.edit_value(workshop => play.act(edit workshop, action))
  @hall.tell_others(edit tx, player, "* {player} {deed}")
  "You {deed}"
}
