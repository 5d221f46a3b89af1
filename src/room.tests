import sim
import ./hall { set_game_count }
import ./name { Name }

test "a shake that panics is undone, and the shaking goes on" {
  sim.allow_panics(4)  // those of the 17th to the 20th second
  with Shared = new(1) {
    // The 17th shake spills, and then can't count that line of news.
    shared_state.change(Shared, (room, _) => set_game_count(edit room.hall, Int.max_value()))
    tasks.cancel_when(
      () => {
        _ = tasks.sleep(20.5s)
        expect shared_state.read(Shared, room => room.workshop.now) == 16
        shared_state.change(Shared, (room, _) => set_game_count(edit room.hall, 0))
        _ = tasks.sleep(3s)
        expect shared_state.read(Shared, room => room.workshop.now) == 19
      },
      () => keep_shaking(1s),
    )
  }
}

type Guest = ann | bob | cat

// How often something happens in a row. These add up to both sides of what's kept.
table Burst   | count: Int {
  once        | 1
  twice       | 2
  half        | 128
  just_under  | 255
  just_enough | 256
  too_many    | 300
}

type Happening =
  | come_or_go(Guest)
  | catch_up(Guest)
  | say(Guest, Burst)
  | change(Guest, Burst)
  | shakes(Burst)

// What a player was sent in one go, and all that they'd have been sent had they kept up.
data Batch { player: Text, sent: List<Text>, meant: List<Text> }

// A room, and beside it an inbox for each player that drops nothing.
type Postman {
  real: Room = Room { workshop: Frozen.of(Workshop(1)) },
  inboxes: Map<Text, List<Text>> = Map(),
  batches: List<Batch> = [],
}

fn Postman.post(edit self, line: Str, but_not_to: Str = "") {
  for player in @inboxes.keys() {
    if player != but_not_to { @inboxes[player].push(line) }
  }
}

fn Postman.catch_up(edit self, player: Str) {
  meant = replace(edit @inboxes[player], [])
  if not meant.is_empty() { expect @real.hall.has_news_for(player) }
  sent = @real.hall.take_news(player).lines().map(line => "{line}")
  expect not @real.hall.has_news_for(player)
  @batches.push(Batch { player, sent, meant })
}

// As on a connection, a player is sent their news before each line of theirs is answered.
fn Postman.let_happen(edit self, happening: Happening) {
  var tx = Tx.for_test()
  match happening {
    :come_or_go(guest) if @inboxes.has(guest.name) => {
      @real.hall.leave(edit tx, guest.name)
      _ = @inboxes.swap_remove(guest.name)
      @post("* {guest} leaves.")
    }
    :come_or_go(guest) => {
      expect @real.hall.join(edit tx, Name(guest.name))
      @post("* {guest} comes in.")
      @inboxes[guest.name] = []
    }
    :catch_up(guest) | :say(guest, _) | :change(guest, _) if not @inboxes.has(guest.name) => {}
    :catch_up(guest) => @catch_up(guest.name)
    :say(guest, burst) => for n in 0..burst.count {
      @catch_up(guest.name)
      @real.hall.say(edit tx, guest.name, "{n}")
      @post("<{guest}> {n}")
    }
    :change(guest, burst) => for n in 0..burst.count {
      @catch_up(guest.name)
      _ = @real.act(edit tx, guest.name, :set("r", "{n % 100 + 1}"))
      @post("* {guest} set r to ramp {n % 100 + 1}%.", but_not_to: guest.name)
    }
    :shakes(burst) => {
      var twin = copy @real.workshop
      for _ in 0..burst.count {
        @real.tick(edit tx)
        for event in twin.edit_value(workshop => workshop.tick()) {
          @post("* {view.event_text(event)}")
        }
      }
    }
  }
}

// Everyone comes in, these things happen, and then those who are still here catch up.
fn batches_after(happenings: [Happening]) -> List<Batch> {
  var postman = Postman {}
  postman.real.workshop.edit_value(workshop => workshop.machine.build("r", :ramp(50)))
  for guest in Guest.all { postman.let_happen(:come_or_go(guest)) }
  for happening in happenings { postman.let_happen(happening) }
  for guest in Guest.all { postman.let_happen(:catch_up(guest)) }
  postman.batches
}

test "whatever happens, each line for a player is sent once, in order, or counted once" (
  happenings: [Happening; 8],
) {
  for batch in batches_after(happenings) {
    var delivered = 0  // How many of the sent lines have been matched with those that were meant.
    notice = batch.sent.first_items(1).filter(line => line.starts_with("* You missed "))
    lines = batch.sent[notice.size..]
    for line in batch.meant {
      if lines.get(delivered) == line { delivered += 1 }
    }

    expect delivered == lines.size
    missed = batch.meant.size - delivered
    expect notice
      == if missed == 0 { [] } else { ["* You missed {missed.with_noun("line", "lines")}."] }
  }
}

fn is_talk(line: Str) -> Bool { line.starts_with("<") }

fn Batch.without_notice(self) -> List<Text> {
  @sent.filter(line => not line.starts_with("* You missed "))
}

test "whatever happens, a player is sent the newest 256 lines of each kind" (
  happenings: [Happening; 8],
) {
  for batch in batches_after(happenings) {
    lines = batch.without_notice()
    expect lines.filter(is_talk) == batch.meant.filter(is_talk).last_items(256)
    expect lines.filter(line => not is_talk(line))
      == batch.meant.filter(line => not is_talk(line)).last_items(256)
  }
}

// Returns the game's news that ann is sent, in a room where these things happen.
fn game_news_after(happenings: [Happening]) -> List<Text> {
  batches_after(happenings)
    .filter(batch => batch.player == "ann")
    .flat_map(batch => batch.without_notice().filter(line => not is_talk(line)))
}

test "a player gets the same news of the game, however much the others talk" (
  rounds: [(Happening, Burst); 6],
) {
  quiet = rounds.map(((happening, _)) => happening)
  noisy = rounds.flat_map(((happening, burst)) => [happening, :say(:bob, burst)])
  expect game_news_after(noisy) == game_news_after(quiet)
}
