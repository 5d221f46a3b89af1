// The state that all connections share. A change runs on a draft, so if it fails or panics, the
// state stays as it was and the other connections carry on.
import shared_state { Queue, SharedState, Table, Tx, Visitor }
import tasks
import ./command { Action }
import ./name { Name }
import ./play
import ./view
import ./workshop { Workshop }

// Everyone reads the same news at their own pace, so a slow reader holds up nobody. One who falls
// further behind than this, on either kind of news, skips ahead on that kind.
const max_news = 256

pub const news_added = tasks.Notify.new()

pub shared port Shared = SharedState<Room>

// These count the lines of each feed that a player has had, or that aren't meant for them.
data Player { game_heard: Int, talk_heard: Int }

// `number` counts the lines of both kinds that came before this one.
data Line { number: Int, text: Text }

// The newest lines of one kind of news.
type Feed {
  lines: Queue<Line> = Queue(),
  count: Int = 0,  // including the lines that have been dropped
}

fn Feed.add(edit self, take line: Line) {
  @lines.push_back(line)
  @count += 1
  if @lines.size() > max_news { @lines.pop_front() }
}

// Returns what's still kept of the lines that came after the first `heard`.
fn Feed.lines_after(self, heard: Int) -> List<read Line> {
  dropped = @count - @lines.size()
  var unheard = List<read Line>()
  for index in max(heard - dropped, 0)..@lines.size() {
    unheard.push(@lines.get(index) else panic("the index is inside the queue"))
  }

  unheard
}

// The players and their news. It holds nothing of the works, so code that's given only the hall
// can't change them.
pub type Hall {
  players: Table<Text, Player> = Table(),

  // They're kept apart, so that talk can't push the game's news out.
  game: Feed = Feed {},
  talk: Feed = Feed {},
}

pub type Room {
  // It's frozen so that a change that leaves it alone, such as taking the news, needn't copy it.
  pub readonly workshop: Frozen<Workshop>,
  pub readonly hall: Hall = Hall {},
}
  // Only time and a player's action change the workshop.
  claim every method except [tick, act] { identical(@workshop, old @workshop) }
  claim @workshop.has_true_books()

fn Room.visit_tables(edit self, edit visitor: Visitor) {
  @hall.players.visit(edit visitor)
  @hall.game.lines.visit(edit visitor)
  @hall.talk.lines.visit(edit visitor)
}

pub fn new(seed: u64) -> SharedState<Room> {
  shared_state.new(Room { workshop: Frozen.of(Workshop(seed)) }, Room.visit_tables)
}

pub fn peek<R: Owned, E>(look: pure fn(Room) -> R fails E) -> R fails E {
  claim never uses shared_state.change

  shared_state.read(Shared, look)
}

// Changes who's here or what they've heard.
pub fn change_hall<R: Owned>(change: pure fn(edit Hall, edit Tx) -> R) -> R {
  claim shared_state.change.calls.size <= 1

  shared_state.change(Shared, (room, tx) => {
    claim identical(room.workshop, old room.workshop)

    change(edit room.hall, edit tx)
  })
}

// Carries out a player's action, and returns their reply.
pub fn carry_out(player: Str, action: Action) -> Text {
  claim shared_state.change.calls.size <= 1

  shared_state.change(Shared, (room, tx) => {
    // The workshop is left just as one Room.act leaves it. If that fails, the draft is dropped.
    claim Room.act.calls.size == 1 and if succeeds { Room.act returned _ }
    claim before Room.act(acting, _, _, _) { identical(acting.workshop, old room.workshop) }
    claim every Room.act(acted, _, _, _) returned _ {
      succeeds and identical(room.workshop, acted.workshop)
    }

    room.act(edit tx, player, action)
  })
}

fn shake() {
  claim shared_state.change.calls.size <= 1

  shared_state.change(Shared, (room, tx) => {
    // The workshop is left just as one Room.tick leaves it.
    claim Room.tick.calls.size == 1
    claim before Room.tick(ticking, _) { identical(ticking.workshop, old room.workshop) }
    claim every Room.tick(ticked, _) returned _ { identical(room.workshop, ticked.workshop) }

    room.tick(edit tx)
  })
}

// Shakes the machine at a steady pace, until it's canceled. A panic only costs one shake.
pub fn keep_shaking(interval: Duration) {
  while tasks.sleep(interval) is :woke {
    tasks.isolated(shake) catch why { Log.line("a shake failed: {why}") }
  }
}

fn Room.tick(edit self, edit tx: Tx) {
  claim @workshop.has_only_run_since(old @workshop)

  // One shake passes, and the workshop changes in no other way.
  claim Workshop.tick.calls.size == 1
  claim before Workshop.tick(workshop) { identical(workshop, old @workshop) }
  claim every Workshop.tick(workshop) returned _ { identical(@workshop, workshop) }

  for event in @workshop.edit_value(workshop => workshop.tick()) {
    @hall.announce(edit tx, "* {view.event_text(event)}")
  }
}

// Returns the player's reply, and tells the others.
fn Room.act(edit self, edit tx: Tx, player: Str, action: Action) -> Text {
  // The action is carried out once, and the workshop changes in no other way.
  claim play.act.calls.size == 1
  claim before play.act(workshop, done) {
    identical(workshop, old @workshop) and identical(done, action)
  }

  claim every play.act(workshop, _) returned _ { succeeds and identical(@workshop, workshop) }
  claim if action is :fill(number, bins) and (old @workshop).can_fill(number, bins) { succeeds }

  claim if succeeds { play.keeps_plugs(old @workshop, action, @workshop) }
  claim if succeeds { play.trades_fairly(old @workshop, action, @workshop) }
  claim if succeeds { play.leaves_beads_be(old @workshop, action, @workshop) }

  deed = @workshop.edit_value(workshop => play.act(edit workshop, action))
  @hall.tell_others(edit tx, player, "* {player} {deed}")
  "You {deed}"
}

// Returns false if someone here has that name.
pub fn Hall.join(edit self, edit tx: Tx, player: Name) -> Bool {
  if @players.has(player) { return false }
  @announce(edit tx, "* {player} comes in.")
  @skip_news(player)
  true
}

pub fn Hall.leave(edit self, edit tx: Tx, player: Str) {
  @players.remove(player)
  @announce(edit tx, "* {player} leaves.")
}

pub fn Hall.who(self) -> Text { "At work: {@players.keys().sorted().join(", ")}." }

pub fn Hall.say(edit self, edit tx: Tx, player: Str, message: Str) {
  @talk.add(Line { number: @news_count(), text: "<{player}> {message}" })
  tx.wake_all(news_added)
}

// The player gets a reply in place of this line, so it's neither sent to them nor counted as
// missed.
fn Hall.tell_others(edit self, edit tx: Tx, player: Str, text: Str) {
  require not @has_news_for(player)  // Or that would be skipped too.

  @announce(edit tx, text)
  @skip_news(player)
}

fn Hall.skip_news(edit self, player: Str) {
  @players.put(player, Player { game_heard: @game.count, talk_heard: @talk.count })
}

// Adds a line to the game's news.
fn Hall.announce(edit self, edit tx: Tx, text: Str) {
  @game.add(Line { number: @news_count(), text })
  tx.wake_all(news_added)
}

fn Hall.news_count(self) -> Int { @game.count + @talk.count }

fn Hall.unheard_count(self, player: Str) -> Int {
  reader = @players.at(player)
  @news_count() - reader.game_heard - reader.talk_heard
}

pub fn Hall.has_news_for(self, player: Str) -> Bool { @unheard_count(player) > 0 }

// Returns the lines that this player hasn't had yet, after a count of those that are gone.
pub fn Hall.take_news(edit self, player: Str) -> Text {
  unheard = @unheard_count(player)
  if unheard == 0 { return "" }

  reader = @players.at(player)
  var lines = @game.lines_after(reader.game_heard) + @talk.lines_after(reader.talk_heard)
  lines.sort_by_int(line => line.number)

  missed = unheard - lines.size
  var text = ""
  if missed > 0 {
    text.add("* You missed {missed.with_noun("line", "lines")}.\n")
  }

  for line in lines { text.add("{line.text}\n") }
  @skip_news(player)
  text
}

test "a player who falls far behind is told, and gets the latest news" {
  var hall = Hall {}, tx = Tx.for_test()
  expect hall.join(edit tx, "ann")
  for n in 1..=256 + 3 { hall.say(edit tx, "bob", "{n}") }
  news = hall.take_news("ann")
  expect news.starts_with("* You missed 3 lines.\n<bob> 4\n<bob> 5\n")
  expect news.ends_with("<bob> 259\n")
  expect not hall.has_news_for("ann")
}
