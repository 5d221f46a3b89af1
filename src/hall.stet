// Who's here, and the news that each of them has still to hear.
import shared_state { Queue, Table, Tx, Visitor }
import tasks
import ./name { Name }

// Everyone reads the same news at their own pace, so a slow reader holds up nobody. One who falls
// further behind than this, on either kind of news, skips ahead on that kind.
const max_news = 256

pub const news_added = tasks.Notify.new()

// `number` counts the lines of both kinds that came before this one.
data Line { number: Int, text: Text }

// The newest lines of one kind of news.
type Feed {
  lines: Queue<Line> = Queue(),
  count: Int = 0,  // including the lines that have been dropped
}

fn Feed.add(edit self, take line: Line) {
  @lines.push_back(line)
  @count += 1
  if @lines.size() > max_news { @lines.pop_front() }
}

// Returns what's still kept of the lines that came after the first `heard`.
fn Feed.lines_after(self, heard: Int) -> List<read Line> {
  dropped = @count - @lines.size()
  var unheard = List<read Line>()
  for index in max(heard - dropped, 0)..@lines.size() {
    unheard.push(@lines.get(index) else panic("the index is inside the queue"))
  }

  unheard
}

// How far a player has read. It counts the lines of each feed that they've had, or that aren't
// meant for them.
data Bookmark { game_heard: Int, talk_heard: Int }

// The players and their news. It holds nothing of the works, so code that's given only the hall
// can't change them.
pub type Hall {
  bookmarks: Table<Text, Bookmark> = Table(),  // one for each player who is here

  // They're kept apart, so that talk can't push the game's news out.
  game: Feed = Feed {},
  talk: Feed = Feed {},
}

pub fn Hall.new() -> Hall { Hall {} }

pub fn Hall.visit_tables(edit self, edit visitor: Visitor) {
  @bookmarks.visit(edit visitor)
  @game.lines.visit(edit visitor)
  @talk.lines.visit(edit visitor)
}

// Returns false if someone here has that name.
pub fn Hall.join(edit self, edit tx: Tx, player: Name) -> Bool {
  if @bookmarks.has(player) { return false }
  @announce(edit tx, "* {player} comes in.")
  @bookmarks.put(player, @end_of_news())  // A newcomer hears only what happens from now on.
  true
}

pub fn Hall.leave(edit self, edit tx: Tx, player: Str) {
  @bookmarks.remove(player)
  @announce(edit tx, "* {player} leaves.")
}

pub fn Hall.who(self) -> Text { "At work: {@bookmarks.keys().sorted().join(", ")}." }

pub fn Hall.say(edit self, edit tx: Tx, player: Str, message: Str) {
  @talk.add(Line { number: @news_count(), text: "<{player}> {message}" })
  tx.wake_all(news_added)
}

// Adds a line to the game's news.
pub fn Hall.announce(edit self, edit tx: Tx, text: Str) {
  @game.add(Line { number: @news_count(), text })
  tx.wake_all(news_added)
}

// The player gets a reply in place of this line, so it's neither sent to them nor counted as
// missed.
pub fn Hall.tell_others(edit self, edit tx: Tx, player: Str, text: Str) {
  require not @has_news_for(player)  // Or that would be skipped too.

  @announce(edit tx, text)
  @mark_all_heard(player)
}

fn Hall.end_of_news(self) -> Bookmark {
  Bookmark { game_heard: @game.count, talk_heard: @talk.count }
}

fn Hall.mark_all_heard(edit self, player: Str) { @bookmarks.at_to_edit(player) = @end_of_news() }

fn Hall.news_count(self) -> Int { @game.count + @talk.count }

fn Hall.unheard_count(self, player: Str) -> Int {
  bookmark = @bookmarks.at(player)
  @news_count() - bookmark.game_heard - bookmark.talk_heard
}

pub fn Hall.has_news_for(self, player: Str) -> Bool { @unheard_count(player) > 0 }

// Returns the lines that this player hasn't had yet, after a count of those that are gone.
pub fn Hall.take_news(edit self, player: Str) -> Text {
  unheard = @unheard_count(player)
  if unheard == 0 { return "" }

  bookmark = @bookmarks.at(player)
  var lines = @game.lines_after(bookmark.game_heard) + @talk.lines_after(bookmark.talk_heard)
  lines.sort_by_int(line => line.number)

  missed = unheard - lines.size
  var text = ""
  if missed > 0 {
    text.add("* You missed {missed.with_noun("line", "lines")}.\n")
  }

  for line in lines { text.add("{line.text}\n") }
  @mark_all_heard(player)
  text
}
