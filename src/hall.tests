// room.tests compares the news with inboxes that drop nothing, since that needs a workshop too.

// This lets a test of the room overflow the count, and so make a change panic.
pub fn set_game_count(edit hall: Hall, count: Int) { hall.game.count = count }

test "a player who falls far behind is told, and gets the latest news" {
  var hall = Hall {}, tx = Tx.for_test()
  expect hall.join(edit tx, "ann")
  for n in 1..=256 + 3 { hall.say(edit tx, "bob", "{n}") }
  news = hall.take_news("ann")
  expect news.starts_with("* You missed 3 lines.\n<bob> 4\n<bob> 5\n")
  expect news.ends_with("<bob> 259\n")
  expect not hall.has_news_for("ann")
}
