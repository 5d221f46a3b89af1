test "a bill is a coin for every four dumped beads, rounded down, and five for each tip" {
  (dumped, tips, bill) = each((0, 0, 0), (3, 0, 0), (4, 0, 1), (7, 0, 1), (0, 2, 10), (178, 1, 49))
  account = Account { delivery: 1, earned: 120, motors: 100, dumped, tips }
  expect account.bill() == bill and account.profit() == 20 - bill
}

test "a bill doesn't touch what earlier deliveries earned, and isn't carried over" {
  var books = Books()
  books.note_earned(300)
  _ = books.close()
  books.note_earned(60)
  books.note_dumped(400)
  expect books.close() is Closing { paid: 60, till: 300, .. }
  books.note_earned(70)
  expect books.close() is Closing { paid: 0, till: 370, .. }
}

test "the best delivery is the earliest with the most profit, even once it's no longer listed" {
  var books = Books()
  for earned in [60, 90, 90, 0, 80, 90, 0, 70] {
    books.note_earned(earned)
    _ = books.close()
  }

  books.note_earned(400)  // This one hasn't ended.
  expect books.recent.map(account => account.delivery) == [8, 7, 6, 5, 4]
  expect books.best == Account { delivery: 2, earned: 90 }
}
