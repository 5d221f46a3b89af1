test "a bill is a coin for every four dumped beads, rounded down, and five for each tip" {
  (dumped, tips, bill) = each((0, 0, 0), (3, 0, 0), (4, 0, 1), (7, 0, 1), (0, 2, 10), (178, 1, 49))
  account = Account { delivery: 1, earned: 120, motors: 100, dumped, tips }
  expect account.bill() == bill and account.profit() == 20 - bill
}
