// The till, and what each delivery has earned and cost.

pub const dumped_per_coin = 4
pub const tip_price = 5
const recent_count = 5

// `earned` and `motors` are coins, and `dumped` and `tips` are counts.
pub data Account {
  delivery: Int,
  earned: Size = 0,
  motors: Size = 0,
  dumped: Size = 0,
  tips: Size = 0,
}

pub fn Account.bill(self) -> Int {
  claim result == @dumped / 4 + 5 * @tips

  @dumped / dumped_per_coin + @tips * tip_price
}

pub fn Account.profit(self) -> Int {
  claim result + @motors + @bill() == @earned

  @earned - @motors - @bill()
}

pub type Books {
  pub readonly till: Int = 0,
  pub readonly current: Account = Account { delivery: 1 },
  pub readonly recent: List<Account> = [],  // the last few that have ended, the newest first
  pub readonly best: Account? = none,       // of all that have ended
  pub readonly ended: ProofOnly<List<Closing>> = proof_only([]),
}
  // The till holds what orders have paid, less what it has paid for motors and bills.
  claim @till >= 0
  claim @till
    == @ended.sum(past => past.account.earned - past.account.motors - past.paid)
      + @current.earned
      - @current.motors

  // Each delivery is closed once, and pays no more than its bill, or than it earned.
  claim @current.delivery == @ended.size + 1
  claim every at, past in @ended { past.account.delivery == at + 1 }
  claim every past in @ended {
    0 <= past.paid <= min(past.account.bill(), past.account.earned)
  }

  // The last five are listed just as they ended.
  claim @recent.size == min(@ended.size, 5)
  claim every at, account in @recent { account == @ended[@ended.size - 1 - at].account }

  // The best is the earliest of those with the most profit.
  claim (@best is none) == (@ended.size == 0)
  claim if @best is some(best) {
    1 <= best.delivery <= @ended.size and best == @ended[best.delivery - 1].account
  }
  claim if @best is some(best) {
    every past in @ended {
      past.account.profit() < best.profit()
        or (past.account.profit() == best.profit() and past.account.delivery >= best.delivery)
    }
  }

pub fn Books.new() -> Books { Books {} }

pub spec fn Books.dumped_in_all(self) -> Int {
  @ended.sum(past => past.account.dumped) + @current.dumped
}

// What's added to an account.
pub spec data Entry { earned: Int = 0, motors: Int = 0, dumped: Int = 0, tips: Int = 0 }

// Whether it's the same delivery's account, with just this much more in it.
pub spec fn Account.adds_to(self, before: Account, entry: Entry) -> Bool {
  @delivery == before.delivery
    and @earned == before.earned + entry.earned
    and @motors == before.motors + entry.motors
    and @dumped == before.dumped + entry.dumped
    and @tips == before.tips + entry.tips
}

// Whether all that's happened is that this much has been entered for the current delivery.
pub spec fn Books.has_entered(self, before: Books, entry: Entry) -> Bool {
  @current.adds_to(before.current, entry)
    and @till == before.till + entry.earned - entry.motors
    and @ended == before.ended
}

// Whether the current delivery has ended, with that many more beads dumped, and its bill has been
// paid as far as its earnings and the till allow.
pub spec fn Books.has_closed(self, before: Books, dumped: Int) -> Bool {
  closing = @ended.last() else return false
  @ended == before.ended + [closing]
    and closing.account.adds_to(before.current, Entry { dumped })
    and closing.paid == min(closing.account.bill(), min(closing.account.earned, before.till))
    and closing.till == @till == before.till - closing.paid
    and @current is Account { earned: 0, motors: 0, dumped: 0, tips: 0, .. }
}

pub fn Books.note_earned(edit self, coins: Size) {
  @till += coins
  @current.earned += coins
}

pub fn Books.pay_for_motor(edit self, price: Size) {
  proved require price <= @till

  @till -= price
  @current.motors += price
}

pub fn Books.note_dumped(edit self, bead_count: Size) { @current.dumped += bead_count }

pub fn Books.note_tip(edit self) { @current.tips += 1 }

// A delivery's final account, what the till paid of its bill, and what the till had left.
pub data Closing { account: Account, paid: Int, till: Int }

// Ends the current delivery, and opens the next one's account. What isn't paid now is forgiven.
pub fn Books.close(edit self) -> Closing {
  claim @has_closed(old self, 0) and @ended.last() == result

  account = replace(edit @current, Account { delivery: @current.delivery + 1 })
  paid = min(account.bill(), min(account.earned, @till))
  @till -= paid
  @recent.insert(0, account)
  @recent.truncate(recent_count)
  if @best is not some(best) or account.profit() > best.profit() { @best = account }
  closing = Closing { account, paid, till: @till }
  @ended = proof_only(@ended + [closing])
  closing
}
