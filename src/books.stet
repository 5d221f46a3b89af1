// The till, and what each delivery has earned and cost.

pub const dumped_per_coin = 4
pub const tip_price = 5
const recent_count = 5

// `earned` and `motors` are coins, and `dumped` and `tips` are counts.
pub data Account {
  delivery: Int,
  earned: Size = 0,
  motors: Size = 0,
  dumped: Size = 0,
  tips: Size = 0,
}

pub fn Account.bill(self) -> Int { @dumped / dumped_per_coin + @tips * tip_price }

pub fn Account.profit(self) -> Int { @earned - @motors - @bill() }

pub type Books {
  pub readonly till: Int = 0,
  pub readonly current: Account = Account { delivery: 1 },
  pub readonly recent: List<Account> = [],  // the last few that have ended, the newest first
  pub readonly best: Account? = none,       // of all that have ended
}
  claim @till >= 0

pub fn Books.new() -> Books { Books {} }

pub fn Books.note_earned(edit self, coins: Size) {
  @till += coins
  @current.earned += coins
}

pub fn Books.pay_for_motor(edit self, price: Size) {
  proved require price <= @till

  @till -= price
  @current.motors += price
}

pub fn Books.note_dumped(edit self, bead_count: Size) { @current.dumped += bead_count }

pub fn Books.note_tip(edit self) { @current.tips += 1 }

// A delivery's final account, what the till paid of its bill, and what the till had left.
pub data Closing { account: Account, paid: Int, till: Int }

// Ends the current delivery, and opens the next one's account. What isn't paid now is forgiven.
pub fn Books.close(edit self) -> Closing {
  account = replace(edit @current, Account { delivery: @current.delivery + 1 })
  paid = min(account.bill(), min(account.earned, @till))
  @till -= paid
  @recent.insert(0, account)
  @recent.truncate(recent_count)
  if @best is not some(best) or account.profit() > best.profit() { @best = account }
  Closing { account, paid, till: @till }
}
