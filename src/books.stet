// The till, and what each delivery has earned and cost.

pub const dumped_per_coin = 4
pub const tip_price = 5

// `earned` and `motors` are coins, and `dumped` and `tips` are counts.
pub data Account {
  delivery: Int,
  earned: Size = 0,
  motors: Size = 0,
  dumped: Size = 0,
  tips: Size = 0,
}

pub fn Account.bill(self) -> Int { @dumped / dumped_per_coin + @tips * tip_price }

pub fn Account.profit(self) -> Int { @earned - @motors - @bill() }

pub type Books {
  pub readonly till: Int = 0,
  pub readonly current: Account = Account { delivery: 1 },
}

pub fn Books.new() -> Books { Books {} }

pub fn Books.note_earned(edit self, coins: Size) {
  @till += coins
  @current.earned += coins
}

pub fn Books.note_dumped(edit self, bead_count: Size) { @current.dumped += bead_count }

pub fn Books.note_tip(edit self) { @current.tips += 1 }
