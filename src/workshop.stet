// The whole game, and what happens in it as time passes. Time is counted in shakes.
import random { Rng }
import ./bead { Bead }
import ./books { Books, Closing, Entry }
import ./delivery { Delivery }
import ./device { hole_count }
import ./machine { Machine, Salvage, Target, hopper }
import ./order { Board, Order }
import ./refusal { Refusal }

const first_load = 100  // So there's something to study at once.
const beads_per_shake = 6
const shakes_per_delivery = 600
const spill_quiet_shakes = 30  // A spill is only news after this long without one.

pub type Workshop {
  pub machine: Machine = Machine(),
  pub readonly now: Size = 0,
  pub readonly books: Books = Books(),
  pub readonly board: Board = Board(),
  delivery: Delivery,
  last_spill: Int? = none,

  // How much luck gets used depends on the players, so deliveries have a stream of their own.
  supply: Rng,
  luck: Rng,
}
  // Only filling an order pays, only motors and bills cost, and no order ever reopens.
  claim every method except [fill] { @books.till <= old @books.till }
  claim every method except [fill, hire_motor, tick, change_delivery] {
    @books.till == old @books.till
  }
  claim every method except [tick] { @now == old @now }
  claim every method { @board.reopens_nothing_since(old @board) }

pub type Event =
  | delivery_ended(Closing)
  | new_delivery(number: Int)
  | spilling
  | clogging(name: Text)
  | bin_full(name: Text)
  | order_posted(number: Int, order: Order)
  | order_expired(number: Int)

pub fn Workshop.new(seed: u64) -> Workshop {
  claim every _, order in result.board.orders { 300 <= order.due - result.now <= 449 }
  claim result.now == 0 and every bead in result.machine.ledger.arrived { bead.delivery == 1 }
  claim result.has_true_books() and result.books.till == 0
  claim every name: Text { not result.machine.has_motor_on(name) }

  var supply = random.stream(seed, 0)
  delivery = Delivery(edit supply)
  var workshop = Workshop { delivery, supply, luck: random.stream(seed, 1) }
  _ = workshop.pour(first_load)

  // The first orders come with the first delivery, before anyone can play.
  while workshop.board.post(0, edit workshop.supply) is not none {}
  workshop
}

pub fn Workshop.delivery_number(self) -> Int { @now / shakes_per_delivery + 1 }

pub fn Workshop.shakes_to_next_delivery(self) -> Int {
  shakes_per_delivery - @now % shakes_per_delivery
}

// Whether the books are open at the delivery that's pouring, and each scrapped bead either spilled,
// or is counted as dumped in one delivery.
pub spec fn Workshop.has_true_books(self) -> Bool {
  @books.current.delivery == @now / 600 + 1
    and @machine.ledger.scrapped == @machine.ledger.spilled + @books.dumped_in_all()
}

// How many beads have reached the scrap since, other than by spilling.
pub spec fn Workshop.dumped_since(self, before: Workshop) -> Int {
  (@machine.ledger.scrapped - before.machine.ledger.scrapped)
    - (@machine.ledger.spilled - before.machine.ledger.spilled)
}

// Whether one shake has passed, in which 6 or 12 beads of the current delivery were poured, no part
// was changed, no plug came loose and nothing was sold. The books gained just what was dumped, and
// were closed if a delivery ended. Just the orders that were due have closed, and none reopened.
pub spec fn Workshop.has_only_run_since(self, before: Workshop) -> Bool {
  is_doubled = before.machine.parts[hopper].has_motor and @now % 600 != 0
  @now == before.now + 1
    and @machine.has_poured(before.machine, if is_doubled { 12 } else { 6 })
    and @machine.new_beads_are_from(before.machine, @now / 600 + 1)
    and (if @now % 600 == 0 {
      @books.has_closed(before.books, @dumped_since(before))
    } else {
      @books.has_entered(before.books, Entry { dumped: @dumped_since(before) })
    })
    and @board.reopens_nothing_since(before.board)
    and @board.keeps_orders_of(before.board, @now)
    and @board.has_nothing_due(@now)
    and @board.orders.size >= 3
    and @board.allows_time_since(before.board, @now)
}

// Lets one shake pass. Fresh beads are poured last, so returned leftovers can crowd them out.
pub fn Workshop.tick(edit self) -> List<Event> {
  claim @has_only_run_since(old self)
  claim if (old self).has_true_books() { @has_true_books() }

  // A motor runs until its delivery ends, and no longer.
  claim every name: Text {
    @machine.has_motor_on(name) == ((old @machine).has_motor_on(name) and @now % 600 != 0)
  }

  // Beads move by one shake, which comes before the pouring, and in no other way.
  claim Machine.shake.calls.size == 1
  claim before Machine.pour(_, _) { Machine.shake called }
  claim never uses Machine.move_first except [Machine.shake]
  claim before Machine.shake(machine, _) { identical(machine, old @machine) }
  claim every Machine.shake(shaken, _) returned _ { @machine.has_only_filled_hopper_of(shaken) }

  @now += 1
  var events = @shake_machine()
  if @now % shakes_per_delivery == 0 { events.append(@change_delivery()) }
  spilled = @pour(beads_per_shake, @extra_bead_count())
  if spilled > 0 { events.append(@note_spill()) }
  events + @renew_orders()
}

// Shakes the machine, and enters what that dumps in the books. Returns the warnings that are new.
fn Workshop.shake_machine(edit self) -> List<Event> {
  claim @books.has_entered(old @books, Entry { dumped: @dumped_since(old self) })
  claim @machine.has_poured(old @machine, 0) and @machine.has_motors_of(old @machine)

  earlier_warnings = @warnings()
  scrapped = @machine.ledger.scrapped
  @machine.shake(edit @luck)
  @books.note_dumped(@machine.ledger.scrapped - scrapped)
  @warnings().filter(warning => not earlier_warnings.has(warning))
}

fn Workshop.warnings(self) -> List<Event> {
  var warnings = List<Event>()
  for name, part in @machine.parts {
    if part.plugs.size >= hole_count / 2 { warnings.push(:clogging(name)) }
    if part.device is :bin and part.is_full() { warnings.push(:bin_full(name)) }
  }

  warnings
}

fn Workshop.change_delivery(edit self) -> List<Event> {
  claim @machine.has_layout_of(old @machine) and @machine.has_moved_no_bead(old @machine)
  claim every _, part in @machine.parts { not part.has_motor }
  claim @books.has_closed(old @books, 0)

  closing = @books.close()
  @machine.stop_motors()
  @delivery = Delivery(edit @supply)
  [:delivery_ended(closing), :new_delivery(@delivery_number())]
}

// How many more fresh beads a shake pours, on account of the hopper's motor.
fn Workshop.extra_bead_count(self) -> Size {
  if @machine.parts[hopper].has_motor { beads_per_shake } else { 0 }
}

// Pours the seed's next beads, and then the extra ones that a motor brings. Those leave the supply
// alone, or a motor would change every later delivery. Returns how many beads spilled.
fn Workshop.pour(edit self, bead_count: Size, extra_count: Size = 0) -> Int {
  claim @machine.has_poured(old @machine, bead_count + extra_count)
  claim @machine.new_beads_are_from(old @machine, @now / 600 + 1)
  claim @machine.has_only_filled_hopper_of(old @machine)
  claim @dumped_since(old self) == 0 and @machine.has_motors_of(old @machine)

  spilled = @machine.ledger.spilled
  number = @delivery_number()
  for done in 0..bead_count + extra_count {
    // Each pass pours one bead, which joins the hopper or spills.
    invariant @machine.has_poured(old @machine, done)
    invariant @machine.has_only_filled_hopper_of(old @machine)

    edit rng = if done < bead_count { @supply } else { @luck }
    @machine.pour(@delivery.next_bead(number, edit rng))
  }

  @machine.ledger.spilled - spilled
}

// Remembers that beads spilled in this shake. Returns the news of that, unless it's old news.
fn Workshop.note_spill(edit self) -> List<Event> {
  is_old_news = @last_spill is some(spill) and @now - spill <= spill_quiet_shakes
  @last_spill = @now
  if is_old_news { [] } else { [:spilling] }
}

fn Workshop.renew_orders(edit self) -> List<Event> {
  claim @board.keeps_orders_of(old @board, @now) and @board.has_nothing_due(@now)
  claim @board.orders.size >= 3 and @board.allows_time_since(old @board, @now)

  var events = @board.expire(@now).map(number => Event.order_expired(number))
  while @board.post(@now, edit @luck) is some(number) {
    events.push(:order_posted(number, @board.orders[number]))
  }

  events
}

// Tips a part, and enters that in the books. Returns how many beads moved.
pub fn Workshop.tip(edit self, name: Str, target: Target) -> Int fails Refusal {
  moved = @machine.tip(name, target)
  if moved > 0 { @books.note_tip() }
  if target is :scrap { @books.note_dumped(moved) }
  moved
}

// Takes a part out, and enters any beads that it dumps in the books.
pub fn Workshop.remove(edit self, name: Str) -> Salvage fails Refusal {
  claim if succeeds {
    @books.has_entered(old @books, Entry { dumped: @dumped_since(old self) })
  }

  salvage = @machine.remove(name)
  @books.note_dumped(salvage.scrapped)
  salvage
}

pub spec fn Workshop.motor_price(self, name: Str) -> Int {
  if @machine.parts.get(name)?.device is some(:hopper) { 500 } else { 100 }
}

pub spec fn Workshop.can_hire_motor(self, name: Str) -> Bool {
  @machine.parts.get(name) is some(part)
    and part.device is not :bin
    and not part.has_motor
    and @books.till >= @motor_price(name)
}

// Hires a motor until the delivery ends. Returns what it cost.
pub fn Workshop.hire_motor(edit self, name: Str) -> Int fails Refusal {
  part = @machine.part(name)
  price = part.device.motor_price() else fail Refusal.bin_takes_no_motor
  if part.has_motor { fail Refusal.already_has_motor(name) }
  if price > @books.till { fail Refusal.too_few_coins(price, @books.till) }
  @books.pay_for_motor(price)
  @machine.start_motor(name)
  price
}

// Whether the order is open, and the beads in the bins meet it together.
pub spec fn Workshop.can_fill(self, number: Int, bins: Set<Text>) -> Bool {
  @board.orders.get(number) is some(order)
    and @machine.has_bins(bins)
    and order.is_met_by(@machine.beads_in(bins.keys()))
}

// Whether the bins' very beads have been sold, and the order, and no other, is paid and closed.
pub spec fn Workshop.has_filled(self, before: Workshop, number: Int, bins: Set<Text>) -> Bool {
  before.board.orders.get(number) is some(order)
    and @machine.has_sold(before.machine, bins.keys())
    and @books.till == before.books.till + order.count * (order.purity - 40) / 10
    and @board.next_number == before.board.next_number
    and every other: Int {
      @board.orders.get(other)
        == if other == number { none } else { before.board.orders.get(other) }
    }
}

// Fills an order with everything in the bins, since nobody can pick the right color out of them.
pub fn Workshop.fill(edit self, number: Int, bins: Set<Text>) -> Order fails Refusal {
  // It works exactly when the order is open, and the beads in the bins meet it.
  claim succeeds == (old self).can_fill(number, bins)

  claim if succeeds { @has_filled(old self, number, bins) }
  claim if fails { identical(self, old self) }

  // However the bins were added up, the maker isn't shorted: the beads that left meet the order.
  claim if succeeds {
    (old @board).orders[number].is_met_by(
      @machine.ledger.departed[(old @machine).ledger.departed.size..]
    )
  }

  order = copy (@board.orders.get(number) else fail Refusal.no_such_order(number))
  if order.shortfall(@machine.gather(bins)) is some(shortfall) {
    fail Refusal.unmet_order(shortfall, bins.size)
  }

  @machine.sell(bins, order)
  @board.close(number)
  @books.note_earned(order.pay())
  order
}
