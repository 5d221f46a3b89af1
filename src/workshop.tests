import ./bead { Color }
import ./books { Account }
import ./command { Action }
import ./play
import ./planting { sell_planted_beads }
import ./steps { Spot, Step, opening }

// Lets that many shakes pass, and returns the events, apart from those about orders.
fn Workshop.run_ignoring_orders(edit self, shake_count: Int) -> List<Event> {
  var events = List<Event>()
  for _ in 0..shake_count { events.append(@tick()) }
  events.filter(event => event is not :order_posted(_, _) | :order_expired(_))
}

test "beads pour with nobody there, and a long spill is announced once" {
  var workshop = Workshop(1)
  expect workshop.run_ignoring_orders(16).is_empty()
  expect workshop.run_ignoring_orders(100) == [:spilling]
  expect workshop.machine.ledger.poured == 100 + 116 * 6
}

test "returned beads get into the hopper before fresh ones" {
  var workshop = Workshop(1)
  workshop.machine.build("back", :chute)
  expect workshop.machine.tip("hopper", :part("back")) == 100
  _ = workshop.run_ignoring_orders(33)
  expect workshop.machine.parts["hopper"].load() == 198
  returned = copy workshop.machine.parts["back"].backlog[..2]
  workshop.machine.connect("back", :out, :part("hopper"))
  expect workshop.run_ignoring_orders(1) == [:spilling]
  expect workshop.machine.parts["hopper"].backlog[198..] == returned
  expect workshop.machine.ledger.scrapped == 6
}

test "a new delivery comes every 600 shakes" {
  var workshop = Workshop(1)
  workshop.machine.connect("hopper", :out, :scrap)
  first = workshop.delivery
  expect workshop.run_ignoring_orders(599).is_empty() and workshop.shakes_to_next_delivery() == 1
  closing = Closing { account: Account { delivery: 1, dumped: 100 + 599 * 6 }, paid: 0, till: 0 }
  expect workshop.run_ignoring_orders(1) == [:delivery_ended(closing), :new_delivery(2)]
  expect workshop.delivery != first
}

test "a seed's second delivery is the same, whether or not the machine ran" {
  var idle = Workshop(1), busy = Workshop(1)
  busy.machine.connect("hopper", :out, :scrap)
  _ = idle.run_ignoring_orders(600)
  _ = busy.run_ignoring_orders(600)
  expect busy.delivery == idle.delivery
}

test "a seed pours the very beads that it always has" {
  var workshop = Workshop(1), checksum = 0
  workshop.machine.connect("hopper", :out, :scrap)
  for _ in 0..1300 {
    _ = workshop.tick()
    for one in workshop.machine.parts["hopper"].backlog {
      for number in [Int(one.length), one.width, one.thickness, Int(one.color), one.delivery] {
        checksum = (checksum * 211 + number) % 1_000_000_007
      }
    }
  }

  expect checksum == 187_020_100
}

test "a clog and a full bin are each announced once" {
  var workshop = Workshop(1)
  workshop.machine.build("mesh", :sieve(28))
  workshop.machine.build("jar", :bin)
  workshop.machine.connect("hopper", :out, :part("mesh"))
  workshop.machine.connect("mesh", :through, :scrap)
  workshop.machine.connect("mesh", :over, :scrap)
  expect workshop.run_ignoring_orders(200).filter(event => event is not :spilling)
    == [:clogging("mesh")]
  workshop.machine.connect("mesh", :over, :part("jar"))
  expect workshop.run_ignoring_orders(200).filter(event => event is not :spilling)
    == [:bin_full("jar")]
}

test "an order that runs out of time is replaced" {
  var workshop = Workshop(1)
  first =
    workshop.board.orders.entry_list().min_by(entry => entry.value.due) else panic("no orders")
  _ = workshop.run_ignoring_orders(first.value.due - 1)
  expect workshop.board.orders.keys() == [1, 2, 3]
  events = workshop.tick()
  expect events == [:order_expired(first.key), :order_posted(4, workshop.board.orders[4])]
}

// A workshop, and a twin in which each bead is dyed to show its delivery: red for the first, amber
// for the second and so on. Nothing sorts by color, so their beads move alike. That tells a test
// which beads are old, without trusting what the program remembers of them. The five dyes come
// around again, so a dyed bead's `delivery` says how many times they had.
type Twins { real: Workshop, dyed: Workshop, dye: Int = 0 }

fn Twins.new(seed: u64) -> Twins {
  var twins = Twins { real: Workshop(seed), dyed: Workshop(seed) }
  twins.dyed.machine = Machine()
  twins.dye_fresh_beads()
  twins
}

fn Twins.dye_fresh_beads(edit self) {
  seen = @dyed.machine.parts["hopper"].backlog.size
  for fresh in @real.machine.parts["hopper"].backlog[seen..] {
    @dyed.machine.pour(Bead { ..fresh, color: Color.all[@dye % 5], delivery: @dye / 5 })
  }
}

fn Twins.tick(edit self) {
  var luck = copy @real.luck
  @dyed.machine.shake(edit luck)
  if @real.tick().any(event => event is :new_delivery(_)) { @dye += 1 }
  @dye_fresh_beads()
}

fn Twins.take_step(edit self, step: Step) {
  for _ in 0..step.shake_count() { @tick() }
  action = step.action(@real.machine) else return
  _ = play.act(edit @real, action) catch _ { return }

  if action is :fill(_, bins) {
    // Dyed beads don't meet the order, so they leave by the scrap.
    for bin in bins { _ = play.act(edit @dyed, :tip(bin, :scrap)) }
  } else {
    _ = play.act(edit @dyed, action)
  }
}

fn Twins.expect_old_beads_are_marked(self, name: Str) {
  dyed = @dyed.machine.parts[name].backlog
  var beads = List<(Bead, Bool)>()
  for at, one in @real.machine.parts[name].backlog {
    beads.push((one, dyed[at].delivery * 5 + Int(dyed[at].color) < @dye))
  }

  sample = play.answer(@real, :sample(name))
  sampled = beads.last_items(12).map(((_, is_old)) => is_old)
  expect sample.lines()[1..][..sampled.size].map(row => row.ends_with("  old")) == sampled
  expect_warning(sample, "Rows marked old", sampled, name)

  chart = play.answer(@real, :chart(name, :thickness))
  charted =
    beads.last_items(100).sorted_by(((one, is_old)) => (one.thickness / 3, Int(one.color), is_old))
  letters = charted.map(((one, is_old)) => (if is_old { "ragbw" } else { "RAGBW" })[Int(one.color)])
  expect chart.lines().filter_map(line => line.cut('|').1).join("").bytes == letters
  expect_warning(chart, "Small letters", charted.map(((_, is_old)) => is_old), name)
}

fn expect_warning(reply: Str, marks: Str, are_old: [Bool], name: Str) {
  old_count = are_old.count(is_old => is_old)
  if old_count == 0 {
    expect not reply.contains("earlier delivery")
  } else {
    expect reply.lines().last_items(2) == [
      "{marks} are from an earlier delivery: {old_count} of {are_old.size}. To clear them out: tip {name} scrap",
      "That dumps any fresh ones too, and adds to the bill.",
    ]
  }
}

test "whatever players do, just the beads of earlier deliveries are shown as old" (
  seed: u64,
  rounds: [List<Step>; 2],
) {
  var twins = Twins(seed)
  for step in opening { twins.take_step(step) }
  for steps in rounds {
    // Each round plays across the start of a delivery. Its tip lets fresh beads in among the old.
    while twins.real.shakes_to_next_delivery() != 2 { twins.tick() }
    for step in [Step.wait(1), :tip(:hopper, none), :wait(1), :wait(5)] + steps {
      twins.take_step(step)
      for name in twins.real.machine.parts.keys() { twins.expect_old_beads_are_marked(name) }
    }
  }
}

test "beads are still shown as old in the sixth delivery" {
  var twins = Twins(0)
  for step in opening + List.filled(116, Step.wait(26)) + [:tip(:hopper, none), :wait(5)] {
    twins.take_step(step)
  }

  expect twins.real.delivery_number() == 6
  for name in twins.real.machine.parts.keys() { twins.expect_old_beads_are_marked(name) }
}

// A workshop, and a clerk who keeps plain books for it, from README.md and NOTES.md. He forgets no
// delivery, and finds the dumped beads by counting those that are left.
type Clerk { real: Workshop, pages: List<Page> = [Page {}], motors: Set<Text> = Set() }

data Page { earned: Int = 0, motors: Int = 0, dumped: Int = 0, tips: Int = 0, paid: Int = 0 }

fn Page.bill(self) -> Int { @dumped / 4 + 5 * @tips }

fn Page.profit(self) -> Int { @earned - @motors - @bill() }

fn held(machine: Machine) -> Int { machine.parts.values().sum(part => part.load()) }

fn Clerk.page(self) -> edit Page { @pages[@pages.size - 1] }

fn Clerk.till(self) -> Int { @pages.sum(page => page.earned - page.motors - page.paid) }

fn Clerk.tick(edit self) {
  var shaken = copy @real.machine, luck = copy @real.luck
  shaken.shake(edit luck)
  dumped = held(@real.machine) - held(shaken)
  @page().dumped += dumped
  _ = @real.tick()
  if @real.now % 600 != 0 { return }
  paid = [@page().bill(), @page().earned, @till()].sorted()[0]
  @page().paid = paid
  @pages.push(Page {})
  @motors = Set()
}

fn Clerk.act(edit self, action: Action) {
  before = copy @real.machine
  _ = play.act(edit @real, action) catch _ { return }
  dumped = held(before) - held(@real.machine)
  @page().dumped += dumped
  if action is :tip(_, _) and @real.machine.parts != before.parts { @page().tips += 1 }
  if action is :remove(name) { @motors.swap_remove(name) }
}

fn Clerk.sell(edit self) {
  order = copy (@real.board.orders.values().first() else return)
  dumped = @real.machine.parts["hopper"].load()
  sell_planted_beads(edit @real)
  @page().earned += order.count * (order.purity - 40) / 10
  @page().dumped += dumped
  @page().tips += if dumped > 0 { 2 } else { 1 }
}

fn Clerk.hire(edit self, name: Str) {
  price = if name == "hopper" { 500 } else { 100 }
  if @real.machine.parts.get(name)?.device is none | some(:bin)
      or @motors.has(name)
      or @till() < price {
    expect play.act(edit @real, :motor(name)) fails _
    return
  }

  _ = play.act(edit @real, :motor(name))
  @page().motors += price
  @motors.add(name)
}

fn Clerk.books(self) -> Text {
  var lines = List<Text>()
  for at, page in reverse @pages {
    so_far = if lines.is_empty() { " so far" } else { "" }
    lines.push(
      "Delivery {at + 1}{so_far}: earned {page.earned}, motors {page.motors}, dumped {page.dumped}, tips {page.tips}, bill {page.bill()}, profit {page.profit()}."
    )
  }

  lines.truncate(1 + 5)
  profits = @pages[..@pages.size - 1].map(page => page.profit())
  if profits.max() is some(best) and profits.find(best) is some(at) {
    lines.push("Best: delivery {at + 1}, profit {best}.")
  }

  lines.join("\n")
}

type Dealing = step(Step) | sell | hire(Spot) | end_delivery

fn Clerk.deal(edit self, dealing: Dealing) {
  match dealing {
    :sell | :step(:fill(_, _, _)) => @sell()
    :step(step) => {
      for _ in 0..step.shake_count() { @tick() }
      if step.action(@real.machine) is some(action) { @act(action) }
    }
    :hire(spot) => @hire(spot.name)
    :end_delivery => for _ in 0..600 - @real.now % 600 { @tick() }
  }

  expect play.answer(@real, :books) == @books() and @real.books.till == @till() >= 0
  expect @real.machine.parts.all((name, part) => part.has_motor == @motors.has(name))
}

test "whatever players do, the books, the till and the motors agree with a clerk's" (
  seed: u64,
  dealings: List<Dealing>,
) {
  var clerk = Clerk { real: Workshop(seed) }
  for dealing in opening.map(step => Dealing.step(step)) + [:sell, :sell] + dealings {
    clerk.deal(dealing)
  }
}
