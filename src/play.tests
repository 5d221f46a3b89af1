import random
import ./bead { Bead, Color }
import ./machine { Part }
import ./name { Name }
import ./planting { plant_beads, sell_planted_beads }
import ./steps { Step, opening }
import ./study { Measure }

fn take_step(edit workshop: Workshop, step: Step) {
  for _ in 0..step.shake_count() { _ = workshop.tick() }
  action = step.action(workshop.machine) else return
  before = copy workshop.machine.parts
  _ = act(edit workshop, action) catch _ {
    expect workshop.machine.parts == before
    return
  }
}

test "whatever players do, the beads add up and every part can be shown" (
  steps: List<Step>,
  measure: Measure,
) {
  var workshop = Workshop(1)
  for step in opening + steps + [:wait(5)] {
    take_step(edit workshop, step)
    machine = workshop.machine
    held = machine.parts.values().sum(part => part.load())
    expect held + machine.ledger.sold + machine.ledger.scrapped == 100 + 6 * workshop.now
    for _, part in machine.parts {
      expect part.links.all((_, target) => target is not :part(name) or machine.parts.has(name))
    }
  }

  expect answer(workshop, :look).lines().size == workshop.machine.parts.size + 2
  for name in workshop.machine.parts.keys() {
    for question in [Question.inspect(name), :sample(name), :chart(name, measure)] {
      expect not answer(workshop, question).is_empty()
    }
  }
}

// Clears the floor, and returns the beads that pour in the next few shakes.
fn next_beads(take workshop: Workshop) -> List<Bead> {
  for name in workshop.machine.parts.keys() {
    if name != "hopper" { _ = act(edit workshop, :remove(name)) }
  }

  _ = act(edit workshop, :connect("hopper", :out, :scrap))
  _ = act(edit workshop, :tip("hopper", :scrap))
  var beads = List<Bead>()
  for _ in 0..3 {
    _ = workshop.tick()
    beads.extend(workshop.machine.parts["hopper"].backlog)
  }

  beads
}

test "whatever players do, a seed pours the same beads" (seed: u64, steps: List<Step>) {
  var idle = Workshop(seed), busy = Workshop(seed)
  for step in opening + steps { take_step(edit busy, step) }

  sell_planted_beads(edit busy)  // Filling an order brings the next one forward.

  for shake_count in [0, 600] {
    for _ in 0..shake_count { _ = busy.tick() }
    while idle.now < busy.now { _ = idle.tick() }
    beads = next_beads(busy)
    expect beads.size == 3 * 6 and beads == next_beads(idle)
  }
}

// Ten shakes before its first delivery ends, its empty hopper leads to the scrap, and gets a motor.
fn workshop_with_hopper_motor(seed: u64) -> Workshop {
  var workshop = Workshop(seed)
  while workshop.now < 590 {
    if workshop.books.till < 500 { sell_planted_beads(edit workshop) }
    _ = workshop.tick()
  }

  _ = act(edit workshop, :tip("hopper", :scrap))
  _ = act(edit workshop, :connect("hopper", :out, :scrap))
  left = workshop.books.till - 500
  expect act(edit workshop, :motor("hopper"))
    == "hired a motor for hopper, for 500 coins. The till has {left}."
  workshop
}

test "a motor can take the till's last coin" {
  var workshop = Workshop(1)
  while workshop.books.till == 0 or workshop.books.till % 100 != 0 {
    sell_planted_beads(edit workshop)
    _ = workshop.tick()
  }

  for _ in 0..workshop.books.till / 100 {
    for action in [Action.build("a", :chute), :motor("a"), :remove("a")] {
      _ = act(edit workshop, action)
    }
  }

  expect workshop.books.till == 0
}

test "a hopper with a motor takes in 12 beads a shake, until the next delivery pours" {
  var workshop = workshop_with_hopper_motor(1)
  expect answer(workshop, :inspect("hopper")).contains("handles 20 a shake")
  dumped = workshop.books.current.dumped
  for bead_count in List.filled(9, 12) + [6] {
    poured = workshop.machine.ledger.poured
    _ = workshop.tick()
    expect workshop.machine.ledger.poured == poured + bead_count
  }

  expect workshop.books.recent[0].dumped == dumped + 108 and workshop.books.current.dumped == 0
}

test "a motor adds to a seed's beads, and changes no delivery" (seed: u64) {
  var busy = workshop_with_hopper_motor(seed), idle = Workshop(seed)
  _ = act(edit idle, :connect("hopper", :out, :scrap))
  while idle.now < busy.now { _ = idle.tick() }
  while busy.now < 1210 {
    _ = idle.tick()
    _ = busy.tick()
    usual = idle.machine.parts["hopper"].backlog
    beads = busy.machine.parts["hopper"].backlog
    expect beads[..6] == usual and beads[6..] != usual
    expect beads.size == if busy.now < 600 { 12 } else { 6 }
  }
}

fn clogged_workshop() -> Workshop {
  var workshop = Workshop(1)
  for step in opening + [:wait(31), :wait(31)] { take_step(edit workshop, step) }
  expect workshop.machine.parts["a"].plugs.size > 1
  workshop
}

test "a knock frees a part's plugs, and so does a new setting" {
  var workshop = clogged_workshop()
  before = copy workshop.machine.parts["a"]
  (action, reply, side) = each(
    (Action.knock("a"), "knocked {before.plugs.size} beads loose from a.", 28),
    (Action.set("a", "4.5"), "set a to sieve 4.5.", 45),
  )
  expect act(edit workshop, action) == reply
  expect workshop.machine.parts["a"]
    == Part { device: :sieve(side), backlog: before.backlog + before.plugs, links: before.links }
}

test "a tip and a removal say how many beads went where" {
  var workshop = Workshop(1)
  _ = act(edit workshop, :build("mesh", :sieve(30)))
  expect act(edit workshop, :tip("hopper", :part("mesh")))
    == "tipped 40 beads from hopper into mesh, and had no room for 60 more."
  for _ in 0..22 { _ = workshop.tick() }  // That leaves room for 8 in the hopper.
  expect act(edit workshop, :remove("mesh"))
    == "removed mesh, sending 8 beads to the hopper and 32 to the scrap."
  expect answer(workshop, :books).ends_with("dumped 32, tips 1, bill 13, profit -13.")
}

test "only knock, set and remove free a part's plugs" {
  var workshop = clogged_workshop()
  plugs = copy workshop.machine.parts["a"].plugs
  action: Action = each(
    :connect("a", :through, :scrap),
    :connect("a", :over, :part("c")),
    :connect("b", :out, :part("a")),
    :build("d", :bin),
    :tip("a", :scrap),
    :tip("hopper", :part("a")),
    :remove("c"),
  )
  _ = act(edit workshop, action)
  expect workshop.machine.parts["a"].plugs == plugs
}

test "a newcomer is warned that an idle hopper holds an earlier delivery" {
  var workshop = Workshop(1)
  (question, shown) = each((Question.chart("hopper", :width), 100), (Question.sample("hopper"), 12))
  for _ in 0..599 { _ = workshop.tick() }
  expect not answer(workshop, question).contains("earlier delivery")
  _ = workshop.tick()
  expect answer(workshop, question).ends_with(
    "earlier delivery: {shown} of {shown}. To clear them out: tip hopper scrap\n"
      + "That dumps any fresh ones too, and adds to the bill."
  )
  for _ in 0..50 { _ = workshop.tick() }  // Fresh beads spill, so the old ones are still there.
  expect answer(workshop, question).contains("earlier delivery")
  _ = act(edit workshop, :tip("hopper", :scrap))
  for _ in 0..50 { _ = workshop.tick() }
  expect not answer(workshop, question).contains("earlier delivery")
}

// Returns the commands that a reply spells out at the end of a line, ready to be typed.
fn advised_actions(reply: Str) -> List<Action> {
  var actions = List<Action>()
  for line in reply.lines() {
    words = line.words().list()
    for start in 0..words.size {
      typed = command.parse(words[start..].join(" ")) catch _ { continue }
      if typed is :act(action) { actions.push(action) }
    }
  }

  actions
}

expect advised_actions("Too full.\nTry this: tip a scrap") == [Action.tip("a", :scrap)]

test "whatever players do, an answer mentions the bill exactly when its advice would add to it" (
  steps: List<Step>,
  measure: Measure,
) {
  var workshop = Workshop(1)
  while workshop.now < 590 { _ = workshop.tick() }  // So that play runs into the next delivery.
  for step in opening + [:wait(5)] + steps { take_step(edit workshop, step) }

  var questions: List<Question> = [:look, :orders]
  for name in workshop.machine.parts.keys() {
    questions.append([:inspect(name), :sample(name), :chart(name, measure)])
  }

  for question in questions {
    reply = answer(workshop, question)
    var obeyed = copy workshop
    for action in advised_actions(reply) { _ = act(edit obeyed, action) }
    has_cost = obeyed.books.current.bill() > workshop.books.current.bill()
    expect (reply, reply.contains("adds to the bill")) == (reply, has_cost)
  }
}

test "beads of the first delivery fill an order in the second, for the usual pay" {
  var workshop = Workshop(1)  // Its first delivery's reds are the thickest.
  for action in [
    Action.build("thin", :slot(30)),
    :build("reds", :bin),
    :connect("thin", :through, :scrap),
    :connect("thin", :over, :part("reds")),
    :connect("hopper", :out, :part("thin")),
  ] {
    _ = act(edit workshop, action)
  }

  for _ in 0..100 { _ = workshop.tick() }
  _ = act(edit workshop, :connect("hopper", :out, :scrap))
  while workshop.now < 600 or not workshop.board.orders.any((_, order) => order.color is :red) {
    _ = workshop.tick()
  }

  expect workshop.delivery_number() == 2
  expect answer(workshop, :chart("reds", :width)).contains("earlier delivery: 100 of 100.")
  red = workshop.board.orders.entry_list().filter(entry => entry.value.color is :red)[0]
  _ = act(edit workshop, :fill(red.key, Set.of(["reds"])))
  expect workshop.books.till == red.value.count * (red.value.purity - 40) / 10
}

// Each bin holds that many red beads and that many blue. Order 1 is for 50 red at 85%.
fn workshop_with_bins(bins: [(Str, Int, Int)]) -> Workshop {
  var workshop = Workshop(1)
  _ = workshop.machine.tip("hopper", :scrap)
  for (name, red_count, blue_count) in bins {
    colors = List.filled(red_count, Color.red) + List.filled(blue_count, Color.blue)
    plant_beads(edit workshop.machine, colors)
    workshop.machine.build(Name(name), :bin)
    _ = workshop.machine.tip("hopper", :part(name))
  }

  workshop
}

test "bins meet an order together, though none does alone" {
  var workshop = workshop_with_bins([("few", 10, 0), ("mixed", 41, 9), ("spare", 0, 1)])
  expect act(edit workshop, :fill(1, Set.of(["few", "mixed", "spare"]))) fails Refusal.unmet_order(
    :impure(:red, 83, 85),
    3,
  )

  expect act(edit workshop, :fill(1, Set.of(["mixed", "few"])))  // That's exactly 85%.
    == "filled order 1 from mixed and few. Bozena paid 225 coins, and the till has 225."
  expect workshop.machine.parts.map((_, part) => part.load()) == [0, 0, 0, 1]
}

test "the maker takes more than one bin could hold, for the usual pay and no bill" {
  var workshop = workshop_with_bins([("a", 200, 0), ("b", 200, 0), ("c", 0, 0), ("d", 150, 50)])
  expect act(edit workshop, :fill(1, Set.of(["d", "c", "a", "b"])))
    == "filled order 1 from d, c, a and b. Bozena paid 225 coins, and the till has 225."
  expect workshop.machine.ledger.sold == 600
  expect answer(workshop, :books).ends_with("dumped 0, tips 0, bill 0, profit 225.")
}

// Says what a fill of order 1 gets, from README.md and NOTES.md, by adding up the numbers that the
// bins were given. It's none if the order is met.
fn plain_refusal(bins: [(Str, Int, Int)], typed: [Str]) -> Text? {
  for name in typed {
    if name == "hopper" { return "Orders are filled from bins, and hopper isn't one." }
    if not bins.any(bin => bin.0 == name) { return "There's no part named {name}." }
  }

  named = bins.filter(bin => typed.has(bin.0))
  red = named.sum(bin => bin.1)
  total = named.sum(bin => bin.1 + bin.2)
  if red < 50 {
    "{if named.size == 1 { "That bin has" } else { "Those bins have" }} {red} red, and the order needs 50."
  } else if red * 100 < total * 85 {
    "{if named.size == 1 { "That bin is" } else { "Those bins are" }} {red * 100 / total}% red, and the order needs 85%."
  } else {
    none
  }
}

test "whichever bins are named, a fill agrees with plain sums and touches no other" (seed: u64) {
  var rng = random.new(seed)
  names: List<Str> = ["a", "b", "c", "d"]
  bins = names.map(name => (name, rng.below(60), rng.below(12)))
  words = names.repeat(5) + ["hopper", "x"]
  typed = List.filled_by(1 + rng.below(5), _ => words[rng.below(words.size)])
  :act(action) = command.parse("fill 1 {typed.join(" ")}") else panic("it isn't an action")

  var workshop = workshop_with_bins(bins)
  before = copy workshop.machine.parts
  var refusal: Text? = none
  _ = act(edit workshop, action) catch Refusal(why) { refusal = why.text() }

  expect refusal == plain_refusal(bins, typed)
  taken = bins.filter(bin => refusal is none and typed.has(bin.0))
  expect workshop.machine.ledger.sold == taken.sum(bin => bin.1 + bin.2)
  expect workshop.books.till == if refusal is none { 225 } else { 0 }
  for name, part in before {
    is_taken = taken.any(bin => bin.0 == name)
    expect workshop.machine.parts[name] == if is_taken { Part { device: :bin } } else { part }
  }
}
