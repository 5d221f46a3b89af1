const small = Bead { length: 20, width: 20, thickness: 20, color: :red, delivery: 1 }
const near_fit = Bead { length: 31, width: 31, thickness: 31, color: :green, delivery: 1 }
const large = Bead { length: 60, width: 60, thickness: 60, color: :blue, delivery: 1 }

fn machine_with(parts: [(Str, Device)]) -> Machine {
  var machine = Machine()
  for (name, device) in parts { machine.build(Name(name), device) }
  machine
}

// The hopper feeds a 3 mm sieve, which fills the bins "fines" and "rest".
fn sieve_line() -> Machine {
  var machine = machine_with([("mesh", :sieve(30)), ("fines", :bin), ("rest", :bin)])
  machine.connect(hopper, :out, :part("mesh"))
  machine.connect("mesh", :through, :part("fines"))
  machine.connect("mesh", :over, :part("rest"))
  machine
}

// Pours the beads before each of the shakes.
fn Machine.pour_and_shake(edit self, shake_count: Int, beads: [Bead] = []) {
  var rng = random.new(1)
  for _ in 0..shake_count {
    for bead in beads { @pour(bead) }
    @shake(edit rng)
  }
}

test "a part needs a free name and room on the floor" {
  var machine = Machine()
  expect machine.build("hopper", :bin) fails :name_taken("hopper")
  for n in 1..max_parts { machine.build(Name("bin{n}"), :bin) }
  expect machine.build("last", :bin) fails :too_many_parts(32)
}

test "a connection needs both parts, and an outlet of the right kind" {
  var machine = machine_with([("fine", :sieve(30)), ("jar", :bin)])
  expect machine.connect("nope", :out, :scrap) fails :no_such_part("nope")
  expect machine.connect("fine", :over, :part("nope")) fails :no_such_part("nope")
  expect machine.connect("fine", :roll, :scrap) fails :no_such_outlet("fine", [:through, :over])
  expect machine.connect("jar", :out, :scrap) fails :no_such_outlet("jar", [])
  machine.connect("fine", :over, :scrap)
  machine.connect("fine", :over, :part("jar"))
  expect machine.parts["fine"].links[:over] == :part("jar")
}

test "only a chute leads to the hopper, and every loop has a chute" {
  var machine =
    machine_with([("a", :sieve(30)), ("b", :slot(20)), ("c", :ramp(50)), ("up", :chute)])
  machine.connect("a", :over, :part("b"))
  machine.connect("b", :over, :part("c"))
  expect machine.connect("c", :roll, :part(each("hopper", "a", "b", "c"))) fails :uphill
  machine.connect("a", :through, :part("c"))
  machine.connect("up", :out, :part(each("hopper", "a", "up")))
  machine.connect("c", :roll, :part("up"))
}

test "the longest possible loop needs a chute too, in whatever order it's connected" (seed: u64) {
  var machine = Machine(), rng = random.new(seed)
  names = List.filled_by(max_parts - 1, n => "r{n}")
  for name in names { machine.build(Name(name), :ramp(50)) }
  var order = List.filled_by(names.size, n => n)
  rng.shuffle(edit order)
  next = order.map(n => Target.part(names[(n + 1) % names.size]))
  for at in 1..order.size { machine.connect(names[order[at]], :roll, next[at]) }
  expect machine.connect(names[order[0]], :slide, next[0]) fails :uphill
}

test "beads are sorted, one step for each shake" {
  var machine = sieve_line()
  machine.pour_and_shake(1, [small, large, small])
  expect machine.parts["mesh"].backlog == [small, large, small]
  machine.pour_and_shake(1)
  expect machine.parts["fines"].backlog == [small, small]
  expect machine.parts["rest"].backlog == [large]
}

test "each kind of part holds and handles as many beads as README.md says" {
  (device, capacity, pace) = each(
    (Device.sieve(30), 40, 10),
    (Device.slot(30), 40, 10),
    (Device.ramp(50), 40, 4),
    (Device.chute, 100, 4),
    (Device.bin, 200, 0),
  )
  var machine = machine_with([("it", device)])
  for outlet in device.outlets() { machine.connect("it", outlet, :scrap) }
  speed = each(1, 2)
  if speed == 2 { machine.start_motor("it") }
  bead = each(small, large)
  for _ in 0..2 {
    for _ in 0..150 { machine.pour(bead) }
    _ = machine.tip(hopper, :part("it"))
    _ = machine.tip(hopper, :scrap)
  }

  expect machine.parts["it"].load() == capacity
  machine.pour_and_shake(1)
  expect machine.parts["it"].load() == capacity - pace * speed
}

test "the hopper holds 200 beads, and handles 10 a shake" {
  var machine = Machine()
  machine.connect(hopper, :out, :scrap)
  for _ in 0..201 { machine.pour(small) }
  expect machine.parts[hopper].load() == 200
  machine.pour_and_shake(1)
  expect machine.parts[hopper].load() == 190
}

test "a sieve or a slot handles one bead fewer for every two plugs" {
  var machine = machine_with([("mesh", each(Device.sieve(30), Device.slot(30)))])
  var rng = random.new(1)
  machine.connect("mesh", :over, :scrap)
  speed = each(1, 2)
  if speed == 2 { machine.start_motor("mesh") }
  for plug_count, pace in [10, 10, 9, 9, 8, 8, 7, 7, 6, 6, 5, 5, 4] {
    while machine.parts["mesh"].plugs.size < plug_count {
      machine.pour(near_fit)
      _ = machine.tip(hopper, :part("mesh"))
      machine.shake(edit rng)
    }

    for _ in 0..20 { machine.pour(large) }
    _ = machine.tip(hopper, :part("mesh"))
    machine.shake(edit rng)
    expect machine.tip("mesh", :scrap) == 20 - pace * speed
  }
}

test "a bead waits at an outlet that leads nowhere, and holds up the others" {
  var machine = machine_with([("mesh", :sieve(30))])
  machine.connect(hopper, :out, :part("mesh"))
  machine.connect("mesh", :through, :scrap)
  machine.pour_and_shake(1, [small, large, small])
  machine.pour_and_shake(5)
  expect machine.parts["mesh"].backlog == [large, small] and machine.ledger.scrapped == 1
}

test "a bead that waits lands on a hole afresh at each shake" {
  var machine = clogged_line()
  for _ in 0..200 { machine.pour(small) }
  expect machine.tip(hopper, :part("fines")) == 200
  machine.pour(small)
  machine.pour_and_shake(200)
  expect machine.parts["rest"].backlog.last() == small
}

test "a full bin backs the line up, until the hopper spills" {
  var machine = sieve_line()
  machine.pour_and_shake(450, [large])
  expect machine.parts.map((_, part) => part.load()) == [200, 40, 0, 200]
  expect machine.ledger.poured == 450 and machine.ledger.scrapped == 10
}

test "near fits plug every hole in time, and then even small beads ride over" {
  var machine = sieve_line()
  machine.connect("mesh", :over, :scrap)
  machine.pour_and_shake(400, [near_fit])  // The last hole takes 36 beads on average.
  machine.connect("mesh", :over, :part("rest"))
  expect machine.parts["mesh"].plugs == List.filled(hole_count, near_fit)
  machine.pour_and_shake(20, [small])
  expect machine.parts["fines"].backlog.is_empty() and machine.parts["rest"].backlog.has(small)
}

test "returned leftovers swamp a loop, and every one is still there" {
  var machine = sieve_line()
  machine.build("back", :chute)
  machine.connect("mesh", :over, :part("back"))
  machine.connect("back", :out, :part(hopper))
  mix = [large, large, large, small]
  machine.pour_and_shake(100, mix)
  expect machine.ledger.scrapped == 0
  expect machine.parts.values().sum(part => part.backlog.count(bead => bead == large)) == 300

  // Once the loop is full of leftovers, every fresh bead spills.
  machine.pour_and_shake(200, mix)
  before = machine
  machine.pour_and_shake(100, mix)
  expect machine.ledger.scrapped == before.ledger.scrapped + 400
  expect machine.parts["fines"].load() == before.parts["fines"].load() < 150
}

fn clogged_line() -> Machine {
  var machine = sieve_line()
  machine.pour_and_shake(30, [near_fit])
  machine.pour_and_shake(2)
  expect machine.parts["mesh"].plugs.size > 0 and machine.parts["mesh"].backlog.is_empty()
  machine
}

test "a knock frees the plugs, which wait their turn again" {
  var machine = clogged_line()
  plugs = machine.parts["mesh"].plugs
  expect machine.knock("mesh") == plugs.size
  expect machine.parts["mesh"].plugs.is_empty() and machine.parts["mesh"].backlog == plugs
  expect machine.knock("rest") fails :no_holes("rest")
}

test "a wider mesh lets the old plugs through" {
  var machine = clogged_line()
  plugs = machine.parts["mesh"].plugs
  expect machine.adjust("mesh", :slot(31)) fails :not_adjustable("mesh")
  machine.adjust("mesh", :sieve(31))
  machine.pour_and_shake(2)
  expect machine.parts["fines"].backlog == plugs
}

test "a tip moves what fits, and leaves the rest" {
  var machine = sieve_line()
  for _ in 0..50 { machine.pour(large) }
  expect machine.tip(hopper, :part(hopper)) fails :same_part
  expect machine.tip("rest", :part("nope")) fails :no_such_part("nope")
  expect machine.tip(hopper, :part("mesh")) == 40
  expect machine.tip(hopper, :scrap) == 10 and machine.ledger.scrapped == 10
}

test "a part that's removed gives up its beads, its plugs and its connections" {
  var machine = clogged_line()
  plug_count = machine.parts["mesh"].plugs.size
  for _ in 0..199 { machine.pour(large) }
  expect machine.remove(hopper) fails :hopper_is_fixed
  expect machine.remove("mesh") == Salvage { returned: 1, scrapped: plug_count - 1 }
  expect machine.parts.keys() == [hopper, "fines", "rest"]
  expect machine.parts[hopper].links.is_empty() and machine.parts[hopper].backlog.last() == near_fit
}
