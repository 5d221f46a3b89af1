fn machine_with(parts: [(Str, Device)]) -> Machine {
  var machine = Machine()
  for (name, device) in parts { machine.build(Name(name), device) }
  machine
}

test "a part needs a free name and room on the floor" {
  var machine = Machine()
  expect machine.build("hopper", :bin) fails :name_taken("hopper")
  for n in 1..max_parts { machine.build(Name("bin{n}"), :bin) }
  expect machine.build("last", :bin) fails :too_many_parts
}

test "a connection needs both parts, and an outlet of the right kind" {
  var machine = machine_with([("fine", :sieve(30)), ("jar", :bin)])
  expect machine.connect("nope", :out, :scrap) fails :no_such_part("nope")
  expect machine.connect("fine", :over, :part("nope")) fails :no_such_part("nope")
  expect machine.connect("fine", :roll, :scrap) fails :no_such_outlet("fine", [:through, :over])
  expect machine.connect("jar", :out, :scrap) fails :no_such_outlet("jar", [])
  machine.connect("fine", :over, :scrap)
  machine.connect("fine", :over, :part("jar"))
  expect machine.parts["fine"].links[:over] == :part("jar")
}

test "only a chute leads to the hopper, and every loop has a chute" {
  var machine =
    machine_with([("a", :sieve(30)), ("b", :slot(20)), ("c", :ramp(50)), ("up", :chute)])
  machine.connect("a", :over, :part("b"))
  machine.connect("b", :over, :part("c"))
  expect machine.connect("c", :roll, :part(each("hopper", "a", "b", "c"))) fails :uphill
  machine.connect("a", :through, :part("c"))
  machine.connect("up", :out, :part(each("hopper", "a", "up")))
  machine.connect("c", :roll, :part("up"))
}
