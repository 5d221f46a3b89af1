import random
import ./planting { plant_beads }

test "the overview shows each part's load, where it leads, and what's in the way" {
  var workshop = Workshop(1)
  workshop.machine.build("mesh", :sieve(35))
  workshop.machine.build("jar", :bin)
  workshop.machine.connect("hopper", :out, :part("mesh"))
  workshop.machine.connect("mesh", :over, :scrap)
  expect workshop.machine.tip("hopper", :part("mesh")) == 40
  expect overview(workshop) == """
    Delivery 1 pours for 600 shakes more. The till has 0 coins.
      hopper hopper     [###.......]  60/200  out > mesh (FULL)
      mesh   sieve 3.5  [##########]   40/40  through > NOWHERE, over > scrap
      jar    bin        [..........]   0/200  empty
    100 poured = 100 in the works + 0 sold + 0 scrapped
    """
}

test "an inspection shows a chute's backlog and a bin's purity" {
  var machine = Machine()
  machine.build("back", :chute)
  machine.build("jar", :bin)
  plant_beads(edit machine, [:red, :blue, :red, :red])
  _ = machine.tip("hopper", :part("back"))
  expect inspection(machine, "back").lines() == [
    "back (chute) has a backlog of 4 beads, and handles 4 a shake.",
    "    3 red    75%",
    "    1 blue   25%",
    "  out > NOWHERE",
  ]

  _ = machine.tip("back", :part("jar"))
  expect inspection(machine, "jar")
    == "jar (bin) holds 4 beads.\n    3 red    75%\n    1 blue   25%"
}

test "plugs are counted and shown apart from the backlog, and slow the part down" {
  var workshop = Workshop(1), rng = random.new(1)
  edit works = workshop.machine
  _ = works.tip("hopper", :scrap)
  works.build("mesh", :sieve(30))
  works.connect("mesh", :over, :scrap)
  while works.parts["mesh"].plugs.size < 2 {
    works.pour(Bead { length: 62, width: 31, thickness: 31, color: :green, delivery: 1 })
    _ = works.tip("hopper", :part("mesh"))
    works.shake(edit rng)
  }

  works.pour(Bead { length: 20, width: 20, thickness: 20, color: :red, delivery: 1 })
  _ = works.tip("hopper", :part("mesh"))
  expect inspection(works, "mesh") == """
    mesh (sieve 3.0) has a backlog of 1 bead, and handles 9 a shake.
        1 red   100%
      through > NOWHERE
      over > scrap
    2 of its 12 holes are plugged, by:
      color     length     width thickness roundness
      green        6.2       3.1       3.1        50
      green        6.2       3.1       3.1        50
    """
  expect overview(workshop).contains("3/40  through > NOWHERE, over > scrap, 2/12 plugged\n")
  expect overview(workshop).contains(" poured = 3 in the works + ")

  workshop.machine.start_motor("mesh")
  expect inspection(workshop.machine, "mesh").contains(", and handles 18 a shake.\n")
  expect overview(workshop).contains("over > scrap, 2/12 plugged, motor\n")
}

test "the overview shows a bin's purity, and accounts for its beads once they're sold" {
  var workshop = Workshop(1)  // Order 1 is for 50 red at 85%.
  _ = workshop.machine.tip("hopper", :scrap)
  plant_beads(edit workshop.machine, List.filled(5, Color.blue) + List.filled(55, Color.red))
  workshop.machine.build("jar", :bin)
  _ = workshop.machine.tip("hopper", :part("jar"))
  expect overview(workshop).contains("60/200  91% red\n")
  _ = workshop.fill(1, Set.of(["jar"]))
  expect overview(workshop).ends_with("160 poured = 0 in the works + 60 sold + 100 scrapped")
}

test "an order shows the time that's left" {
  var workshop = Workshop(1)
  due = workshop.board.orders[1].due
  for _ in 0..100 { _ = workshop.tick() }
  expect orders(workshop).lines()[1]
    == "  1: Bozena wants 50 red at 85% purity, for 225 coins, within {due - 100} shakes"
}

test event_text {
  :new_delivery(2)  => "Delivery 2 starts to pour, with new shapes for every color."
  :clogging("mesh") => "Half of the holes in mesh are plugged. Someone should knock it."
  :bin_full("jar")  => "The bin jar is full."
  :order_expired(3) => "Order 3 ran out of time."
}
