test "the overview shows each part's load, where it leads, and what's in the way" {
  var workshop = Workshop(1)
  workshop.machine.build("mesh", :sieve(35))
  workshop.machine.build("jar", :bin)
  workshop.machine.connect("hopper", :out, :part("mesh"))
  workshop.machine.connect("mesh", :over, :scrap)
  expect workshop.machine.tip("hopper", :part("mesh")) == 40
  expect overview(workshop) == """
    Delivery 1 pours for 600 shakes more. The till has 0 coins.
      hopper hopper     [###.......]  60/200  out > mesh (FULL)
      mesh   sieve 3.5  [##########]   40/40  through > NOWHERE, over > scrap
      jar    bin        [..........]   0/200  empty
    100 poured = 100 in the works + 0 sold + 0 scrapped
    """
}

test "an inspection shows a chute's backlog and a bin's purity" {
  var machine = Machine()
  machine.build("back", :chute)
  machine.build("jar", :bin)
  for color in [Color.red, :blue, :red, :red] {
    machine.pour(Bead { length: 30, width: 30, thickness: 30, color })
  }

  _ = machine.tip("hopper", :part("back"))
  expect inspection(machine, "back").lines() == [
    "back (chute) has a backlog of 4 beads, and handles 4 a shake.",
    "    3 red    75%",
    "    1 blue   25%",
    "  out > NOWHERE",
  ]

  _ = machine.tip("back", :part("jar"))
  expect inspection(machine, "jar")
    == "jar (bin) holds 4 beads.\n    3 red    75%\n    1 blue   25%"
}
