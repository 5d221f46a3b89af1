test "the overview shows each part's load, where it leads, and what's in the way" {
  var workshop = Workshop(1)
  workshop.machine.build("mesh", :sieve(35))
  workshop.machine.build("jar", :bin)
  workshop.machine.connect("hopper", :out, :part("mesh"))
  workshop.machine.connect("mesh", :over, :scrap)
  expect workshop.machine.tip("hopper", :part("mesh")) == 40
  expect overview(workshop) == """
    Delivery 1 pours for 600 shakes more.
      hopper hopper     [###.......]  60/200  out > mesh (FULL)
      mesh   sieve 3.5  [##########]   40/40  through > NOWHERE, over > scrap
      jar    bin        [..........]   0/200  empty
    100 poured = 100 in the works + 0 scrapped
    """
}
