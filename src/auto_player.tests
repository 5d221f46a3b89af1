// An automatic player, who shows that the orders ask for what a simple line can deliver.
import ./bead { Bead, Color }
import ./device { Device, Luck, Outlet }
import ./name { Name }
import ./play { act }
import ./workshop { Workshop }

// One stage of a line: its device, and the outlet that the wanted beads take.
data Cut { device: Device, keep: Outlet }

fn Cut.keeps(self, one: Bead) -> Bool {
  @device.fate(one, 0, Luck { hole: 0, sticks: false }) == :leaves(@keep)
}

fn best_cut(beads: [Bead], color: Color) -> Cut {
  var cuts = List<Cut>()
  for n in 10..=100 {
    for device in [Device.sieve(n), :slot(n), :ramp(n)] {
      for keep in device.outlets() { cuts.push(Cut { device, keep }) }
    }
  }

  cuts.max_by(cut => beads.sum(one => if not cut.keeps(one) {
    0
  } else if one.color == color {
    3
  } else {
    -1
  })) else panic("there are cuts")
}

// Plays as a person would: it studies the hopper, builds a line of three stages and keeps it clear.
fn fills_in_time(edit workshop: Workshop, number: Int) -> Bool {
  color = workshop.board.orders[number].color
  var beads = copy workshop.machine.parts["hopper"].backlog
  var source: Text = "hopper", outlet = Outlet.out
  stages: List<Name> = ["first", "second", "third"]
  for stage in stages {
    cut = best_cut(beads, color)
    beads.retain(one => cut.keeps(one))
    _ = act(edit workshop, :build(stage, cut.device))
    for each_outlet in cut.device.outlets() {
      _ = act(edit workshop, :connect(stage, each_outlet, :scrap))
    }

    _ = act(edit workshop, :connect(source, outlet, :part(stage)))
    source = stage
    outlet = cut.keep
  }

  _ = act(edit workshop, :build("jar", :bin))
  _ = act(edit workshop, :connect(source, outlet, :part("jar")))
  while workshop.board.orders.has(number) {
    for _ in 0..15 { _ = workshop.tick() }
    for stage in stages {
      if workshop.machine.parts[stage].device.has_holes() { _ = act(edit workshop, :knock(stage)) }
    }

    _ = act(edit workshop, :fill(number, Set.of(["jar"]))) catch _ { continue }
    return true
  }

  false
}

test "a simple line fills most orders in time" {
  var filled = 0
  for seed in 0..50 {
    var workshop = Workshop(u64(seed))
    if fills_in_time(edit workshop, 1) { filled += 1 }
  }

  expect filled >= 45
}
