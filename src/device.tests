const ball = Bead { length: 60, width: 60, thickness: 57, color: :red, delivery: 1 }
const rod = Bead { length: 90, width: 25, thickness: 24, color: :red, delivery: 1 }
const disc = Bead { length: 60, width: 60, thickness: 20, color: :red, delivery: 1 }
const sticky = Luck { hole: 5, sticks: true }

test "a sieve passes a long bead on end, but not a wide one" {
  expect Device.sieve(25).fate(rod, 0, sticky) == :leaves(:through)
  expect Device.sieve(25).fate(disc, 0, sticky) == :leaves(:over)
}

test "a slot passes a wide bead on edge, but not a thick one" {
  expect Device.slot(20).fate(disc, 0, sticky) == :leaves(:through)
  expect Device.slot(20).fate(rod, 0, sticky) == :leaves(:over)
}

test "a ramp rolls the beads that are round enough" {
  expect Device.ramp(95).fate(ball, 0, sticky) == :leaves(:roll)
  expect Device.ramp(96).fate(ball, 0, sticky) == :leaves(:slide)
  expect Device.ramp(50).fate(each(rod, disc), 0, sticky) == :leaves(:slide)
}

test "a bead that's up to 0.2 mm too big may plug a hole" {
  expect Device.sieve(each(58, 59)).fate(ball, 0, sticky) == :plugs
  expect Device.sieve(57).fate(ball, 0, sticky) == :leaves(:over)
  expect Device.sieve(59).fate(ball, 0, Luck { hole: 5, sticks: false }) == :leaves(:over)
}

test "a bead that fits rides over a plugged hole" {
  expect Device.sieve(70).fate(ball, 5, sticky) == :leaves(:through)
  expect Device.sieve(70).fate(ball, 6, sticky) == :leaves(:over)
}

test "a bead only leaves by an outlet that the part has" (
  device: Device,
  bead: Bead,
  plug_count: u8,
  luck: Luck,
) {
  if device.fate(bead, plug_count, luck) is :leaves(outlet) { expect device.outlets().has(outlet) }
}
