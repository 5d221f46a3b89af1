// The kinds of part, and what each does with one bead.
must only panic explicitly

import ./bead { Bead, Tenths, max_tenths }

pub const hole_count = 12
pub const hopper_motor_price = 500
pub const other_motor_price = 100

// A bead that's too big for a hole by no more than this may plug it.
const near_fit_tenths = 2

pub type Percent = Int where 1 <= it <= 100

pub type Device =
  | hopper
  | sieve(side: Tenths)       // square holes
  | slot(gap: Tenths)         // gaps that are as long as any bead
  | ramp(roundness: Percent)  // no opening: round beads roll, and the others slide
  | chute                     // the only way back uphill
  | bin

pub type Outlet = out | through | over | roll | slide

pub table kind_name(device: Device) -> Str {
  :hopper   => "hopper"
  :sieve(_) => "sieve"
  :slot(_)  => "slot"
  :ramp(_)  => "ramp"
  :chute    => "chute"
  :bin      => "bin"
}

pub fn Device.outlets(self) -> List<Outlet> {
  match self {
    :hopper | :chute => [:out]
    :sieve(_) | :slot(_) => [:through, :over]
    :ramp(_) => [:roll, :slide]
    :bin => []
  }
}

pub fn Device.has_holes(self) -> Bool { self is :sieve(_) | :slot(_) }

// Returns how many beads the part can hold, including those that plug its holes.
pub fn Device.capacity(self) -> Int {
  // These are the numbers in README.md's table.
  claim if self is :hopper | :bin { result == 200 }
  claim if self is :sieve(_) | :slot(_) | :ramp(_) { result == 40 }
  claim if self is :chute { result == 100 }

  match self {
    :hopper | :bin => 200
    :chute => 100
    :sieve(_) | :slot(_) | :ramp(_) => 40
  }
}

// Returns how many beads the part can handle in one shake, without a motor.
pub fn Device.pace(self, plug_count: Int) -> Int {
  // These are the numbers in README.md's table.
  claim if self is :hopper { result == 10 }
  claim if self is :sieve(_) | :slot(_) { result == 10 - plug_count / 2 }
  claim if self is :ramp(_) | :chute { result == 4 }
  claim if self is :bin { result == 0 }

  // However badly a part is clogged, it keeps going, and it's never faster than the hopper.
  claim if self is not :bin and 0 <= plug_count <= hole_count { 4 <= result <= 10 }

  match self {
    :hopper => 10
    :sieve(_) | :slot(_) => 10 - plug_count / 2
    :ramp(_) | :chute => 4
    :bin => 0
  }
}

// It's none for a part that can't take a motor.
pub fn Device.motor_price(self) -> Size? {
  match self {
    :hopper => hopper_motor_price
    :sieve(_) | :slot(_) | :ramp(_) | :chute => other_motor_price
    :bin => none
  }
}

// What chance decides for one bead: the hole that it lands on, and whether a near fit would stick.
pub data Luck { hole: Int, sticks: Bool } where 0 <= hole < hole_count

pub type Fate = leaves(Outlet) | plugs | stays

// Whether the bead goes through a rectangular opening, with any of its faces forward.
pub spec fn fits_somehow(bead: Bead, across: Int, along: Int) -> Bool {
  face_fits(bead.length, bead.width, across, along)
    or face_fits(bead.length, bead.thickness, across, along)
    or face_fits(bead.width, bead.thickness, across, along)
}

pub spec fn face_fits(a: Int, b: Int, across: Int, along: Int) -> Bool {
  (a <= across and b <= along) or (b <= across and a <= along)
}

// Whether the device has an opening that the bead fits.
pub spec fn admits(device: Device, bead: Bead) -> Bool {
  match device {
    :sieve(side) => fits_somehow(bead, side, side)
    :slot(gap) => fits_somehow(bead, gap, max_tenths)
    :hopper | :ramp(_) | :chute | :bin => false
  }
}

// Whether the device has this outlet, and the bead has the shape for it.
pub spec fn may_leave_by(device: Device, bead: Bead, outlet: Outlet) -> Bool {
  match outlet {
    :out => device is :hopper | :chute
    :through => admits(device, bead)
    :over => device is :sieve(_) | :slot(_)
    :roll => device is :ramp(percent) and bead.thickness * 100 >= percent * bead.length
    :slide => device is :ramp(percent) and bead.thickness * 100 < percent * bead.length
  }
}

// Whether the bead is too big for the device's holes, by 0.2 mm at most.
pub spec fn nearly_fits(device: Device, bead: Bead) -> Bool {
  not admits(device, bead) and match device {
    :sieve(side) => fits_somehow(bead, side + 2, side + 2)
    :slot(gap) => fits_somehow(bead, gap + 2, max_tenths)
    :hopper | :ramp(_) | :chute | :bin => false
  }
}

// Decides what becomes of a bead. Holes are alike, so the plugged ones are counted as the first.
pub fn Device.fate(self, bead: Bead, plug_count: Int, luck: Luck) -> Fate {
  // A bead goes through exactly when it fits, and lands on an open hole.
  claim (result == :leaves(:through)) == (admits(self, bead) and luck.hole >= plug_count)

  // A bead that fits never plugs a hole, and no hole is plugged twice.
  claim if result is :plugs { not admits(self, bead) and plug_count < hole_count }

  // A bead plugs a hole exactly when it nearly fits, lands on an open one and sticks.
  claim (result is :plugs) == (nearly_fits(self, bead) and luck.hole >= plug_count and luck.sticks)

  // Only a bin keeps any other bead. The rest leave by an outlet that suits their shape.
  claim (result is :stays) == (self is :bin)
  claim if result is :leaves(outlet) { may_leave_by(self, bead, outlet) }

  match self {
    :hopper | :chute => :leaves(:out)
    :sieve(side) => fate_at_hole(bead.width - side, plug_count, luck)  // It's shaken on end.
    :slot(gap) => fate_at_hole(bead.thickness - gap, plug_count, luck)
    :ramp(roundness) => :leaves(if bead.roundness() >= roundness { :roll } else { :slide })
    :bin => :stays
  }
}

// `excess` is how much too big the bead is, when it's turned the best way.
fn fate_at_hole(excess: Int, plug_count: Int, luck: Luck) -> Fate {
  if luck.hole < plug_count { return :leaves(:over) }
  if excess <= 0 { return :leaves(:through) }
  if excess <= near_fit_tenths and luck.sticks { :plugs } else { :leaves(:over) }
}
