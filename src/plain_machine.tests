// A slow, plain machine, written from README.md and NOTES.md, which the real one has to agree with.
// It calls none of the real one's rules, so that one slip can't change both.
import random { Rng }
import ./bead { Bead, Color }
import ./device { Device, Outlet }
import ./machine { Machine, Part, Target }
import ./name { Name }

type Plain { parts: Map<Text, Part>, scrapped: Int = 0 }

data Refused {}

// Returns a part's capacity, its pace and its outlets.
fn row_of(part: Part) -> (Int, Int, List<Outlet>) {
  match part.device {
    :hopper => (200, 10, [:out])
    :sieve(_) | :slot(_) => (40, 10 - part.plugs.size / 2, [:through, :over])
    :ramp(_) => (40, 4, [:roll, :slide])
    :chute => (100, 4, [:out])
    :bin => (200, 0, [])
  }
}

// Tries the bead in all six ways that it can meet an opening.
fn fits(one: Bead, across: Int, along: Int) -> Bool {
  sides = [one.length, one.width, one.thickness]
  [(0, 1), (0, 2), (1, 0), (1, 2), (2, 0), (2, 1)].any(
    ((a, b)) => sides[a] <= across and sides[b] <= along
  )
}

// Returns the outlet that a part's first bead takes, or none if it plugs a hole.
fn outlet_of(part: Part, hole: Int, sticks: Bool) -> Outlet? {
  one = part.backlog[0]
  (across, along) = match part.device {
    :sieve(side) => (Int(side), Int(side))
    :slot(gap) => (Int(gap), 1000)
    :ramp(percent) => return if one.thickness * 100 >= percent * one.length {
      :roll
    } else {
      :slide
    }
    else => return :out
  }

  if hole < part.plugs.size { return :over }
  if fits(one, across, along) { return :through }
  if sticks and fits(one, across + 2, along + 2) { none } else { :over }
}

// Returns false if there's no room.
fn Plain.put(edit self, one: Bead, target: Target) -> Bool {
  :part(name) = target else {
    @scrapped += 1
    return true
  }

  edit part = @parts[name]
  if part.backlog.size + part.plugs.size == row_of(part).0 { return false }
  part.backlog.push(one)
  true
}

fn Plain.shake(edit self, edit rng: Rng) {
  before = copy @parts
  for name, part in before {
    pace = row_of(part).1
    for one in part.backlog.first_items(if part.has_motor { pace + pace } else { pace }) {
      hole = rng.below(12)
      if outlet_of(@parts[name], hole, rng.below(3) == 0) is some(outlet) {
        if part.links.get(outlet) is not some(target) or not @put(one, target) { break }
      } else {
        @parts[name].plugs.push(one)
      }

      _ = @parts[name].backlog.remove(0)
    }
  }
}

// Whether a bead can take this many steps from the part, and leave no chute on the way.
fn Plain.can_fall(self, name: Str, step_count: Int) -> Bool {
  if step_count == 0 { return true }
  @parts[name].device is not :chute
    and @parts[name].links.any((_, to) => to is :part(next) and @can_fall(next, step_count - 1))
}

fn Plain.need(self, target: Target) {
  if target is :part(name) and not @parts.has(name) { fail Refused {} }
}

fn Plain.connect(edit self, name: Str, outlet: Outlet, target: Target) {
  @need(:part(name))
  @need(target)
  if not row_of(@parts[name]).2.has(outlet) { fail Refused {} }
  if target == :part("hopper") and @parts[name].device is not :chute { fail Refused {} }

  // Only in a loop can a bead take as many steps as there are parts.
  var tried = copy self
  tried.parts[name].links[outlet] = target
  if tried.can_fall(name, @parts.size) { fail Refused {} }
  self = tried
}

fn Plain.loosen(edit self, name: Str) {
  part = copy @parts[name]
  @parts[name] = Part { ..part, backlog: part.backlog + part.plugs, plugs: [] }
}

fn Plain.tip(edit self, name: Str, target: Target) {
  @need(:part(name))
  @need(target)
  if target == :part(name) { fail Refused {} }
  while not @parts[name].backlog.is_empty() and @put(copy @parts[name].backlog[0], target) {
    _ = @parts[name].backlog.remove(0)
  }
}

fn Plain.remove(edit self, name: Str) {
  if name == "hopper" or not @parts.has(name) { fail Refused {} }
  @loosen(name)
  @tip(name, :part("hopper"))
  @tip(name, :scrap)
  @parts.retain((other, _) => other != name)
  for other in @parts.keys() { @parts[other].links.retain((_, to) => to != :part(name)) }
}

// There are few names and sizes, so that steps meet at one part and beads often nearly fit.
type Spot = hopper | a | b | c | d | e

type Step =
  | build(Spot, Device)
  | connect(Spot, Outlet, Target)
  | adjust(Spot, Device)
  | knock(Spot)
  | tip(Spot, Target)
  | remove(Spot)
  | start_motor(Spot)
  | stop_motors
  | pour(List<Bead>)
  | shake(seed: u64)

fn any_bead(edit rng: Rng) -> Bead {
  thickness = rng.between(27, 34)
  width = thickness + rng.below(4)
  length = width + rng.below(30)
  Bead { length, width, thickness, color: Color.all[rng.below(5)], delivery: rng.between(1, 3) }
}

fn any_step(edit rng: Rng) -> Step {
  spot = Spot.all[rng.below(6)]
  size = rng.between(29, 33)
  device = [Device.sieve(size), :slot(size), :ramp(size * 2), :chute, :bin][rng.below(5)]
  target: Target = if rng.below(6) == 0 { :scrap } else { :part(Spot.all[rng.below(6)].name) }
  match rng.below(43) {
    0..=3 => :build(spot, device)
    4..=19 => :connect(spot, Outlet.all[rng.below(5)], target)
    20..=21 => :adjust(spot, device)
    22 => :knock(spot)
    23..=25 => :tip(spot, target)
    26 => :remove(spot)
    27..=29 => :pour(List.filled_by(rng.below(100), _ => any_bead(edit rng)))
    30..=31 => :start_motor(spot)
    32 => :stop_motors
    else => :shake(u64(rng.below(1_000_000)))
  }
}

fn Plain.take_step(edit self, step: Step) {
  match step {
    :build(spot, device) => {
      if @parts.has(spot.name) { fail Refused {} }
      @parts[spot.name] = Part { device }
    }
    :connect(spot, outlet, target) => @connect(spot.name, outlet, target)
    :adjust(spot, device) => {
      @need(:part(spot.name))
      match (@parts[spot.name].device, device) {
        (:sieve(_), :sieve(_)) | (:slot(_), :slot(_)) | (:ramp(_), :ramp(_)) => {}
        (:chute, :chute) | (:bin, :bin) => {}
        else => fail Refused {}
      }

      @loosen(spot.name)
      @parts[spot.name].device = device
    }
    :knock(spot) => {
      if @parts.get(spot.name)?.device is not some(:sieve(_) | :slot(_)) { fail Refused {} }
      @loosen(spot.name)
    }
    :tip(spot, target) => @tip(spot.name, target)
    :remove(spot) => @remove(spot.name)
    :start_motor(spot) => if @parts.has(spot.name) { @parts[spot.name].has_motor = true }
    :stop_motors => for name in @parts.keys() { @parts[name].has_motor = false }
    :pour(beads) => for one in beads {
      if not @put(one, :part("hopper")) { @scrapped += 1 }
    }
    :shake(seed) => {
      var rng = random.new(seed)
      @shake(edit rng)
    }
  }
}

fn take_step(edit real: Machine, step: Step) {
  match step {
    :build(spot, device) => real.build(Name(spot.name), device)
    :connect(spot, outlet, target) => real.connect(spot.name, outlet, target)
    :adjust(spot, device) => real.adjust(spot.name, device)
    :knock(spot) => _ = real.knock(spot.name)
    :tip(spot, target) => _ = real.tip(spot.name, target)
    :remove(spot) => _ = real.remove(spot.name)
    :start_motor(spot) => if real.parts.has(spot.name) { real.start_motor(spot.name) }
    :stop_motors => real.stop_motors()
    :pour(beads) => for one in beads { real.pour(one) }
    :shake(seed) => {
      var rng = random.new(seed)
      real.shake(edit rng)
    }
  }
}

test "the machine agrees with a plain one, bead for bead and refusal for refusal" (seed: u64) {
  var rng = random.new(seed), real = Machine()
  var plain = Plain { parts: Map.of_pairs([("hopper", Part { device: :hopper })]) }
  for _ in 0..430 {
    step = any_step(edit rng)
    var real_refused = false, plain_refused = false
    take_step(edit real, step) catch _ { real_refused = true }
    plain.take_step(step) catch _ { plain_refused = true }
    expect (step, real_refused) == (step, plain_refused)
    expect real.parts == plain.parts and real.ledger.scrapped == plain.scrapped
  }
}
