// Steps of play, for the tests that draw them.
import ./bead { Tenths }
import ./command { Action }
import ./device { Device }
import ./machine { Machine, Target }
import ./name { Name }

// There are few names, so that steps often meet at the same part.
pub type Spot = hopper | a | b | c | d

pub type Step =
  | build(Spot, Device)
  | connect(Spot, outlet: Bool, Spot?)
  | set(Spot, Tenths)
  | knock(Spot)
  | tip(Spot, Spot?)
  | remove(Spot)
  | fill(number: u8, Spot, more: List<Spot>)
  | wait(shakes: u8)

fn target_at(spot: Spot?) -> Target {
  if spot is some(part) { :part(part.name) } else { :scrap }
}

// It's none for a wait.
pub fn Step.action(self, machine: Machine) -> Action? {
  match self {
    :build(spot, device) => :build(Name(spot.name), if device is :hopper { :chute } else { device })
    :connect(spot, is_first, target) => {
      outlets = machine.parts.get(spot.name)?.device.outlets() else []
      outlet = (if is_first { outlets.first() } else { outlets.last() }) else :out
      :connect(spot.name, outlet, target_at(target))
    }
    :set(spot, size) => :set(spot.name, "{size / 10}")
    :knock(spot) => :knock(spot.name)
    :tip(spot, target) => :tip(spot.name, target_at(target))
    :remove(spot) => :remove(spot.name)
    :fill(number, first, more) => :fill(number, Set.of(([first] + more).map(spot => "{spot}")))
    :wait(_) => none
  }
}

pub fn Step.shake_count(self) -> Int {
  if self is :wait(shakes) { shakes % 32 } else { 0 }
}

// A small mesh whose leftovers go around a loop.
pub const opening: List<Step> = [
  :build(:a, :sieve(28)),
  :build(:b, :chute),
  :build(:c, :bin),
  :connect(:hopper, true, :a),
  :connect(:a, true, :c),
  :connect(:a, false, :b),
  :connect(:b, true, :hopper),
]
