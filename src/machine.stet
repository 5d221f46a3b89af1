// The parts, their connections and the beads in them. Only this module can move a bead.
import ./bead { Bead }
import ./device { Device, Outlet }
import ./name { Name }

pub const hopper = "hopper"
pub const max_parts = 32

pub type Target = part(name: Text) | scrap

pub data Part {
  device: Device,
  backlog: List<Bead> = [],  // the oldest first
  plugs: List<Bead> = [],
  links: Map<Outlet, Target> = Map(),
}

pub type Refusal =
  | no_such_part(name: Text)
  | name_taken(name: Text)
  | too_many_parts
  | no_such_outlet(name: Text, outlets: List<Outlet>)
  | uphill

pub type Machine { pub readonly parts: Map<Text, Part> }

pub fn Machine.new() -> Machine {
  var parts = Map<Text, Part>()
  parts[hopper] = Part { device: :hopper }
  Machine { parts }
}

pub fn Machine.part(self, name: Str) -> read Part fails Refusal {
  @parts.get(name) else fail Refusal.no_such_part(name)
}

pub fn Machine.build(edit self, name: Name, device: Device) fails Refusal {
  if @parts.has(name) { fail Refusal.name_taken(name) }
  if @parts.size >= max_parts { fail Refusal.too_many_parts }
  @parts[name] = Part { device }
}

// Leads an outlet to a target, in place of where it led before.
pub fn Machine.connect(edit self, name: Str, outlet: Outlet, target: Target) fails Refusal {
  source = @part(name).device
  if not source.outlets().has(outlet) { fail Refusal.no_such_outlet(name, source.outlets()) }
  if target is :part(receiver) {
    is_uphill = @part(receiver).device is :hopper or @falls_to(receiver, name)
    if is_uphill and source is not :chute { fail Refusal.uphill }
  }

  @parts[name].links[outlet] = target
}

// Whether beads can get from one part to another without a chute. They can if it's the same one.
fn Machine.falls_to(self, top: Str, bottom: Str) -> Bool {
  var reached: List<Text> = [top], next = 0
  while next < reached.size {
    part = @parts[reached[next]]
    next += 1
    if part.device is :chute { continue }
    for _, target in part.links {
      if target is :part(name) { reached.push_unique(name) }
    }
  }

  reached.has(bottom)
}
