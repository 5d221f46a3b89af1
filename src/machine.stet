// The parts, their connections and the beads in them. Only this module can move a bead.
part machine_color, machine_loops, machine_terms

// A shake that panicked would be undone, and could then panic again, and stop the works for
// everyone.
must only panic explicitly

import random { Rng }
import ./bead { Bead }
import ./device { Device, Luck, Outlet, admits, hole_count, kind_name, may_leave_by, nearly_fits }
import ./ledger { Ledger }
import ./name { Name }
import ./order { Order }
import ./refusal { Refusal }

pub const hopper = "hopper"
const max_parts = 32

pub type Target = part(name: Text) | scrap

pub data Part {
  device: Device,
  backlog: List<Bead> = [],  // the oldest first
  plugs: List<Bead> = [],
  links: Map<Outlet, Target> = Map(),
  has_motor: Bool = false,
}

pub fn Part.load(self) -> Int { @backlog.size + @plugs.size }

pub fn Part.is_full(self) -> Bool { @load() >= @device.capacity() }

// Returns how many beads the part can handle in one shake.
pub fn Part.pace(self) -> Int {
  spec usual = @device.pace(@plugs.size)
  claim result == if @has_motor { usual + usual } else { usual }

  @device.pace(@plugs.size) * (if @has_motor { 2 } else { 1 })
}

pub spec fn Part.copies_of(self, bead: Bead) -> Int {
  @backlog.count_of(bead) + @plugs.count_of(bead)
}

pub type Machine { pub readonly parts: Map<Text, Part>, pub readonly ledger: Ledger = Ledger() }
  // No bead is duplicated or lost: each one that came in is in one part, or has left, once.
  claim every bead: Bead {
    @parts.values().sum(part => part.copies_of(bead)) + @ledger.departed.count_of(bead)
      == @ledger.arrived.count_of(bead)
  }

  // So the numbers that players are shown add up.
  claim @parts.values().sum(part => part.backlog.size + part.plugs.size)
      + @ledger.sold
      + @ledger.scrapped
    == @ledger.poured

  // No part holds more than it has room for.
  claim every _, part in @parts {
    part.backlog.size + part.plugs.size <= part.device.capacity()
  }

  // Only near fits plug holes, one to a hole.
  claim every _, part in @parts {
    part.plugs.size <= hole_count and every bead in part.plugs { nearly_fits(part.device, bead) }
  }

  // There's always a hopper, and no outlet leads to a part that's gone.
  claim @parts.has(hopper) and @parts[hopper].device is :hopper
  claim every _, part in @parts {
    every _, target in part.links { target is not :part(name) or @parts.has(name) }
  }

  // Only a chute feeds the hopper, and every loop has a chute.
  claim every _, part in @parts {
    part.device is :chute or every _, target in part.links { target != :part(hopper) }
  }
  claim every_loop_has_a_chute(@parts)

  // Only a fresh bead spills.
  claim every method except [pour] { @ledger.spilled == old @ledger.spilled }

pub fn Machine.new() -> Machine {
  var parts = Map<Text, Part>()
  parts[hopper] = Part { device: :hopper }
  Machine { parts }
}

pub fn Machine.part(self, name: Str) -> read Part fails Refusal {
  @parts.get(name) else fail Refusal.no_such_part(name)
}

pub fn Machine.build(edit self, name: Name, device: Device) fails Refusal {
  claim if succeeds { @has_fitted(old self, name, device) }

  if @parts.has(name) { fail Refusal.name_taken(name) }
  if @parts.size >= max_parts { fail Refusal.too_many_parts(max_parts) }
  @parts[name] = Part { device }
}

// Leads an outlet to a target, in place of where it led before.
pub fn Machine.connect(edit self, name: Str, outlet: Outlet, target: Target) fails Refusal {
  claim if succeeds { @has_connected(old self, name, outlet, target) }

  source = @part(name).device
  if not source.outlets().has(outlet) { fail Refusal.no_such_outlet(name, source.outlets()) }
  if target is :part(receiver) {
    is_uphill = @part(receiver).device is :hopper or @downhill_from(receiver).has(name)
    if is_uphill and source is not :chute { fail Refusal.uphill }
  }

  spec basin = if target is :part(receiver) and source is not :chute {
    @downhill_from(receiver)
  } else {
    []
  }

  @parts[name].links[outlet] = target
  proof new_drop_makes_no_loop(old @parts, @parts, name, basin)
}

// Returns the parts that beads can get to from this one without a chute, including itself.
fn Machine.downhill_from(self, top: Str) -> List<Text> {
  proved require @parts.has(top)
  claim result.has(top) and is_basin(@parts, result)

  var reached: List<Text> = [top], next = 0
  while next < reached.size {
    invariant every i in 0..next {
      every to: Text {
        if drops(@parts, reached[i], to) { reached.has(to) }
      }
    }

    spec earlier = reached
    part = @parts[reached[next]]
    next += 1
    if part.device is :chute { continue }
    for _, target in part.links {
      invariant earlier.is_prefix_of(reached) and every name in reached { @parts.has(name) }
      invariant every outlet: Outlet {
        if part.links.get(outlet) is some(:part(to)) and not _rest.has(outlet) { reached.has(to) }
      }

      if target is :part(name) { reached.push_unique(name) }
    }
  }

  reached
}

pub fn Machine.has_room(self, target: Target) -> Bool {
  proved require @has_place(target)

  match target {
    :part(name) => not @parts[name].is_full()
    :scrap => true
  }
}

// Adds a new bead to the hopper. If that's full, the bead spills into the scrap.
pub fn Machine.pour(edit self, bead: Bead) {
  claim @ledger.arrived == old @ledger.arrived + [bead]
  claim @has_poured(old self, 1) and @has_only_filled_hopper_of(old self)

  // Whatever its color, it spills exactly when the hopper is full.
  spec before = (old @parts)[hopper]
  claim @parts[hopper].backlog == before.backlog + (if before.is_full() { [] } else { [bead] })
  claim @ledger.departed == old @ledger.departed + (if before.is_full() { [bead] } else { [] })
  claim @ledger.spilled == old @ledger.spilled + (if before.is_full() { 1 } else { 0 })

  @ledger.note_poured(bead)
  if @parts[hopper].is_full() {
    @ledger.note_spilled(bead)
  } else {
    @parts[hopper].backlog.push(bead)
  }
}

// Runs every part for a moment. A bead moves one step at most, so a loop can't run forever.
pub fn Machine.shake(edit self, edit rng: Rng) {
  // Shaking frees no plug, and throws no bead away unless a player led an outlet to the scrap.
  claim @has_freed_no_plug(old self)
  claim (old self).leads_to_scrap() or identical(@ledger, old @ledger)

  // A bead moves one step at most, and only by an outlet that it has the shape for. So one that
  // doesn't fit never takes `through`, even if that leads to the scrap.
  claim @is_one_step_from(old self)

  // No part goes faster than its pace, and nothing is poured or sold.
  claim every name, part in old @parts {
    @parts[name].backlog.size >= part.backlog.size - part.front_size()
  }

  claim @has_layout_of(old self) and @has_motors_of(old self)
  claim @ledger.arrived == old @ledger.arrived and @ledger.sold == old @ledger.sold

  // This is what shaking_ignores_color rests on.
  claim every sketch: Sketch {
    if (old self).looks_like(sketch) { @is_at(rng, sketch.after_turns(sketch.names.size, old rng)) }
  }

  spec start = self
  turns = @parts.map((name, part) => (name, min(part.backlog.size, part.pace())))
  prove turns.size == start.parts.size
  prove every i, turn in turns {
    turn.0 == start.parts.key_at(i) and turn.1 == start.parts.value_at(i).front_size()
  }

  for at, (name, bead_count) in turns {
    invariant @has_freed_no_plug(start) and @has_layout_of(start)
    invariant @is_one_step_from(start)
    invariant every sketch: Sketch {
      if start.looks_like(sketch) { @is_at(rng, sketch.after_turns(at, old rng)) }
    }

    invariant every other, part in start.parts {
      @parts[other].backlog.size >= part.backlog.size - part.front_size()
    }

    invariant every i in at..turns.size {
      start.parts[turns[i].0].backlog.is_prefix_of(@parts[turns[i].0].backlog)
    }

    prove every sketch: Sketch {
      if start.looks_like(sketch) {
        at < sketch.names.size
          and sketch.names[at] == name
          and sketch.parts.get(name) is some(twin)
          and twin.front_size() == bead_count
      }
    }

    spec before = self
    @take_turn(name, bead_count, edit rng)
    prove @has_only_gained_from(before, start.parts[name], bead_count)

    // No other part has lost a bead. The proof of the paces is slow to find without this.
    prove every other, part in before.parts {
      other == name or @parts[other].backlog.size >= part.backlog.size
    }
  }
}

// Sends a part's first `bead_count` beads on their way, until one of them is held up.
fn Machine.take_turn(edit self, name: Str, bead_count: Int, edit rng: Rng) {
  proved require @parts.has(name) and 0 <= bead_count <= @parts[name].backlog.size
  spec start = old self
  claim @has_freed_no_plug(start) and @has_layout_of(start)
  claim start.leads_to_scrap() or identical(@ledger, start.ledger)
  claim @ledger.arrived == start.ledger.arrived and @ledger.sold == start.ledger.sold
  claim @has_only_gained_from(start, start.parts[name], bead_count)
  claim @parts[name].backlog.size >= start.parts[name].backlog.size - bead_count
  claim @has_only_added_to_backlogs(start, name)
  claim every sketch: Sketch {
    if start.looks_like(sketch) { @is_at(rng, sketch.after_beads(name, bead_count, old rng)) }
  }

  for done in 0..bead_count {
    invariant @has_freed_no_plug(start) and @has_layout_of(start)
    invariant start.leads_to_scrap() or identical(@ledger, start.ledger)
    invariant @ledger.arrived == start.ledger.arrived and @ledger.sold == start.ledger.sold
    invariant @has_only_gained_from(start, start.parts[name], bead_count)
    invariant start.parts[name].backlog[done..].is_prefix_of(@parts[name].backlog)
    invariant @has_only_added_to_backlogs(start, name)
    invariant every sketch: Sketch {
      if start.looks_like(sketch) {
        @is_at(rng, sketch.after_beads(name, done, old rng))
          and not sketch.after_beads(name, done, old rng).is_held_up
      }
    }

    spec drawn = next_luck(rng)
    luck = draw_luck(edit rng)
    prove @parts[name].backlog[0] == start.parts[name].backlog[done]
    prove start.parts[name].backlog[..bead_count].has(@parts[name].backlog[0])
    prove identical(drawn, (luck, rng))
    has_moved = @advance(name, luck)
    prove every sketch: Sketch {
      if start.looks_like(sketch) {
        @is_at(rng, sketch.after_beads(name, done + 1, old rng))
          and sketch.after_beads(name, done + 1, old rng).is_held_up == not has_moved
      }
    }

    if not has_moved {
      prove every sketch: Sketch {
        if start.looks_like(sketch) { @is_at(rng, sketch.after_beads(name, bead_count, old rng)) }
      } by {
        stays_held_up(sketch, name, done + 1, bead_count, old rng)
      }

      break
    }
  }
}

fn draw_luck(edit rng: Rng) -> Luck {
  Luck { hole: rng.below(hole_count), sticks: rng.below(3) == 0 }
}

// Sends a part's first bead on its way. Returns false if it has nowhere to go, and then it holds up
// the beads behind it.
fn Machine.advance(edit self, name: Str, luck: Luck) -> Bool {
  proved require @parts.has(name) and @parts[name].backlog.size > 0

  // The bead meets the fate that its part decides, and nothing else moves.
  spec sorter = (old @parts)[name]
  spec fate = sorter.device.fate(sorter.backlog[0], sorter.plugs.size, luck)
  claim if fate is :plugs { result and @has_plugged(old self, name) }
  claim if fate is :stays { not result }
  claim if fate is :leaves(outlet) {
    result == (sorter.links.get(outlet) is some(target) and (old self).has_room(target))
      and if result { @has_moved(old self, name, 1, sorter.links[outlet]) }
  }

  claim result or identical(self, old self)
  claim every sketch: Sketch {
    if (old self).looks_like(sketch) { @has_followed(sketch.advanced(name, luck), result) }
  }

  part = @parts[name]
  match part.device.fate(part.backlog[0], part.plugs.size, luck) {
    :leaves(outlet) => {
      target = part.links.get(outlet) else return false
      @move_first(name, target)
    }
    :plugs => {
      edit clogged = @parts[name]
      bead = clogged.backlog.remove(0)
      clogged.plugs.push(bead)
      true
    }
    :stays => false
  }
}

// Moves a part's first bead to the target. Returns false if there's no room for it there.
fn Machine.move_first(edit self, name: Str, target: Target) -> Bool {
  proved require @parts.has(name) and @parts[name].backlog.size > 0 and @has_place(target)
  claim result == (old self).has_room(target)
  claim if result { @has_moved(old self, name, 1, target) } else { identical(self, old self) }
  claim every sketch: Sketch {
    if (old self).looks_like(sketch) { @has_followed(sketch.moved(name, target), result) }
  } by {
    move_keeps_step(old self, self, sketch, name, target)
  }

  if not @has_room(target) { return false }
  bead = @parts[name].backlog.remove(0)
  match target {
    :part(receiver) => @parts[receiver].backlog.push(bead)
    :scrap => @ledger.note_scrapped(bead)
  }

  true
}

// Knocks a part's plugs loose, onto the end of its backlog. Returns how many there were.
pub fn Machine.knock(edit self, name: Str) -> Int fails Refusal {
  if not @part(name).device.has_holes() { fail Refusal.no_holes(name) }
  @loosen_plugs(name)
}

fn Machine.loosen_plugs(edit self, name: Str) -> Int {
  proved require @parts.has(name)

  edit part = @parts[name]
  plug_count = part.plugs.size
  part.backlog.append(part.plugs.take())
  plug_count
}

// Gives a part a new size or angle. A new mesh has no plugs, so the old one's come loose.
pub fn Machine.adjust(edit self, name: Str, device: Device) fails Refusal {
  claim if succeeds { @has_fitted(old self, name, device) }

  if kind_name(@part(name).device) != kind_name(device) { fail Refusal.not_adjustable(name) }
  _ = @loosen_plugs(name)
  @parts[name].device = device
}

pub fn Machine.start_motor(edit self, name: Str) {
  proved require @parts.has(name)

  @parts[name].has_motor = true
}

pub fn Machine.stop_motors(edit self) {
  claim every _, part in @parts { not part.has_motor }
  claim @has_layout_of(old self) and @has_moved_no_bead(old self)

  names = @parts.keys()
  for at, name in names {
    invariant @has_layout_of(old self) and @has_moved_no_bead(old self)
    invariant every done in names[..at] { not @parts[done].has_motor }

    @parts[name].has_motor = false
  }
}

// Carries as much of a part's backlog to the target as fits there. Returns how many beads that was.
pub fn Machine.tip(edit self, name: Str, target: Target) -> Int fails Refusal {
  claim if succeeds {
    @parts.has(name) and @parts[name].plugs == (old @parts)[name].plugs
  }

  claim if succeeds and target is :scrap { @parts[name].backlog.is_empty() }

  // The oldest beads go, whatever their color, until there are none left or there's no room.
  claim if succeeds { @has_tipped(old self, name, result, target) }

  claim succeeds
    == ((old @parts).has(name) and (old self).has_place(target) and target != :part(name))
  claim if fails { identical(self, old self) }

  bead_count = @part(name).backlog.size
  if target is :part(receiver) {
    _ = @part(receiver)
    if receiver == name { fail Refusal.same_part }
  }

  for moved in 0..bead_count {
    invariant @parts.has(name) and @parts[name].plugs == (old @parts)[name].plugs
    invariant @parts[name].backlog.size == bead_count - moved
    invariant @has_moved(old self, name, moved, target)

    if not @move_first(name, target) { return moved }
  }

  bead_count
}

pub data Salvage { returned: Int, scrapped: Int }

// Takes a part out. Its beads go back to the hopper, or to the scrap once that's full.
pub fn Machine.remove(edit self, name: Str) -> Salvage fails Refusal {
  claim succeeds == ((old @parts).has(name) and (old @parts)[name].device is not :hopper)
  claim if succeeds { @has_salvaged(old self, name) and not @parts.has(name) }
  claim if succeeds { @has_taken_out(old self, name) }
  claim every other: Text {
    other == name or @has_motor_on(other) == (old self).has_motor_on(other)
  }

  claim if succeeds { @ledger.scrapped == old @ledger.scrapped + result.scrapped }
  claim every other: Text { other == name or @has_plugs_of(old self, other) }
  claim @ledger.arrived == old @ledger.arrived and @ledger.sold == old @ledger.sold
  claim if fails { identical(self, old self) }

  if @part(name).device is :hopper { fail Refusal.hopper_is_fixed }
  salvage = @empty_out(name)
  @disconnect_all(name)
  @take_out(name)
  salvage
}

fn Machine.empty_out(edit self, name: Str) -> Salvage fails Refusal {
  proved require @parts.has(name) and name != hopper
  claim succeeds and @has_salvaged(old self, name) and @has_layout_of(old self)
  claim if succeeds { @ledger.scrapped == old @ledger.scrapped + result.scrapped }
  claim @has_motors_of(old self)
  claim @parts.has(name) and @parts[name].backlog.is_empty() and @parts[name].plugs.is_empty()
  claim every other: Text { other == name or @has_plugs_of(old self, other) }
  claim @ledger.arrived == old @ledger.arrived and @ledger.sold == old @ledger.sold

  _ = @loosen_plugs(name)
  returned = @tip(name, :part(hopper))
  prove every other: Text { other == name or @has_plugs_of(old self, other) }
  scrapped = @tip(name, :scrap)
  Salvage { returned, scrapped }
}

fn Machine.disconnect_all(edit self, receiver: Str) {
  claim @has_moved_no_bead(old self) and @nothing_leads_to(receiver)
  claim @has_motors_of(old self)
  claim @has_only_unhooked(old self, receiver)

  names = @parts.keys()
  for at, name in names {
    invariant @parts.keys() == names and @has_moved_no_bead(old self)
    invariant every done in names[..at] {
      every _, target in @parts[done].links { target != :part(receiver) }
    }

    @disconnect(name, receiver)
  }
}

fn Machine.take_out(edit self, name: Str) {
  proved require @parts.has(name)
    and @parts[name].backlog.is_empty()
    and @parts[name].plugs.is_empty()
  proved require name != hopper and @nothing_leads_to(name)
  claim every other: Text { other == name or @has_plugs_of(old self, other) }
  claim @keeps_backlogs_but_for(old self, [name]) and not @parts.has(name)
  claim @has_taken_out(old self, name)
  claim every other: Text {
    other == name or @has_motor_on(other) == (old self).has_motor_on(other)
  }

  @parts.retain((other, _) => other != name)
  prove every other: Text {
    @parts.has(other) == (other != name and (old @parts).has(other))
  }

  prove every other, part in @parts {
    (old @parts).has(other) and identical(part, (old @parts)[other])
  }
}

fn Machine.disconnect(edit self, name: Str, receiver: Str) {
  proved require @parts.has(name)
  claim @has_only_unhooked(old self, receiver)

  @parts[name].links.retain((_, target) => target != :part(receiver))
}

// Returns a copy of all the beads in these bins, or refuses the first name that isn't a bin's.
pub fn Machine.gather(self, bins: Set<Text>) -> List<Bead> fails Refusal {
  claim succeeds == @has_bins(bins)
  claim if succeeds { result == @beads_in(bins.keys()) }

  var beads = List<Bead>()
  for name in bins.keys() {
    bin = @part(name)
    if bin.device is not :bin { fail Refusal.not_a_bin(name) }
    beads.extend(bin.backlog)
  }

  beads
}

// Hands everything in these bins to the maker who placed the order.
pub fn Machine.sell(edit self, bins: Set<Text>, order: Order) {
  proved require @has_bins(bins) and order.is_met_by(@beads_in(bins.keys()))
  claim @has_sold(old self, bins.keys())

  names = bins.keys()
  for at, name in names {
    invariant @has_sold(old self, names[..at])

    @hand_over(name)
  }
}

fn Machine.hand_over(edit self, name: Text) {
  proved require @parts.has(name)
  claim @has_sold(old self, [name])

  beads = @parts[name].backlog.take()
  @ledger.note_sold(beads)
}
