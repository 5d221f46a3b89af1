// The terms that the machine's claims are stated in. None of this runs.
part of machine

// Whether the same parts are there, with the same settings and connections.
spec fn Machine.has_layout_of(self, before: Machine) -> Bool {
  @parts.keys() == before.parts.keys() and every name, part in before.parts {
    @parts.has(name)
      and @parts[name].device == part.device
      and identical(@parts[name].links, part.links)
  }
}

// Whether all that's happened is that a part's oldest `count` beads have gone to the target, where
// they joined the end of the line.
spec fn Machine.has_moved(self, before: Machine, name: Str, count: Int, target: Target) -> Bool {
  if not (before.parts.has(name) and 0 <= count <= before.parts[name].backlog.size) { return false }
  beads = before.parts[name].backlog[..count]
  @has_layout_of(before)
    and (every other, part in before.parts {
      @parts[other].plugs == part.plugs
        and @parts[other].backlog
          == (if other == name { part.backlog[count..] } else { part.backlog })
            + (if target == :part(other) { beads } else { [] })
    })
    and @ledger.departed == before.ledger.departed + (if target is :scrap { beads } else { [] })
    and @ledger.arrived == before.ledger.arrived
    and @ledger.sold == before.ledger.sold
}

// Whether all that's happened is that a part's oldest bead has plugged one of its holes.
spec fn Machine.has_plugged(self, before: Machine, name: Str) -> Bool {
  @has_layout_of(before)
    and identical(@ledger, before.ledger)
    and every other, part in before.parts {
      if other == name {
        part.backlog.size > 0
          and @parts[other].backlog == part.backlog[1..]
          and @parts[other].plugs == part.plugs + [part.backlog[0]]
      } else {
        @parts[other].backlog == part.backlog and @parts[other].plugs == part.plugs
      }
    }
}
