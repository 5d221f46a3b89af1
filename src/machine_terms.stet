// The terms that the machine's claims are stated in. None of this runs.
part of machine

pub spec fn Machine.has_place(self, target: Target) -> Bool {
  target is not :part(name) or @parts.has(name)
}

// Whether the same parts are there, with the same settings and connections.
pub spec fn Machine.has_layout_of(self, before: Machine) -> Bool {
  @parts.keys() == before.parts.keys() and every name, part in before.parts {
    @parts.has(name)
      and @parts[name].device == part.device
      and identical(@parts[name].links, part.links)
  }
}

pub spec fn Machine.has_motor_on(self, name: Str) -> Bool {
  @parts.has(name) and @parts[name].has_motor
}

pub spec fn Machine.has_motors_of(self, before: Machine) -> Bool {
  every name: Text { @has_motor_on(name) == before.has_motor_on(name) }
}

// Whether all that's happened is that a part's oldest `count` beads have gone to the target, where
// they joined the end of the line.
pub spec fn Machine.has_moved(
  self,
  before: Machine,
  name: Str,
  count: Int,
  target: Target,
) -> Bool {
  if not (before.parts.has(name) and 0 <= count <= before.parts[name].backlog.size) { return false }
  beads = before.parts[name].backlog[..count]
  @has_layout_of(before)
    and (every other, part in before.parts {
      @parts[other].plugs == part.plugs
        and @parts[other].has_motor == part.has_motor
        and @parts[other].backlog
          == (if other == name { part.backlog[count..] } else { part.backlog })
            + (if target == :part(other) { beads } else { [] })
    })
    and @ledger.departed == before.ledger.departed + (if target is :scrap { beads } else { [] })
    and @ledger.arrived == before.ledger.arrived
    and @ledger.sold == before.ledger.sold
}

// The same, where no more could have gone: the part has none left, or the target is full.
pub spec fn Machine.has_tipped(
  self,
  before: Machine,
  name: Str,
  count: Int,
  target: Target,
) -> Bool {
  @has_moved(before, name, count, target)
    and (@parts[name].backlog.is_empty()
      or (target is :part(to) and @parts.get(to) is some(receiver) and receiver.is_full()))
}

// Whether all that's happened is that a part's oldest bead has plugged one of its holes.
spec fn Machine.has_plugged(self, before: Machine, name: Str) -> Bool {
  @has_layout_of(before)
    and identical(@ledger, before.ledger)
    and every other, part in before.parts {
      if other == name {
        part.backlog.size > 0
          and @parts[other].backlog == part.backlog[1..]
          and @parts[other].plugs == part.plugs + [part.backlog[0]]
      } else {
        @parts[other].backlog == part.backlog and @parts[other].plugs == part.plugs
      }
    }
}

// How many beads are far enough forward to be handled in the next shake.
spec fn Part.front_size(self) -> Int { max(0, min(@backlog.size, @pace())) }

// Whether the bead is among the part's first `count`, and has the shape for an outlet that leads to
// the target.
spec fn Part.can_send(self, count: Int, bead: Bead, target: Target) -> Bool {
  0 <= count <= @backlog.size and @backlog[..count].has(bead) and any outlet: Outlet {
    @links.get(outlet) == target and may_leave_by(@device, bead, outlet)
  }
}

// How many copies of the bead are in a part, or for the scrap, have left the machine.
spec fn Machine.copies_at(self, place: Target, bead: Bead) -> Int {
  match place {
    :part(name) => if @parts.has(name) { @parts[name].copies_of(bead) } else { 0 }
    :scrap => @ledger.departed.count_of(bead)
  }
}

// Whether each bead that a place has gained was among the source's first `count`, and could be sent
// there.
spec fn Machine.has_only_gained_from(self, before: Machine, source: Part, count: Int) -> Bool {
  every place: Target {
    every bead: Bead {
      @copies_at(place, bead) <= before.copies_at(place, bead)
        or source.can_send(count, bead, place)
    }
  }
}

// Whether each bead that a place has gained was at the front of a part that could send it there.
spec fn Machine.is_one_step_from(self, before: Machine) -> Bool {
  every place: Target {
    every bead: Bead {
      @copies_at(place, bead) <= before.copies_at(place, bead)
        or any _, source in before.parts { source.can_send(source.front_size(), bead, place) }
    }
  }
}

// Whether the other parts' beads are all still waiting, in the same order.
spec fn Machine.has_only_added_to_backlogs(self, before: Machine, but_for: Str) -> Bool {
  every name, part in before.parts {
    name == but_for or (@parts.has(name) and part.backlog.is_prefix_of(@parts[name].backlog))
  }
}

// Whether this part, if it was there, still is, and has just the plugs that it had.
pub spec fn Machine.has_plugs_of(self, before: Machine, name: Str) -> Bool {
  not before.parts.has(name)
    or (@parts.has(name) and @parts[name].plugs == before.parts[name].plugs)
}

// Whether every part still has the plugs that it had. It may have more.
spec fn Machine.has_freed_no_plug(self, before: Machine) -> Bool {
  every name, part in before.parts {
    @parts.has(name) and part.plugs.is_prefix_of(@parts[name].plugs)
  }
}

// Whether no bead has come or gone, and each has the place that it had in a backlog or in a hole.
pub spec fn Machine.has_moved_no_bead(self, before: Machine) -> Bool {
  identical(@ledger, before.ledger) and every name, part in before.parts {
    @parts.has(name) and @parts[name].backlog == part.backlog and @parts[name].plugs == part.plugs
  }
}

// Whether no bead has come or gone, and each is in the part that it was in. Plugs may have come
// loose.
pub spec fn Machine.keeps_beads_in_their_parts(self, before: Machine) -> Bool {
  identical(@ledger, before.ledger) and every name, part in before.parts {
    @parts.has(name) and @parts[name].backlog + @parts[name].plugs == part.backlog + part.plugs
  }
}

// Whether every part but these has just the backlog that it had. It says nothing of plugs.
spec fn Machine.keeps_backlogs_but_for(self, before: Machine, names: [Text]) -> Bool {
  every name, part in before.parts {
    names.has(name) or (@parts.has(name) and @parts[name].backlog == part.backlog)
  }
}

// Whether a part's beads have gone to the hopper in their order, until that was full, and the rest
// to the scrap. No other backlog has changed.
pub spec fn Machine.has_salvaged(self, before: Machine, name: Str) -> Bool {
  part = before.parts.get(name) else return false
  beads = part.backlog + part.plugs
  count = max(0, min(beads.size, 200 - before.parts[hopper].load()))
  @parts[hopper].backlog == before.parts[hopper].backlog + beads[..count]
    and @ledger.departed == before.ledger.departed + beads[count..]
    and @keeps_backlogs_but_for(before, [name, hopper])
}

pub spec fn Machine.has_bins(self, names: Set<Text>) -> Bool {
  every name in names { @parts.has(name) and @parts[name].device is :bin }
}

// The backlogs of these parts, one after another.
pub spec fn Machine.beads_in(self, names: [Text]) -> [Bead] {
  names.flat_map(name => @parts.get(name)?.backlog else [])
}

// Whether all that's happened is that these parts have been emptied, and their very beads sold.
pub spec fn Machine.has_sold(self, before: Machine, names: [Text]) -> Bool {
  @has_layout_of(before)
    and (every name, part in before.parts {
      @parts[name].plugs == part.plugs
        and @parts[name].has_motor == part.has_motor
        and @parts[name].backlog == if names.has(name) { [] } else { part.backlog }
    })
    and @ledger.departed == before.ledger.departed + before.beads_in(names)
    and @ledger.sold == before.ledger.sold + before.beads_in(names).size
    and @ledger.arrived == before.ledger.arrived
}

spec fn Machine.leads_to_scrap(self) -> Bool {
  any _, part in @parts {
    any _, target in part.links { target is :scrap }
  }
}

spec fn Machine.nothing_leads_to(self, name: Str) -> Bool {
  every _, part in @parts {
    every _, target in part.links { target != :part(name) }
  }
}

// Whether `count` more beads have been poured, none has been sold, no part has been changed and no
// plug has come loose.
pub spec fn Machine.has_poured(self, before: Machine, count: Int) -> Bool {
  @has_freed_no_plug(before)
    and @has_layout_of(before)
    and @ledger.sold == before.ledger.sold
    and before.ledger.arrived.is_prefix_of(@ledger.arrived)
    and @ledger.poured == before.ledger.poured + count
}

// Whether each bead that has been poured since says that it's from this delivery.
pub spec fn Machine.new_beads_are_from(self, before: Machine, delivery: Int) -> Bool {
  every at, bead in @ledger.arrived { at < before.ledger.poured or bead.delivery == delivery }
}

// Whether every bead is where it was, and any new ones are at the end of the hopper's line.
pub spec fn Machine.has_only_filled_hopper_of(self, before: Machine) -> Bool {
  every name, part in before.parts {
    @parts.has(name)
      and @parts[name].plugs == part.plugs
      and if name == hopper {
        part.backlog.is_prefix_of(@parts[name].backlog)
      } else {
        @parts[name].backlog == part.backlog
      }
  }
}

spec fn Machine.device_of(self, name: Str) -> Device? { @parts.get(name)?.device }

spec fn Machine.link_of(self, name: Str, outlet: Outlet) -> Target? {
  (try @parts.get(name)).links.get(outlet)
}

// Whether this part is now that device, or is gone for none, and every other is what it was.
spec fn Machine.has_devices_of(self, before: Machine, name: Str, device: Device?) -> Bool {
  every other: Text {
    @device_of(other) == if other == name { device } else { before.device_of(other) }
  }
}

// Whether one part is new or has a new setting, and every outlet leads where it did.
pub spec fn Machine.has_fitted(self, before: Machine, name: Str, device: Device) -> Bool {
  @has_devices_of(before, name, device) and every other: Text {
    every outlet: Outlet { @link_of(other, outlet) == before.link_of(other, outlet) }
  }
}

// Whether one outlet now leads to the target, and every other leads where it did.
pub spec fn Machine.has_connected(
  self,
  before: Machine,
  name: Str,
  outlet: Outlet,
  target: Target,
) -> Bool {
  @has_devices_of(before, name, before.device_of(name)) and every other: Text {
    every each_outlet: Outlet {
      @link_of(other, each_outlet)
        == if other == name and each_outlet == outlet {
          target
        } else {
          before.link_of(other, each_outlet)
        }
    }
  }
}

// Whether one part is gone, along with just the connections from it and to it.
pub spec fn Machine.has_taken_out(self, before: Machine, name: Str) -> Bool {
  @has_devices_of(before, name, none) and @has_cut_off(before, name)
}

spec fn Machine.has_cut_off(self, before: Machine, name: Str) -> Bool {
  every other: Text {
    every outlet: Outlet {
      other == name
        or @link_of(other, outlet)
          == if before.link_of(other, outlet) == :part(name) {
            none
          } else {
            before.link_of(other, outlet)
          }
    }
  }
}

// Whether all that's changed in the layout is that outlets that led to this part may lead nowhere.
spec fn Machine.has_only_unhooked(self, before: Machine, name: Str) -> Bool {
  every other: Text {
    @device_of(other) == before.device_of(other) and every outlet: Outlet {
      @link_of(other, outlet) == before.link_of(other, outlet)
        or (@link_of(other, outlet) is none and before.link_of(other, outlet) == :part(name))
    }
  }
}
