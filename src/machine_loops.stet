// What "every loop has a chute" means, and why a new connection keeps it true. None of this runs.
part of machine

// Whether an outlet leads from one part to the other, and the first isn't a chute.
spec fn drops(parts: Map<Text, Part>, from: Str, to: Str) -> Bool {
  parts.get(from) is some(part)
    and part.device is not :chute
    and any outlet: Outlet { part.links.get(outlet) == :part(to) }
}

// Whether each of these parts drops beads into one of them, as those of a loop with no chute would.
spec fn is_endless_fall(parts: Map<Text, Part>, names: [Text]) -> Bool {
  names.size > 0 and every from in names {
    any to in names { drops(parts, from, to) }
  }
}

spec fn every_loop_has_a_chute(parts: Map<Text, Part>) -> Bool {
  opaque
  every names: List<Text> { not is_endless_fall(parts, names) }
}

// Whether it takes a chute to get from these parts to any other.
spec fn is_basin(parts: Map<Text, Part>, names: [Text]) -> Bool {
  every from in names {
    every to: Text {
      if drops(parts, from, to) { names.has(to) }
    }
  }
}

// A new drop makes no loop if it leads into a basin from outside. The parts of a loop that are in
// the basin would have been a loop already, and a loop that has none there can't use the new drop.
proof fn new_drop_makes_no_loop(
  before: Map<Text, Part>,
  after: Map<Text, Part>,
  source: Str,
  basin: [Text],
) {
  require every_loop_has_a_chute(before) and is_basin(before, basin) and not basin.has(source)
  require every from: Text {
    every to: Text {
      if drops(after, from, to) {
        drops(before, from, to) or (from == source and basin.has(to))
      }
    }
  }

  claim every_loop_has_a_chute(after)

  prove every names: List<Text> { not is_endless_fall(after, names) } by {
    spec inside = names.filter(name => basin.has(name))

    // Neither these parts nor those in the basin were a loop before.
    prove not is_endless_fall(before, names) and not is_endless_fall(before, inside)

    // A loop's parts in the basin already dropped into each other.
    prove if is_endless_fall(after, names) {
      every from in inside {
        any to in inside { drops(before, from, to) }
      }
    }

    // So it has none there.
    prove if is_endless_fall(after, names) {
      every name in names { not basin.has(name) }
    }
  }
}

proof fn no_new_drop_makes_no_loop(before: Map<Text, Part>, after: Map<Text, Part>) {
  about every_loop_has_a_chute(before), every_loop_has_a_chute(after)

  require every_loop_has_a_chute(before)
  require every from: Text {
    every to: Text {
      if drops(after, from, to) { drops(before, from, to) }
    }
  }

  claim every_loop_has_a_chute(after)

  // Nothing can drop into an empty basin, so this is the case with no new drop.
  new_drop_makes_no_loop(before, after, "", [])
}
