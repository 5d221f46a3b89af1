// The proof that a shake can't tell colors or deliveries apart. None of this runs.
//
// A Sketch is a machine on paper. The real one is proved to keep step with every sketch that has
// beads of the same shapes, so two machines that look alike keep step with the same one.
part of machine

// Whether the two machines are the same in all but their beads' colors and deliveries.
pub spec fn look_alike(a: Machine, b: Machine) -> Bool {
  b.has_layout_of(a)
    and same_shapes(a.ledger.departed, b.ledger.departed)
    and every name, part in a.parts {
      part.has_motor == b.parts[name].has_motor
        and same_shapes(part.backlog, b.parts[name].backlog)
        and same_shapes(part.plugs, b.parts[name].plugs)
    }
}

// Shakes two machines with the same luck. If they differed only in their beads' colors and
// deliveries, they still do, and they've used up the same luck.
pub fn shaking_ignores_color(take a: Machine, take b: Machine, rng: Rng) -> ProofOnly<Bool> {
  proved require look_alike(a, b)
  claim result

  spec sketch = b.sketch()
  prove a.looks_like(sketch) and b.looks_like(sketch)
  var rng_a = copy rng, rng_b = copy rng
  a.shake(edit rng_a)
  b.shake(edit rng_b)
  proof alike_by_sketch(a, b, sketch.after_turns(sketch.names.size, rng).sketch)
  proof_only(look_alike(a, b) and identical(rng_a, rng_b))
}

spec data Sketch { names: List<Text>, parts: SpecMap<Text, Part>, departed: List<Bead> }

spec fn Machine.sketch(self) -> Sketch {
  Sketch { names: @parts.keys(), parts: SpecMap.of(@parts), departed: @ledger.departed }
}

spec fn same_shape(a: Bead, b: Bead) -> Bool {
  a.length == b.length and a.width == b.width and a.thickness == b.thickness
}

spec fn same_shapes(a: [Bead], b: [Bead]) -> Bool {
  a.size == b.size and every i in 0..a.size { same_shape(a[i], b[i]) }
}

spec fn Machine.looks_like(self, sketch: Sketch) -> Bool {
  @parts.keys() == sketch.names
    and same_shapes(@ledger.departed, sketch.departed)
    and every name, part in @parts {
      sketch.parts.get(name) is some(twin)
        and part.device == twin.device
        and part.has_motor == twin.has_motor
        and identical(part.links, twin.links)
        and same_shapes(part.backlog, twin.backlog)
        and same_shapes(part.plugs, twin.plugs)
    }
}

proof fn alike_by_sketch(a: Machine, b: Machine, sketch: Sketch) {
  require a.looks_like(sketch) and b.looks_like(sketch)
  claim look_alike(a, b)

  prove every name, _ in a.parts { b.parts.has(name) }
}

spec fn Sketch.moved(self, name: Str, target: Target) -> Sketch? {
  part = try @parts.get(name)
  bead = try part.backlog.first()
  parts = @parts.with_entry(name, Part { ..part, backlog: part.backlog[1..] })
  :part(to) = target else return Sketch { ..self, parts, departed: @departed + [bead] }
  was = try @parts.get(to)
  receiver = try parts.get(to)
  if was.backlog.size + was.plugs.size >= was.device.capacity() { return none }
  Sketch {
    ..self,
    parts: parts.with_entry(to, Part { ..receiver, backlog: receiver.backlog + [bead] }),
  }
}

// It's none if the part's first bead is held up.
spec fn Sketch.advanced(self, name: Str, luck: Luck) -> Sketch? {
  part = try @parts.get(name)
  bead = try part.backlog.first()
  match part.device.fate(bead, part.plugs.size, luck) {
    :leaves(outlet) => @moved(name, try part.links.get(outlet))
    :plugs => {
      clogged = Part { ..part, backlog: part.backlog[1..], plugs: part.plugs + [bead] }
      Sketch { ..self, parts: @parts.with_entry(name, clogged) }
    }
    :stays => none
  }
}

// Whether the machine has done as the sketch does in a step, and says rightly if the bead moved.
spec fn Machine.has_followed(self, next: Sketch?, has_moved: Bool) -> Bool {
  if next is some(sketch) { has_moved and @looks_like(sketch) } else { not has_moved }
}

proof fn move_keeps_step(
  before: Machine,
  after: Machine,
  sketch: Sketch,
  name: Str,
  target: Target,
) {
  require before.looks_like(sketch) and before.parts.has(name)
  require target is not :part(to) or before.parts.has(to)
  claim if before.has_room(target) and after.has_moved(before, name, 1, target) {
    after.has_followed(sketch.moved(name, target), true)
  }

  claim if not before.has_room(target) { sketch.moved(name, target) is none }
}

fn next_luck(rng: Rng) -> (Luck, Rng) {
  claim never panics
  claim terminates

  var next = copy rng
  luck = draw_luck(edit next)
  (luck, next)
}

// A sketch partway through a shake.
spec data Progress { sketch: Sketch, rng: Rng, is_held_up: Bool = false }

spec fn Machine.is_at(self, rng: Rng, progress: Progress) -> Bool {
  @looks_like(progress.sketch) and identical(rng, progress.rng)
}

// Follows a part's turn for `count` beads.
spec fn Sketch.after_beads(self, name: Str, count: Int, rng: Rng) -> Progress {
  if count <= 0 { return Progress { sketch: self, rng } }
  so_far = @after_beads(name, count - 1, rng)
  if so_far.is_held_up { return so_far }
  (luck, next_rng) = next_luck(so_far.rng)
  next = so_far.sketch.advanced(name, luck)
  Progress { sketch: next else so_far.sketch, rng: next_rng, is_held_up: next is none }
}

proof fn stays_held_up(sketch: Sketch, name: Str, early: Int, late: Int, rng: Rng) {
  require early <= late
  decreases late - early
  claim if sketch.after_beads(name, early, rng).is_held_up {
    identical(sketch.after_beads(name, late, rng), sketch.after_beads(name, early, rng))
  }

  if early < late { stays_held_up(sketch, name, early, late - 1, rng) }
}

// Follows a shake for the turns of the first `count` parts.
spec fn Sketch.after_turns(self, count: Int, rng: Rng) -> Progress {
  if count <= 0 or count > @names.size { return Progress { sketch: self, rng } }
  so_far = @after_turns(count - 1, rng)
  name = @names[count - 1]
  part = @parts.get(name) else return so_far
  so_far.sketch.after_beads(name, part.front_size(), so_far.rng)
}
