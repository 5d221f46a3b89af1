// Returns the events, apart from those about orders.
fn Workshop.run(edit self, shake_count: Int) -> List<Event> {
  var events = List<Event>()
  for _ in 0..shake_count { events.append(@tick()) }
  events.filter(event => event is not :order_posted(_, _) | :order_expired(_))
}

test "beads pour with nobody there, and a long spill is announced once" {
  var workshop = Workshop(1)
  expect workshop.run(16).is_empty()
  expect workshop.run(100) == [:spilling]
  expect workshop.machine.ledger.poured == 100 + 116 * 6
}

test "returned beads get into the hopper before fresh ones" {
  var workshop = Workshop(1)
  workshop.machine.build("back", :chute)
  expect workshop.machine.tip("hopper", :part("back")) == 100
  _ = workshop.run(33)
  expect workshop.machine.parts["hopper"].load() == 198
  returned = copy workshop.machine.parts["back"].backlog[..2]
  workshop.machine.connect("back", :out, :part("hopper"))
  expect workshop.run(1) == [:spilling]
  expect workshop.machine.parts["hopper"].backlog[198..] == returned
  expect workshop.machine.ledger.scrapped == 6
}

test "a new delivery comes every 600 shakes" {
  var workshop = Workshop(1)
  workshop.machine.connect("hopper", :out, :scrap)
  first = workshop.delivery
  expect workshop.run(599).is_empty() and workshop.shakes_to_next_delivery() == 1
  expect workshop.run(1) == [:new_delivery(2)]
  expect workshop.delivery != first
}

test "a seed's second delivery is the same, whether or not the machine ran" {
  var idle = Workshop(1), busy = Workshop(1)
  busy.machine.connect("hopper", :out, :scrap)
  _ = idle.run(600)
  _ = busy.run(600)
  expect busy.delivery == idle.delivery
}

test "a clog and a full bin are each announced once" {
  var workshop = Workshop(1)
  workshop.machine.build("mesh", :sieve(28))
  workshop.machine.build("jar", :bin)
  workshop.machine.connect("hopper", :out, :part("mesh"))
  workshop.machine.connect("mesh", :through, :scrap)
  workshop.machine.connect("mesh", :over, :scrap)
  expect workshop.run(200).filter(event => event is not :spilling) == [:clogging("mesh")]
  workshop.machine.connect("mesh", :over, :part("jar"))
  expect workshop.run(200).filter(event => event is not :spilling) == [:bin_full("jar")]
}

test "an order that runs out of time is replaced" {
  var workshop = Workshop(1)
  first =
    workshop.board.orders.entry_list().min_by(entry => entry.value.due) else panic("no orders")
  _ = workshop.run(first.value.due - 1)
  expect workshop.board.orders.keys() == [1, 2, 3]
  events = workshop.tick()
  expect events == [:order_expired(first.key), :order_posted(4, workshop.board.orders[4])]
}
