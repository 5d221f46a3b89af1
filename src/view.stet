// What players are shown of the workshop.
import ./bead { Bead, Color, millimeters }
import ./books { Account, Books }
import ./device { Device, Outlet, hole_count, kind_name }
import ./machine { Machine, Part, Target }
import ./order { Order }
import ./refusal { Refusal }
import ./study
import ./workshop { Event, Workshop }

const gauge_width = 10

// Shows every part on a line, and accounts for every bead.
pub fn overview(workshop: Workshop) -> Text {
  machine = workshop.machine
  shakes_left = workshop.shakes_to_next_delivery().with_noun("shake", "shakes")
  var lines: List<Text> = [
    "Delivery {workshop.delivery_number()} pours for {shakes_left} more. The till has {workshop.books.till} coins.",
  ]
  name_width = machine.parts.keys().map(name => name.size).max() else panic("there's a hopper")
  for name, part in machine.parts {
    lines.push(
      "  {name.pad_end(name_width)} {device_text(part.device).pad_end(10)} {gauge(part)}  {status(machine, part)}"
    )
  }

  held = machine.parts.values().sum(part => part.load())
  ledger = machine.ledger
  lines.push(
    "{ledger.poured} poured = {held} in the works + {ledger.sold} sold + {ledger.scrapped} scrapped"
  )
  lines.join("\n")
}

pub fn inspection(machine: Machine, name: Str) -> Text fails Refusal {
  part = machine.part(name)
  count = part.backlog.size.with_noun("bead", "beads")
  contents = if part.device is :bin {
    "holds {count}"
  } else {
    "has a backlog of {count}, and handles {part.pace()} a shake"
  }

  var lines: List<Text> = ["{name} ({device_text(part.device)}) {contents}."]
  lines.append(study.colors(part.backlog))
  for outlet in part.device.outlets() { lines.push("  {link_text(machine, part, outlet)}") }
  if not part.plugs.is_empty() {
    lines.push("{part.plugs.size} of its {hole_count} holes are plugged, by:")
    lines.append(study.measurements(part.plugs))
  }

  lines.join("\n")
}

pub fn orders(workshop: Workshop) -> Text {
  var lines: List<Text> = ["Open orders:"]
  for number, order in workshop.board.orders {
    shakes_left = (order.due - workshop.now).with_noun("shake", "shakes")
    lines.push("  {number}: {order_text(order)}, within {shakes_left}")
  }

  lines.join("\n")
}

fn order_text(order: Order) -> Text {
  "{order.maker} wants {order.count} {order.color} at {order.purity}% purity, for {order.pay()} coins"
}

pub fn accounts(books: Books) -> Text {
  var lines: List<Text> = [
    "Delivery {books.current.delivery} so far: {account_text(books.current)}.",
  ]
  for account in books.recent { lines.push(ended_text(account)) }
  if books.best is some(best) {
    lines.push("Best: delivery {best.delivery}, profit {best.profit()}.")
  }

  lines.join("\n")
}

fn ended_text(account: Account) -> Text { "Delivery {account.delivery}: {account_text(account)}." }

fn account_text(account: Account) -> Text {
  "earned {account.earned}, motors {account.motors}, dumped {account.dumped}, tips {account.tips}, bill {account.bill()}, profit {account.profit()}"
}

pub fn device_text(device: Device) -> Text {
  match device {
    :sieve(size) | :slot(size) => "{kind_name(device)} {millimeters(size)}"
    :ramp(roundness) => "ramp {roundness}%"
    :hopper | :chute | :bin => kind_name(device)
  }
}

pub fn target_text(target: Target) -> Str {
  match target {
    :part(name) => name
    :scrap => "scrap"
  }
}

fn gauge(part: Part) -> Text {
  capacity = part.device.capacity()
  bar = "#".repeat((part.load() * gauge_width).ceil_div(capacity)).pad_end(gauge_width, '.')
  "[{bar}] {"{part.load()}/{capacity}".pad_start(7)}"
}

fn status(machine: Machine, part: Part) -> Text {
  proved require every _, target in part.links { machine.has_place(target) }

  if part.device is :bin { return main_color(part.backlog) }
  var notes = part.device.outlets().map(outlet => link_text(machine, part, outlet))
  if not part.plugs.is_empty() { notes.push("{part.plugs.size}/{hole_count} plugged") }
  if part.has_motor { notes.push("motor") }
  notes.join(", ")
}

fn link_text(machine: Machine, part: Part, outlet: Outlet) -> Text {
  proved require every _, target in part.links { machine.has_place(target) }

  target = part.links.get(outlet) else return "{outlet} > NOWHERE"
  "{outlet} > {target_text(target)}{if machine.has_room(target) { "" } else { " (FULL)" }}"
}

fn main_color(beads: [Bead]) -> Text {
  if beads.is_empty() { return "empty" }
  color = Color.all.max_by(color => bead.count_color(beads, color)) else panic("there are colors")
  "{bead.purity(beads, color)}% {color}"
}

pub fn event_text(event: Event) -> Text {
  match event {
    :delivery_ended(closing) =>
      "{ended_text(closing.account)} The till paid {closing.paid} and has {closing.till}."
    :new_delivery(number) => "Delivery {number} starts to pour, with new shapes for every color."
    :spilling => "The hopper is full, and fresh beads are spilling into the scrap."
    :clogging(name) => "Half of the holes in {name} are plugged. Someone should knock it."
    :bin_full(name) => "The bin {name} is full."
    :order_posted(number, order) => "New order {number}: {order_text(order)}."
    :order_expired(number) => "Order {number} ran out of time."
  }
}
