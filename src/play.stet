// Carries out a player's command, and words the answer.
import ./bead { Bead }
import ./books { Entry }
import ./command { Action, Question }
import ./device { kind_name }
import ./help
import ./machine { Machine }
import ./refusal { Refusal }
import ./study
import ./view { device_text, target_text }
import ./workshop { Workshop }

// Whether all plugs are where they were, but for those of a part that was knocked, set or removed.
pub spec fn keeps_plugs(before: Workshop, action: Action, after: Workshop) -> Bool {
  every name: Text {
    (action is :knock(part) | :set(part, _) | :remove(part) and part == name)
      or after.machine.has_plugs_of(before.machine, name)
  }
}

// Whether beads were sold and coins earned only by a fill, for beads that met the order.
pub spec fn trades_fairly(before: Workshop, action: Action, after: Workshop) -> Bool {
  if action is :fill(number, bins) {
    before.can_fill(number, bins) and after.has_filled(before, number, bins)
  } else {
    after.machine.ledger.sold == before.machine.ledger.sold
      and (action is :motor(_) or after.books.till == before.books.till)
      and identical(after.board, before.board)
  }
}

// Whether the books have gained just what the action earned, cost and dumped.
pub spec fn keeps_books(before: Workshop, action: Action, after: Workshop) -> Bool {
  earned = if action is :fill(number, _) and before.board.orders.get(number) is some(order) {
    order.pay()
  } else {
    0
  }

  motors = if action is :motor(name) { before.motor_price(name) } else { 0 }
  has_tipped = action is :tip(name, _)
    and after.machine.parts.get(name)?.backlog.size != before.machine.parts.get(name)?.backlog.size
  tips = if has_tipped { 1 } else { 0 }
  dumped = after.dumped_since(before)
  after.books.has_entered(before.books, Entry { earned, motors, dumped, tips })
}

// Whether no bead has come in, and none has left its part but by a tip, a removal or a fill.
pub spec fn leaves_beads_be(before: Workshop, action: Action, after: Workshop) -> Bool {
  after.machine.ledger.arrived == before.machine.ledger.arrived and match action {
    :tip(name, target) => any count: Int {
      after.machine.has_tipped(before.machine, name, count, target)
    }
    :remove(name) => after.machine.has_salvaged(before.machine, name)
    :fill(number, bins) => after.has_filled(before, number, bins)
    else => after.machine.keeps_beads_in_their_parts(before.machine)
  }
}

// Whether the parts, their settings and their connections have changed just as was asked.
pub spec fn changes_layout_as_asked(before: Machine, action: Action, after: Machine) -> Bool {
  match action {
    :build(name, device) => not before.parts.has(name) and after.has_fitted(before, name, device)
    :connect(name, outlet, target) => after.has_connected(before, name, outlet, target)
    :set(name, _) =>
      after.parts.get(name) is some(part) and after.has_fitted(before, name, part.device)
    :remove(name) => after.has_taken_out(before, name)
    :knock(_) | :tip(_, _) | :fill(_, _) | :motor(_) => after.has_layout_of(before)
  }
}

// Whether a motor has come just where it was hired, and gone only with its part.
pub spec fn keeps_motors(before: Machine, action: Action, after: Machine) -> Bool {
  every name: Text {
    after.has_motor_on(name)
      == (action == :motor(name) or (before.has_motor_on(name) and action != :remove(name)))
  }
}

// Returns what was done, in words that follow "You" or the player's name.
pub fn act(edit workshop: Workshop, action: Action) -> Text {
  claim if succeeds { keeps_plugs(old workshop, action, workshop) }
  claim if succeeds { trades_fairly(old workshop, action, workshop) }
  claim if succeeds { keeps_books(old workshop, action, workshop) }
  claim if (old workshop).has_true_books() { workshop.has_true_books() }
  claim if succeeds { keeps_motors(old workshop.machine, action, workshop.machine) }
  claim if succeeds { leaves_beads_be(old workshop, action, workshop) }
  claim if succeeds {
    changes_layout_as_asked(old workshop.machine, action, workshop.machine)
  }

  claim if succeeds and action is :knock(name) | :set(name, _) {
    workshop.machine.parts.get(name) is some(part) and part.plugs.is_empty()
  }

  // A part that's set becomes the device that its setting was read as.
  claim if succeeds and action is :set(_, _) { command.parse_device returned _ }
  claim every command.parse_device(_, text) returned device {
    action is :set(name, setting)
      and text == setting
      and if succeeds { workshop.machine.parts[name].device == device }
  }

  claim if action is :fill(number, bins) and (old workshop).can_fill(number, bins) { succeeds }
  claim if action is :motor(name) { succeeds == (old workshop).can_hire_motor(name) }
  claim if fails { identical(workshop, old workshop) }

  // An action that can earn, cost or dump anything goes through Workshop, which enters that in the
  // books. The others go straight to the machine, and keeps_books proves that they need no entry.
  match action {
    :build(name, device) => {
      workshop.machine.build(name, device)
      "built {name} ({device_text(device)})."
    }
    :connect(name, outlet, target) => {
      workshop.machine.connect(name, outlet, target)
      "connected {name} {outlet} > {target_text(target)}."
    }
    :set(name, setting) => {
      device = command.parse_device(kind_name(workshop.machine.part(name).device), setting)
      workshop.machine.adjust(name, device)
      "set {name} to {device_text(device)}."
    }
    :knock(name) => "knocked {beads(workshop.machine.knock(name))} loose from {name}."
    :tip(name, target) => {
      moved = workshop.tip(name, target)
      left = workshop.machine.part(name).backlog.size
      remark = if left > 0 { ", and had no room for {left} more" } else { "" }
      "tipped {beads(moved)} from {name} into {target_text(target)}{remark}."
    }
    :remove(name) => {
      salvage = workshop.remove(name)
      "removed {name}, sending {beads(salvage.returned)} to the hopper and {salvage.scrapped} to the scrap."
    }
    :motor(name) => {
      price = workshop.hire_motor(name)
      "hired a motor for {name}, for {price} coins. The till has {workshop.books.till}."
    }
    :fill(number, bins) => {
      order = workshop.fill(number, bins)
      "filled order {number} from {listed(bins.keys())}. {order.maker} paid {order.pay()} coins, and the till has {workshop.books.till}."
    }
  }
}

spec fn is_current(workshop: Workshop, name: Str, shown: [Bead], delivery: Int) -> Bool {
  workshop.machine.parts.get(name) is some(part)
    and shown == part.backlog
    and delivery == workshop.now / 600 + 1
}

pub fn answer(workshop: Workshop, question: Question) -> Text fails Refusal {
  // Beads are judged by the delivery that's pouring now, and just as their part holds them.
  claim before study.sample(name, shown, delivery) { is_current(workshop, name, shown, delivery) }
  claim before study.chart(name, shown, delivery, _) { is_current(workshop, name, shown, delivery) }

  match question {
    :help => help.text()
    :look => view.overview(workshop)
    :orders => view.orders(workshop)
    :books => view.accounts(workshop.books)
    :inspect(name) => view.inspection(workshop.machine, name)
    :sample(name) =>
      study.sample(name, workshop.machine.part(name).backlog, workshop.delivery_number())
    :chart(name, measure) =>
      study.chart(name, workshop.machine.part(name).backlog, workshop.delivery_number(), measure)
  }
}

fn beads(count: Int) -> Text { count.with_noun("bead", "beads") }

// Lists names as "a", "a and b" or "a, b and c".
fn listed(names: [Text]) -> Text {
  if names.size <= 2 { return names.join(" and ") }
  last = names.size - 1
  "{names[..last].join(", ")} and {names[last]}"
}
