// Every reason for which the works can refuse a command, and its words. A new one goes here,
// whichever module raises it. Words that can't be read at all are a command.Misread instead.
import ./device { Outlet }
import ./order { Shortfall }

pub type Refusal =
  // Naming and changing parts
  | no_such_part(name: Text)
  | name_taken(name: Text)
  | too_many_parts(limit: Int)
  | no_such_outlet(name: Text, outlets: List<Outlet>)
  | uphill
  | hopper_is_fixed
  | not_adjustable(name: Text)
  | no_holes(name: Text)
  | same_part

  // Hiring a motor
  | bin_takes_no_motor
  | already_has_motor(name: Text)
  | too_few_coins(price: Int, till: Int)

  // Filling an order
  | no_such_order(number: Int)
  | not_a_bin(name: Text)
  | unmet_order(shortfall: Shortfall, bin_count: Int)

pub fn Refusal.text(self) -> Text {
  match self {
    :no_such_part(name) => "There's no part named {name}."
    :name_taken(name) => "There's already a part named {name}."
    :too_many_parts(limit) => "The floor only has room for {limit} parts. Remove one first."
    :no_such_outlet(name, outlets) if outlets.is_empty() =>
      "{name} has no outlet, but you can tip it."
    :no_such_outlet(name, outlets) =>
      "Say which outlet of {name}: {outlets.map(outlet => "{outlet}").join(" or ")}."
    :uphill => "Beads don't fall uphill. It takes a chute to feed the hopper or close a loop."
    :hopper_is_fixed => "The hopper is bolted down."
    :not_adjustable(name) => "{name} can't be set that way."
    :no_holes(name) => "{name} has no holes to plug."
    :same_part => "You can't tip a part into itself."
    :bin_takes_no_motor => "A bin can't take a motor."
    :already_has_motor(name) => "{name} already has a motor."
    :too_few_coins(price, till) => "That motor costs {price} coins, and the till has {till}."
    :no_such_order(number) => "Order {number} isn't open."
    :not_a_bin(name) => "Orders are filled from bins, and {name} isn't one."
    :unmet_order(shortfall, bin_count) => shortfall_text(shortfall, bin_count)
  }
}

fn shortfall_text(shortfall: Shortfall, bin_count: Int) -> Text {
  (bins_have, bins_are) = if bin_count == 1 {
    ("That bin has", "That bin is")
  } else {
    ("Those bins have", "Those bins are")
  }

  match shortfall {
    :too_few(color, found, needed) => "{bins_have} {found} {color}, and the order needs {needed}."
    :impure(color, found, needed) => "{bins_are} {found}% {color}, and the order needs {needed}%."
  }
}
