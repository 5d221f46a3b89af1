// The game's instructions.
import ./books { dumped_per_coin, tip_price }
import ./device { hopper_motor_price, other_motor_price }

data Entry { usage: Text, purpose: Text }

const entries: List<Entry> = [
  Entry { usage: "look", purpose: "the whole machine, and what's in its way" },
  Entry { usage: "orders", purpose: "what the necklace makers want" },
  Entry { usage: "books", purpose: "each delivery's profit, and the best so far" },
  Entry { usage: "inspect PART", purpose: "its backlog, purity and plugs" },
  Entry { usage: "sample PART", purpose: "the measurements of its newest beads" },
  Entry { usage: "chart PART MEASURE", purpose: "colors by length, width, thickness or roundness" },
  Entry {
    usage: "build sieve NAME MM",
    purpose: "beads this WIDE or less go through, and the rest over",
  },
  Entry {
    usage: "build slot NAME MM",
    purpose: "beads this THICK or less go through, and the rest over",
  },
  Entry {
    usage: "build ramp NAME PERCENT",
    purpose: "beads this ROUND or more roll, and the rest slide",
  },
  Entry { usage: "build chute NAME", purpose: "carries beads back uphill, for another try" },
  Entry { usage: "build bin NAME", purpose: "collects beads" },
  Entry {
    usage: "connect PART [OUTLET] TO",
    purpose: "leads through, over, roll or slide to a part, or scrap",
  },
  Entry { usage: "set PART VALUE", purpose: "changes a sieve, a slot or a ramp" },
  Entry { usage: "knock PART", purpose: "frees the near fits that plug its holes" },
  Entry { usage: "tip PART TO", purpose: "empties it into another part, or scrap" },
  Entry { usage: "remove PART", purpose: "takes it out, and returns its beads to the hopper" },
  Entry { usage: "motor PART", purpose: "doubles its pace until the delivery ends, for a price" },
  Entry {
    usage: "fill NUMBER BIN [BIN ...]",
    purpose: "hands over whole bins, if together they meet that order",
  },
  Entry { usage: "say MESSAGE", purpose: "talks to everyone" },
  Entry { usage: "who", purpose: "lists the players" },
  Entry { usage: "quit", purpose: "leaves the machine running without you" },
]

const introduction = """
  Beads pour into the hopper all the time, and everyone shares one machine. No part
  can see color, but in each delivery every color mostly comes in one shape.
  """

const prices = """
  A delivery's profit is what orders paid during it, less its motors and its bill.
  A motor costs {other_motor_price} coins for a sieve, slot, ramp or chute. It costs {hopper_motor_price} for the
  hopper, which then also takes in twice as many beads. Building is free.
  The bill is 1 coin for every {dumped_per_coin} beads dumped in the scrap by an outlet, a tip or a
  removal, plus {tip_price} coins for each tip that moves a bead. Spills are free.
  When a delivery ends, the till pays its bill, but no more than that delivery
  earned, or than the till holds. The rest is forgiven.
  """

const first_steps = """
  Roundness is thickness as a percentage of length. A first machine might be:
    chart hopper width
    build sieve fine 3.8
    build bin jar
    connect fine through jar
    connect fine over scrap
    connect hopper fine
  """

const usage_width = entries.map(entry => entry.usage.size).max() else panic("there are commands")

fn lines(shown: [Entry]) -> Text {
  shown.map(entry => "  {entry.usage.pad_end(usage_width)} {entry.purpose}").join("\n")
}

pub fn text() -> Text { "{introduction}\n{lines(entries)}\n{prices}\n{first_steps}" }

// Says how to use a command that was given the wrong words.
pub fn advice(verb: Str?) -> Text {
  matching = entries.filter(entry => entry.usage.words().first() == verb)
  if matching.is_empty() { "That isn't a command. Try help." } else { "Try:\n{lines(matching)}" }
}

expect text()
  .contains(each("  books ", "  motor PART ", "100 coins", "500 for", "every 4 beads", "5 coins"))
