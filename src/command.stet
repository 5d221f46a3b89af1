// Turns what a player typed into a command.
import ./bead
import ./device { Device, Outlet, Percent }
import ./help
import ./machine { Target }
import ./name { Name }
import ./study { Measure }

pub type Command = act(Action) | ask(Question) | say(message: Text) | who | quit

// A command that changes the workshop.
pub type Action =
  | build(name: Name, device: Device)
  | connect(name: Text, outlet: Outlet, target: Target)
  | set(name: Text, setting: Text)  // What the setting means depends on the part.
  | knock(name: Text)
  | tip(name: Text, target: Target)
  | remove(name: Text)
  | motor(name: Text)
  | fill(number: Int, bins: Set<Text>)  // A set, so that no bin's beads can count twice.

pub type Question =
  | help
  | look
  | orders
  | books
  | inspect(name: Text)
  | sample(name: Text)
  | chart(name: Text, measure: Measure)

// A line that isn't a command, and what to tell the player about it.
pub data Misread { advice: Text }

pub fn parse(line: Str) -> Command fails Misread {
  // With a control character, such as CR or ESC, a message could pass for someone else's.
  if line.char_list().any(char => char.is_unsafe_to_print()) {
    fail Misread { advice: "That line has characters that can't be shown." }
  }

  lowered = line.lower_ascii()
  words = lowered.words().list()
  match words {
    ["build", kind, name] => :act(:build(new_name(name), parse_device(kind, "")))
    ["build", kind, name, setting] => :act(:build(new_name(name), parse_device(kind, setting)))
    ["connect", name, target] => :act(:connect(name, :out, parse_target(target)))
    ["connect", name, outlet, target] =>
      :act(:connect(name, parse_outlet(outlet), parse_target(target)))
    ["set", name, setting] => :act(:set(name, setting))
    ["knock", name] => :act(:knock(name))
    ["tip", name, target] => :act(:tip(name, parse_target(target)))
    ["remove", name] => :act(:remove(name))
    ["motor", name] => :act(:motor(name))
    ["fill", number, _, ..] if number.to_int() is some(parsed) =>
      :act(:fill(parsed, Set.of(words[2..].map(word => "{word}"))))
    ["help"] => :ask(:help)
    ["look" | "l"] => :ask(:look)
    ["inspect" | "look" | "l", name] => :ask(:inspect(name))
    ["orders"] => :ask(:orders)
    ["books"] => :ask(:books)
    ["sample", name] => :ask(:sample(name))
    ["chart", name, measure] => :ask(:chart(name, parse_measure(measure)))
    ["say", _, ..] => :say(line.trim()["say".size..].trim())
    ["who"] => :who
    ["quit"] => :quit
    else => fail Misread { advice: help.advice(words.first()) }
  }
}

// `setting` is empty if the player gave none.
pub fn parse_device(kind: Str, setting: Str) -> Device fails Misread {
  match kind {
    "sieve" => :sieve(parse_opening(setting))
    "slot" => :slot(parse_opening(setting))
    "ramp" => :ramp(parse_percent(setting)
      else fail Misread { advice: "A ramp needs a roundness from 1 to 100." })
    "chute" | "bin" if setting.is_empty() => if kind == "bin" { :bin } else { :chute }
    "chute" | "bin" | "hopper" if not setting.is_empty() => fail Misread {
      advice: "A {kind} has no setting.",
    }
    else => fail Misread { advice: "You can build a sieve, a slot, a ramp, a chute or a bin." }
  }
}

fn parse_opening(text: Str) -> bead.Tenths fails Misread {
  bead.parse_millimeters(text)
    else fail Misread { advice: "An opening needs a size from 0.1 to 20.0 mm, such as 4.5." }
}

fn parse_percent(text: Str) -> Percent? { Percent.of(try text.trim_suffix("%").parse_digits(10)) }

fn parse_outlet(word: Str) -> Outlet fails Misread {
  Outlet.from_name(word)
    else fail Misread { advice: "The outlets are out, through, over, roll and slide." }
}

fn parse_measure(word: Str) -> Measure fails Misread {
  Measure.from_name(word)
    else fail Misread { advice: "You can chart length, width, thickness or roundness." }
}

fn parse_target(word: Str) -> Target {
  if word == "scrap" { :scrap } else { :part(word) }
}

fn new_name(word: Str) -> Name fails Misread {
  if parse_target(word) is :scrap { fail Misread { advice: "The name scrap is taken." } }
  Name.of(word) else fail Misread { advice: name.rule }
}
