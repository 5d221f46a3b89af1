// Turns what a player typed into a command.

pub type Command = who | quit

// A line that isn't a command, and what to tell the player about it.
pub data Misread { advice: Text }

pub fn parse(line: Str) -> Command fails Misread {
  lowered = line.lower_ascii()
  match lowered.words().list() {
    ["who"] => :who
    ["quit"] => :quit
    else => fail Misread { advice: "That isn't a command." }
  }
}
