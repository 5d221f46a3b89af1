// Turns what a player typed into a command.

pub type Command = look | say(message: Text) | who | quit

// A line that isn't a command, and what to tell the player about it.
pub data Misread { advice: Text }

pub fn parse(line: Str) -> Command fails Misread {
  // With a control character, such as CR or ESC, a message could pass for someone else's.
  if line.char_list().any(char => char.is_unsafe_to_print()) {
    fail Misread { advice: "That line has characters that can't be shown." }
  }

  lowered = line.lower_ascii()
  match lowered.words().list() {
    ["say", _, ..] => :say(line.trim()["say".size..].trim())
    ["look" | "l"] => :look
    ["who"] => :who
    ["quit"] => :quit
    else => fail Misread { advice: "That isn't a command." }
  }
}
