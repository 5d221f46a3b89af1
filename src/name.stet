// The names of players and parts. Everyone sees them, so they can't pass for anything else.

pub const rule = "A name is 1 to 12 letters, digits or dashes, and starts with a letter."

pub type Name = Text where is_name(it)

pub fn is_name(text: Str) -> Bool {
  text.size <= 12
    and text.get(0) is some('a'..='z')
    and text.bytes.all(byte => byte is 'a'..='z' | '0'..='9' | '-')
}

expect is_name("a") and is_name("fine-sieve-2")
expect not is_name(each("", "2nd", "-", "Ann", "a b", "é", "thirteen-long"))
