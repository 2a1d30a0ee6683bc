// Who is playing.

// The name as it was typed.
pub type Name = Text where is_name(it), "has to be 1 to 12 letters A to Z or digits"

pub const guest: Name = "Guest"

fn is_name(text: Str) -> Bool {
  1 <= text.size <= 12 and text.bytes.all(byte => byte is 'A'..='Z' | 'a'..='z' | '0'..='9')
}

test "a name is 1 to 12 letters A to Z or digits" {
  expect is_name(each("A", "7", "Amira", "azAZ09", "Abcdefghijkl"))
  expect not is_name(each("", "Abcdefghijklm", "../Ben", "Ben Ali", "Zoë", "a_b", "Ben\n"))
}
