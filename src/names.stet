// The names that requests carry. Each one's form is part of its type, so it's checked once, where
// it's read from a request or from the disk.

// The name of a project.
pub type Name = Text where is_name(it)

fn is_name(text: Str) -> Bool {
  1 <= text.size <= 64 and text.bytes.all(c => is_name_byte(c))
}

fn is_name_byte(c: u8) -> Bool {
  c is 'a'..='z' | 'A'..='Z' | '0'..='9' | '.' | '_' | '-' | '+' | '~' | ':'
}
