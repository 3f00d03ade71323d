// What people and things are called. Each is checked once, where it's read.

pub type UserId = Text where is_id(it)

fn is_id(text: Str) -> Bool {
  1 <= text.size <= 32 and text.bytes.all(c => c is 'a'..='z' | '0'..='9' | '-')
}
