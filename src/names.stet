// What people and things are called. Each is checked once, where it's read.

pub type UserId = Text where is_id(it)
pub type TeamId = Text where is_id(it)
pub type GameId = Text where is_id(it)

// A player is known by team and jersey number.
pub type Jersey = Int where 0 <= it <= 999
pub type PlayerName = Text where is_player_name(it)

fn is_id(text: Str) -> Bool {
  1 <= text.size <= 32 and text.bytes.all(c => c is 'a'..='z' | '0'..='9' | '-')
}

// A name is sent to other people, so it mustn't be able to start a line of its own.
fn is_player_name(text: Str) -> Bool {
  1 <= text.size <= 100 and text.chars.all(c => not c.is_unsafe_to_print() and c >= ' ')
}

// A leading zero is refused, or two children who wear 0 and 00 would be taken for one.
pub fn parse_jersey(word: Str) -> Jersey? {
  if word.size > 1 and word.starts_with("0") { return none }
  Jersey.of(try word.parse_digits(10))
}
