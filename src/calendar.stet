// When games are played. These are the league's own dates and times, with no time zone.
import time
import ./names { GameId }

// A date from 2000 to 2099, as a count of days since 1970.
pub type Day = Int where 10_957 <= it <= 47_481

pub type Minute = Int where 0 <= it < 1_440  // since midnight

pub data GameTime { day: Day, minute: Minute }

// A game's place in the season. Games go in order of date, time and then name.
pub data Slot { day: Day, minute: Minute, game: GameId }

pub Slot is Ordered

pub fn GameTime.slot(self, game: GameId) -> Slot { Slot { day: @day, minute: @minute, game } }

pub fn parse_day(word: Str) -> Day? { Day.of((try time.Date.parse(word)).day_number()) }

pub fn parse_minute(word: Str) -> Minute? {
  if word.size != "HH:MM".size { return none }
  clock = try time.TimeOfDay.parse(word)
  Minute.of(Int(clock.hour) * 60 + clock.minute)
}

pub fn day_text(day: time.DayNumber) -> Text { "{time.Date.from_day_number(day)}" }

pub fn GameTime.text(self) -> Text {
  "{day_text(@day)} {(@minute / 60).zero_pad(2)}:{(@minute % 60).zero_pad(2)}"
}
