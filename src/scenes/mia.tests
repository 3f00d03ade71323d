// What the feed says when Mia, the Owls' 7, pitches in the top of an inning.

pub fn pitching(game: Str) -> Text { "{game} owls pitching (top 1) #7 Mia is pitching" }

pub fn near_limit(game: Str, thrown: Int, limit: Int) -> Text {
  "{game} owls near_limit (top 1) #7 Mia has thrown {thrown} of {limit} pitches"
}

pub fn at_limit(game: Str, limit: Int, when: Str = "top 1") -> Text {
  "{game} owls at_limit ({when}) #7 Mia has reached the limit of {limit} pitches"
}

pub fn needs_rest(game: Str, back: Str) -> Text {
  "{game} owls needs_rest (top 1) #7 Mia needs rest, and can't pitch until {back}"
}
