// The leagues that scenes start from.
import /src/main { with_server }
import ./clients { join, ok, receive, send }

pub data Tokens { sam: Text, gran: Text }

// Sam has started a game, and Gran follows the Owls' third batter. The journal has three entries.
pub fn with_game(scenario: fn(Tokens)) {
  with_server(() => {
    tokens = Tokens { sam: join("sam"), gran: join("gran") }
    for team in ["owls", "foxes"] {
      ok("league", "TEAM {team}")
      for at, name in ["Ana", "Ben", "Mia"] { ok("league", "PLAYER {team} {at + 1} {name}") }
    }

    ok("league", "APPROVE owls gran")
    ok("league", "GAME g owls foxes sam 85 75")
    ok("gran", "FOLLOW owls 3")
    ok("sam", "PLAY g 1 AWAY=1,2,3 HOME=1,2,3 AP=1 HP=1 START")
    scenario(tokens)
  })
}

pub const mia_on_deck = "NOTICE 7 g owls on_deck (top 1) #3 Mia is on deck"
pub const mia_at_bat = "NOTICE 9 g owls at_bat (top 1) #3 Mia is up to bat"

// README.md's example. Gran follows Mia, the Owls' 7, and is listening.
pub fn with_example(scenario: fn(Tokens)) {
  with_server(() => {
    tokens = Tokens { sam: join("sam"), gran: join("gran") }
    for line in [
      "TEAM owls",
      "PLAYER owls 3 Ana",
      "PLAYER owls 7 Mia",
      "TEAM foxes",
      "PLAYER foxes 4 Ben",
      "PLAYER foxes 9 Cy",
      "APPROVE owls gran",
      "GAME sat owls foxes sam 85 75",
    ] {
      ok("league", line)
    }

    ok("gran", "FOLLOW owls 7")
    expect send("gran", "LISTEN") == "OK 0"
    ok("sam", "PLAY sat 1 AWAY=3,7 HOME=4,9 AP=3 HP=9 START")
    for line in ["PLAY sat 2 B S GO", "PLAY sat 3 HR", "FIX sat 3 2B"] { ok("sam", line) }
    expect receive("gran") == example_feed("Mia")
    scenario(tokens)
  })
}

pub fn example_feed(name: Str) -> Text {
  """
    NOTICE 2 sat owls on_deck (top 1) #7 {name} is on deck
    NOTICE 6 sat owls at_bat (top 1) #7 {name} is up to bat
    NOTICE 8 sat owls batted (top 1) #7 {name} hits a home run
    NOTICE 9 sat owls scored (top 1) #7 {name} scores
    NOTICE 13 sat owls on_deck (top 1, time 2) #7 {name} is on deck
    RETRACT 14 8 sat owls batted (top 1) #7 {name} hits a home run
    RETRACT 15 9 sat owls scored (top 1) #7 {name} scores
    AMEND 18 sat owls batted (top 1) #7 {name} doubles
    """
}

// README.md's example, with both rosters filled with jerseys 1 to 9.
pub fn with_full_rosters(scenario: fn(Tokens)) {
  with_example(tokens => {
    for jersey in [1, 2, 4, 5, 6, 8, 9] { ok("league", "PLAYER owls {jersey} Kid") }
    for jersey in [1, 2, 3, 5, 6, 7, 8] { ok("league", "PLAYER foxes {jersey} Kid") }
    scenario(tokens)
  })
}

// An opening play for a game at the Owls.
pub const mia_pitches = "AWAY=1,2,3,4 HOME=1,2,3,4 AP=1 HP=7 START"
