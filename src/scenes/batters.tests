// Who is up, the heads-ups that say so, and the runs that they score.
import server/scenarios
import ./clients { heard, ok, receive, send, sends }
import ./leagues { with_example, with_full_rosters }

with scenarios

test "when the batter goes and the rest are reordered, a newcomer is up, or else the next who stays" {
  with_full_rosters(_ => {
    ok("league", "GAME a owls foxes sam 85 75")
    for play in ["1 AWAY=1,2,3,4 HOME=1,2,3,4 AP=1 HP=1 START", "2 GO", "3 AWAY=3,4,1"] {
      ok("sam", "PLAY a {play}")
    }

    board = send("sam", "SHOW a")
    expect board.lines().has("batter owls 3") and board.ends_with("\nlimit 85 warn 75")
    for (codes, batter) in [
      ("AWAY=9,3,4,1", 9),
      ("AWAY=1,9,4,3", 9),
      ("AWAY=3,4,1,9,8", 9),
      ("AWAY=1,2,3,4,5 GO AWAY=1,4,2,5", 4),
      // In these, the order holds or the batter stays.
      ("AWAY=9,3,4", 3),
      ("AWAY=1,3,4,9", 3),
      ("AWAY=1,3,4,2", 2),
    ] {
      sends("sam", "FIX a 3 {codes}", [])
      expect send("sam", "SHOW a").lines().has("batter owls {batter}")
    }
  })
}

// Starts a game at the Foxes with this order for the Owls. Gran is sent just this heads-up.
fn start_with(game: Str, order: Str, heads_up: Str) {
  ok("league", "GAME {game} owls foxes sam 85 75")
  sends("sam", "PLAY {game} 1 AWAY={order} HOME=1,2,3,4 AP=1 HP=1 START", [
    "NOTICE {game} {heads_up}",
  ])
}

const on_deck = "owls on_deck (top 1) #7 Mia is on deck"
const at_bat = "owls at_bat (top 1) #7 Mia is up to bat"

test "when a batter leaves during their turn, the count passes to whoever is up" {
  with_full_rosters(_ => {
    start_with("a", "1,7,3,4", on_deck)
    sends("sam", "PLAY a 2 S S AWAY=7,3,4 S", [
      "NOTICE a {at_bat}",
      "NOTICE a owls batted (top 1) #7 Mia strikes out",
    ])
    expect send("sam", "SHOW a").lines().has("batter owls 3")
  })
}

test "two lineups move the batter who is due up to the bottom of the order" {
  with_full_rosters(_ => {
    start_with("b", "1,7,3,4", on_deck)
    sends("sam", "PLAY b 2 GO", ["NOTICE b {at_bat}"])
    sends("sam", "PLAY b 3 AWAY=1,3,4 AWAY=1,3,4,7", ["RETRACT b {at_bat}"])
    expect send("sam", "SHOW b").lines().has("batter owls 3")
    sends("sam", "PLAY b 4 HR", [])
    sends("sam", "PLAY b 5 HR", ["NOTICE b {at_bat}"])
  })
}

test "a heads-up that a FIX makes true now is a notice, even if a pitch has followed it" {
  with_full_rosters(_ => {
    start_with("c", "7,2", at_bat)
    sends("sam", "PLAY c 2 B", [])
    sends("sam", "FIX c 2 HR HR B", [
      "AMEND c owls batted (top 1) #7 Mia hits a home run",
      "AMEND c owls scored (top 1) #7 Mia scores",
      "AMEND c owls on_deck (top 1, time 2) #7 Mia is on deck",
      "NOTICE c owls at_bat (top 1, time 2) #7 Mia is up to bat",
    ])
  })
}

test "a child is due up once in a half, even if they leave the lineup and come back" {
  with_full_rosters(_ => {
    ok("league", "GAME d foxes owls sam 85 75")
    sends("sam", "PLAY d 1 AWAY=1,2,3,4 HOME=7,2,3,4 AP=1 HP=1 START", [
      "NOTICE d owls due_up (top 1) #7 Mia is due to lead off after this half",
    ])
    sends("sam", "PLAY d 2 B HOME=9,2,3,4 B HOME=7,2,3,4 B", [])
  })
}

test "Gran hears once that Mia is on deck for each turn, whenever a late arrival came" {
  with_full_rosters(_ => {
    start_with("f", "1,7,3,4", on_deck)
    for play in ["2 B", "3 AWAY=1,9,7,3,4", "4 GO"] { sends("sam", "PLAY f {play}", []) }
    sends("sam", "FIX f 2 AWAY=1,9,7,3,4 ; 3 B", [])
    sends("sam", "PLAY f 5 1B", ["NOTICE f owls at_bat (top 1) #7 Mia is up to bat"])
    sends("sam", "PLAY f 6 GO", ["NOTICE f owls batted (top 1) #7 Mia grounds out"])
    sends("sam", "PLAY f 7 HR HR HR", ["NOTICE f owls on_deck (top 1, time 2) #7 Mia is on deck"])
  })
}

test "Gran knows of each of Mia's runs, however it's scored and whatever else she mutes" {
  with_full_rosters(_ => {
    ok("league", "GAME e owls foxes sam 85 75")
    for play in ["1 AWAY=7,2,3,4 HOME=1,2,3,4 AP=1 HP=1 START", "2 3B", "3 1B"] {
      ok("sam", "PLAY e {play}")
    }

    (triple, run) = ("e owls batted (top 1) #7 Mia triples", "e owls scored (top 1) #7 Mia scores")
    expect heard()
      == ["NOTICE e owls at_bat (top 1) #7 Mia is up to bat", "NOTICE {triple}", "NOTICE {run}"]
    ok("gran", "MUTE owls batted")
    sends("sam", "FIX e 2 HR", ["RETRACT {triple}"])
    sends("sam", "FIX e 2 GO", ["RETRACT {run}"])
    sends("sam", "FIX e 2 1B/B-H", ["AMEND {run}"])
    ok("gran", "UNMUTE owls batted")

    // The order comes round again.
    again = "(top 1, time 2) #7 Mia"
    sends("sam", "PLAY e 4 HR", ["NOTICE e owls on_deck {again} is on deck"])
    sends("sam", "PLAY e 5 GO", ["NOTICE e owls at_bat {again} is up to bat"])
    sends("sam", "PLAY e 6 GO", ["NOTICE e owls batted {again} grounds out"])
    sends("sam", "FIX e 6 HR", [
      "RETRACT e owls batted {again} grounds out",
      "AMEND e owls batted {again} hits a home run",
      "AMEND e owls scored {again} scores",
    ])
  })
}

test "a home run on the third out counts only once its run is written" {
  with_example(_ => {
    ok("league", "GAME sun owls foxes sam 85 75")
    ok("sam", "PLAY sun 1 AWAY=3,7 HOME=4,9 AP=3 HP=9 START")
    for line in ["PLAY sun 2 GO GO 1B", "PLAY sun 3 HR/1X"] { ok("sam", line) }
    home_run = "sun owls batted (top 1, time 2) #7 Mia hits a home run"
    expect receive("gran").lines().has("NOTICE 32 {home_run}, but the run doesn't count")
    expect send("sam", "SHOW sun").lines().has("away owls turns 4 out 3 on_base 0 scored 0 left 1")

    ok("sam", "FIX sun 3 HR/1X/B-H")
    expect receive("gran") == """
      RETRACT 37 32 {home_run}, but the run doesn't count
      AMEND 38 {home_run}
      AMEND 39 sun owls scored (top 1, time 2) #7 Mia scores
      """
    expect send("sam", "SHOW sun").lines().has("away owls turns 4 out 3 on_base 0 scored 1 left 0")
  })
}
