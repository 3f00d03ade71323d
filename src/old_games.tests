// Games that were saved under older rules, and whose plays now mean something else.
import ./helpers { League }

test "a saved play that has become illegal doesn't stop an earlier game from being scored" {
  var league = League.new()
  league.host("am", "2027-04-03 10:00", "")
  league.host("pm", "2027-04-03 14:00", "F")
  league.saved_as("pm", 2, "F 1-2")
  league.ok("sam", "PLAY am 2 F")
}

test "a pinch runner who is now the one who singled is refused until a FIX, and nothing else is" {
  var league = League.new()
  for jersey in [3, 4] { league.ok("gran", "FOLLOW owls {jersey}") }
  for (game, time) in [("x", "10:00"), ("y", "14:00")] {
    league.ok("league", "GAME {game} owls foxes sam 85 75")
    league.ok("league", "DATE {game} 2027-04-03 {time}")
    league.ok("sam", "PLAY {game} 1 AWAY=1,2,3,4 HOME=1,2,3,4 AP=1 HP=1 START")
  }

  for play in ["2 GO AWAY=1,4 AWAY=3,4,1 1B", "3 R1=3"] { league.ok("sam", "PLAY y {play}") }
  league.saved_as("y", 2, "GO AWAY=3,4,1 1B")
  before = league.now()

  expect league.send("sam", "SHOW y") == "ERR illegal 3 R1=3 already_on_base"
  league.ok("sam", "PLAY x 2 F")
  league.ok("league", "REST foxes 1:1")
  expect league.send("league", "ARMS foxes 2027-04-03").lines()[1] == "1 thrown 3 rested Fox1"
  expect league.news("gran", before) == ""

  league.ok("sam", "FIX y 3")
  expect league.send("sam", "SHOW y").contains("\nbatter owls 4\nrunner owls 3 base 1\n")
  expect league.news("gran", before) == """
    RETRACT y owls batted (top 1) #4 Owl4 singles
    RETRACT y owls on_deck (top 1) #3 Owl3 is on deck
    AMEND y owls at_bat (top 1) #3 Owl3 is up to bat
    AMEND y owls on_deck (top 1) #4 Owl4 is on deck
    AMEND y owls batted (top 1) #3 Owl3 singles
    """
}
