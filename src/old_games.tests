// Games that were saved under older rules, and whose plays now mean something else.
import ./helpers { League }

test "a saved play that has become illegal doesn't stop an earlier game from being scored" {
  var league = League.new()
  league.host("am", "2027-04-03 10:00", "")
  league.host("pm", "2027-04-03 14:00", "F")
  league.saved_as("pm", 2, "F 1-2")
  league.ok("sam", "PLAY am 2 F")
}

test "a pinch runner who is now the one who singled is refused until a FIX, and nothing else is" {
  var league = League.new()
  for jersey in [3, 4] { league.ok("gran", "FOLLOW owls {jersey}") }
  for (game, time) in [("x", "10:00"), ("y", "14:00")] {
    league.ok("league", "GAME {game} owls foxes sam 85 75")
    league.ok("league", "DATE {game} 2027-04-03 {time}")
    league.ok("sam", "PLAY {game} 1 AWAY=1,2,3,4 HOME=1,2,3,4 AP=1 HP=1 START")
  }

  for play in ["2 GO AWAY=1,4 AWAY=3,4,1 1B", "3 R1=3"] { league.ok("sam", "PLAY y {play}") }
  league.saved_as("y", 2, "GO AWAY=3,4,1 1B")
  before = league.now()

  expect league.send("sam", "SHOW y") == "ERR illegal 3 R1=3 already_on_base"
  league.ok("sam", "PLAY x 2 F")
  league.ok("league", "REST foxes 1:1")
  expect league.send("league", "ARMS foxes 2027-04-03").lines()[1] == "1 thrown 3 rested Fox1"
  expect league.news("gran", before) == ""

  league.ok("sam", "FIX y 3")
  expect league.send("sam", "SHOW y").contains("\nbatter owls 4\nrunner owls 3 base 1\n")
  expect league.news("gran", before) == """
    RETRACT y owls batted (top 1) #4 Owl4 singles
    RETRACT y owls on_deck (top 1) #3 Owl3 is on deck
    AMEND y owls at_bat (top 1) #3 Owl3 is up to bat
    AMEND y owls on_deck (top 1) #4 Owl4 is on deck
    AMEND y owls batted (top 1) #3 Owl3 singles
    """
}

// Gran was told of a triple in the first inning, which now reads as a home run.
fn with_old_home_run() -> League {
  var league = League.at_first_pitch()
  for jersey in [1, 2] { league.ok("gran", "FOLLOW owls {jersey}") }
  league.play("3B SIDE SIDE")
  league.saved_as("g", 2, "HR SIDE SIDE")
  league
}

const differences = """
  RETRACT g owls batted (top 1) #1 Owl1 triples
  AMEND g owls batted (top 1) #1 Owl1 hits a home run
  AMEND g owls scored (top 1) #1 Owl1 scores
  """

test "a saved game's differences go out once, with the next request that changes it" {
  var league = with_old_home_run()
  before = league.now()
  expect league.send("gran", "SHOW g").contains("scored 1")
  expect league.now() == before

  (user, line) = each(
    ("sam", "PLAY g 3 B"),
    ("sam", "PLAY g 2 HR SIDE SIDE"),
    ("sam", "FIX g 2 B HR SIDE SIDE"),
    ("league", "DATE g 2027-04-03 10:00"),
    ("league", "LIMIT g 85 75"),
  )
  for _ in 0..2 { league.ok(user, line) }
  expect league.news("gran", before) == differences
}

test "beside a saved game's differences, only the new play is told as having just happened" {
  var league = with_old_home_run()
  before = league.now()
  league.play("2B")
  expect league.news("gran", before)
    == "{differences}\nNOTICE g owls batted (top 2) #2 Owl2 doubles"
}
