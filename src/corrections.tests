// Corrections, from the scorekeeper's FIX to what each family reads.
import ./helpers { League }

test "a correction sends only the differences" {
  var league = League.at_first_pitch()
  for topic in ["1", "LEAD"] { league.ok("gran", "FOLLOW owls {topic}") }
  for codes in ["B 2B", "2B", "GO GO GO"] { league.play(codes) }

  before = league.now()
  league.ok("sam", "FIX g 2 S 2B")
  expect league.now() == before

  league.ok("sam", "FIX g 2 S 1B")
  expect league.news("gran", before) == """
    RETRACT g owls batted (top 1) #1 Owl1 doubles
    RETRACT g owls scored (top 1) #1 Owl1 scores
    RETRACT g owls lead (top 1) owls lead 1-0
    AMEND g owls batted (top 1) #1 Owl1 singles
    """
}

test "a correction that brings a player up now is a notice, and not an amendment" {
  var league = League.at_first_pitch()
  league.ok("gran", "FOLLOW owls 3")
  league.play("B")
  league.ok("sam", "FIX g 2 GO GO")
  expect league.news("gran") == """
    AMEND g owls on_deck (top 1) #3 Owl3 is on deck
    NOTICE g owls at_bat (top 1) #3 Owl3 is up to bat
    """
}

test "a retraction goes to whoever got the notice, and not to whoever follows now" {
  var league = League.at_first_pitch()
  league.ok("gran", "FOLLOW owls LEAD")
  league.play("HR")
  league.ok("gran", "UNFOLLOW owls LEAD")
  league.ok("kim", "FOLLOW owls LEAD")

  before = league.now()
  league.ok("sam", "FIX g 2 F")
  expect league.news("gran", before) == "RETRACT g owls lead (top 1) owls lead 1-0"
  expect league.news("kim") == ""
}

test "when a child singles twice in a half, correcting the first retracts the first" {
  var league = League.at_first_pitch()
  league.ok("gran", "FOLLOW owls 1")
  league.play("1B")
  league.ok("gran", "UNFOLLOW owls 1")
  league.play("HR HR HR HR HR")
  league.ok("kim", "FOLLOW owls 1")
  league.play("1B")

  before = league.now()
  league.ok("sam", "FIX g 2 E")
  expect league.news("gran", before) == "RETRACT g owls batted (top 1) #1 Owl1 singles"
  expect league.news("kim", before) == "AMEND g owls batted (top 1) #1 Owl1 reaches on an error"
}

test "a missed pitching change moves the pitches, and withdraws the warning" {
  var league = League.at_first_pitch()
  league.ok("uncle", "FOLLOW foxes PITCHING")
  for codes in ["F F F F", "F F F F"] { league.play(codes) }
  league.ok("sam", "FIX g 3 HP=8 F F F F")
  expect league.news("uncle").lines().last()
    == "RETRACT g foxes near_limit (top 1) #9 Fox9 has thrown 8 of 10 pitches"
  expect league.send("sam", "SHOW g")
    .ends_with("foxes 9 thrown 4\npitches foxes 8 thrown 4\nlimit 10 warn 8")
}

test "a correction that breaks a later play is refused, unless it mends that one too" {
  var league = League.at_first_pitch()
  for codes in ["1B", "B", "1-2"] { league.play(codes) }
  before = league.now()
  expect league.send("sam", "FIX g 2 GO") == "ERR illegal 4 1-2 no_runner"
  expect league.now() == before

  league.ok("sam", "FIX g 2 GO ; 4")
  expect league.send("sam", "PLAYS g").ends_with("\n2 GO\n3 B\n4")
}

test "a saved notice of a home run that didn't count keeps its number, whatever its words were" {
  var league = League.at_first_pitch()
  league.ok("gran", "FOLLOW owls 4")
  league.play("GO GO 1B HR/1X")
  before = league.now()

  // Data folders hold it in this form, so a replay that gave any other would retract it.
  expect league.state.journal.entries_after("owls", 0, 100)
    .any(((_, entry)) => entry.notice.news == :player(4, :batted(:home_run, :base(3))))

  league.play("B")
  league.ok("sam", "FIX g 3 S")
  expect league.news("gran", before) == ""
}

test "a game that was ended by mistake can go on" {
  var league = League.at_first_pitch()
  league.ok("gran", "FOLLOW owls LEAD")
  league.play("END")
  league.ok("sam", "FIX g 2")
  league.play("B")
  expect league.news("gran").ends_with("RETRACT g owls final (game over) owls tie 0-0")
}

test "a FIX is told why it's rejected" {
  var league = League.at_first_pitch()
  expect league.send(each("kim", "league"), "FIX g 1") == "ERR denied"
  for (line, rejection) in [
    ("FIX g", "args"),
    ("FIX g 1 ;", "args"),
    ("FIX g B", "bad"),
    ("FIX g 1 ; 1", "bad"),
    ("FIX g 2 B", "no_play"),
    ("FIX h 1", "denied"),
  ] {
    expect league.send("sam", line) == "ERR {rejection}"
  }
}
