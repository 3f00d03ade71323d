// The alerts about a pitcher's arm, and how a change to one game corrects them in others.
import ./helpers { League }

// Gran follows the Owls' pitching. Five pitches earn a day off, and ten earn three.
fn watched_league() -> League {
  var league = League.new()
  league.ok("league", "REST owls 5:1 10:3")
  league.ok("gran", "FOLLOW owls PITCHING")
  league
}

test "the warning and the limit count the day's earlier games, and SHOW doesn't" {
  var league = watched_league()
  league.host("fri", "2027-04-02 10:00", "F F F F")
  league.host("night", "2027-04-03 20:00", "HP=2 F")
  league.host("am", "2027-04-03 10:00", "F F F F F F")
  league.host("pm", "2027-04-03 14:00", "F")
  expect league.news("gran") == ""

  league.ok("sam", "PLAY pm 3 F SIDE SIDE F F F")
  expect league.news("gran").lines().filter(line => line.contains(" pm ")) == [
    "NOTICE pm owls near_limit (top 1) #1 Owl1 has thrown 8 of 10 pitches",
    "NOTICE pm owls at_limit (top 2) #1 Owl1 has reached the limit of 10 pitches",
  ]
  expect league.send("sam", "SHOW pm").contains("pitches owls 1 thrown 5\n")
}

test "a pitcher who is put in near the limit or at it gets one alert, before any pitch" {
  (earlier, alert) = each(
    (7, ""),
    (8, "NOTICE pm owls near_limit (top 1) #1 Owl1 has thrown 8 of 10 pitches"),
    (9, "NOTICE pm owls near_limit (top 1) #1 Owl1 has thrown 9 of 10 pitches"),
    (10, "NOTICE pm owls at_limit (top 1) #1 Owl1 has reached the limit of 10 pitches"),
    (11, "NOTICE pm owls at_limit (top 1) #1 Owl1 has reached the limit of 10 pitches"),
  )
  var league = watched_league()
  league.host("am", "2027-04-03 10:00", "F ".repeat(earlier))
  before = league.now()
  league.host("pm", "2027-04-03 14:00", "HP=1 HP=2 F")
  expect league.news("gran", before) == alert

  // Only the limit is repeated when they come back.
  taken_out = league.now()
  league.ok("sam", "PLAY pm 3 HP=1 HP=1 END")
  expect league.news("gran", taken_out)
    == if earlier >= 10 { alert.replace("top 1", "top 1, time 2") } else { "" }
}

test "a pitcher who comes back after reaching the limit is announced again, before any pitch" {
  var league = watched_league()
  league.ok("league", "GAME g foxes owls sam 4 3")
  league.play("AWAY=4,5 HOME=4,5 AP=1 HP=7 START F F F F HP=3 F")
  before = league.now()
  league.play("HP=7")
  expect league.news("gran", before)
    == "NOTICE g owls at_limit (top 1, time 2) #7 Owl7 has reached the limit of 4 pitches"
}

test "a resting pitcher is announced once, at START or when they're brought in, on either side" {
  var league = watched_league()
  league.ok("kim", "FOLLOW owls 2")
  league.host("sat", "2027-04-03 10:00", "F F F F F HP=2 F F F F F HP=3 F F F F F")
  before = league.now()
  league.ok("league", "GAME sun owls foxes sam 10 8")
  league.ok("league", "DATE sun 2027-04-04 10:00")
  league.ok("sam", "PLAY sun 1 AWAY=4,5 HOME=4,5 AP=3 AP=1 HP=1")
  expect league.now() == before

  league.ok("sam", "PLAY sun 2 START SIDE AP=2 AP=1 SIDE AP=2 END")
  second =
    "NOTICE sun owls needs_rest (bottom 1) #2 Owl2 needs rest, and can't pitch until 2027-04-05"
  expect league.news("kim", before) == second
  expect league.news("gran", before) == """
    NOTICE sun owls needs_rest (top 1) #1 Owl1 needs rest, and can't pitch until 2027-04-05
    {second}
    """
}

test "an undated game is alerted to nothing from other games" {
  var league = watched_league()
  league.host("am", "2027-04-03 10:00", "F ".repeat(10))
  before = league.now()
  league.ok("league", "GAME g owls foxes sam 10 8")
  league.play("{helpers.opening} SIDE F F F F F F F")
  expect league.news("gran", before) == ""
}

// ## Corrections

fn needs_rest(game: Str, back: Str) -> Text {
  "{game} owls needs_rest (top 1) #1 Owl1 needs rest, and can't pitch until {back}"
}

test "a game that's scored late amends the later ones, pitch by pitch" {
  var league = watched_league()
  league.host("sun", "2027-04-04 10:00", "END")
  league.host("tue", "2027-04-06 10:00", "")
  league.host("wed", "2027-04-07 10:00", "")
  league.host("sat", "2027-04-03 10:00", "F F F F")
  expect league.news("gran") == ""

  league.ok("sam", "PLAY sat 3 F")
  expect league.news("gran") == "AMEND {needs_rest("sun", "2027-04-05")}"

  before = league.now()
  league.ok("sam", "PLAY sat 4 F F F F F")
  expect league.news("gran", before) == """
    NOTICE sat owls near_limit (top 1) #1 Owl1 has thrown 8 of 10 pitches
    NOTICE sat owls at_limit (top 1) #1 Owl1 has reached the limit of 10 pitches
    RETRACT {needs_rest("sun", "2027-04-05")}
    AMEND {needs_rest("sun", "2027-04-07")}
    AMEND {needs_rest("tue", "2027-04-07")}
    """
}

test "a game that's moved takes its rest from one week to another, and owes none to itself" {
  var league = watched_league()
  league.host("a", "2027-04-03 10:00", "F F F F F")
  league.host("b", "2027-04-04 10:00", "")
  league.host("c", "2027-06-06 10:00", "")
  before = league.now()
  league.ok("league", "DATE a 2027-04-03 {each("10:00", "23:00")}")
  expect league.now() == before

  league.ok("league", "DATE a 2027-04-04 11:00")
  expect league.news("gran", before) == "RETRACT {needs_rest("b", "2027-04-05")}"

  moved = league.now()
  league.ok("league", "DATE a 2027-06-05 10:00")
  expect league.news("gran", moved) == "AMEND {needs_rest("c", "2027-06-07")}"
}

test "new steps reach all of a team's games, even the last of fourteen days off" {
  var league = watched_league()
  league.host("a", "2027-04-01 10:00", "F F")
  league.host("b", "2027-04-15 10:00", "")
  league.host("c", "2027-04-16 10:00", "")
  league.ok("league", "REST owls 2:14")
  league.ok("sam", "FIX a 2 F")
  league.ok("sam", "FIX a 2 F F F")
  league.ok("league", "REST owls 3:14")
  league.ok("league", "REST owls NONE")
  notice = needs_rest("b", "2027-04-16")
  expect league.news("gran") == "AMEND {notice}\nRETRACT {notice}\nAMEND {notice}\nRETRACT {notice}"
}

test "a warning keeps its number when it only moves from a pitch to before the first" {
  var league = watched_league()
  league.host("am", "2027-04-03 10:00", "F F F F F F F")
  league.host("pm", "2027-04-03 14:00", "F")
  before = league.now()
  league.ok("sam", "PLAY am 3 F")
  expect league.news("gran", before)
    == "NOTICE am owls near_limit (top 1) #1 Owl1 has thrown 8 of 10 pitches"
}

test "a new limit corrects a game's alerts, dated or not, even once it's over" {
  var league = watched_league()
  league.ok("league", "GAME g foxes owls sam 850 4")
  if each(false, true) { league.ok("league", "DATE g 2027-04-03 10:00") }
  league.play("AWAY=4,5 HOME=4,5 AP=1 HP=1 START F F F F F SIDE SIDE F F END")
  before = league.now()
  for _ in 0..2 { league.ok("league", "LIMIT g 6 4") }
  expect league.news("gran", before) == """
    RETRACT g owls near_limit (top 1) #1 Owl1 has thrown 4 of 850 pitches
    AMEND g owls near_limit (top 1) #1 Owl1 has thrown 4 of 6 pitches
    AMEND g owls at_limit (top 2) #1 Owl1 has reached the limit of 6 pitches
    """
  expect league.send("gran", "SHOW g").lines().has("limit 6 warn 4")
}
