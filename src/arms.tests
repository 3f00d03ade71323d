import ./helpers { League }

// Gran's line of ARMS for one of the Owls, without the jersey and the name.
fn League.arm(edit self, jersey: Int, day: Str) -> Text {
  line = @send("gran", "ARMS owls {day}").lines()[jersey]
  line.trim_prefix("{jersey} ").trim_suffix(" Owl{jersey}")
}

test "ARMS adds up each child's pitches in all of that day's games, and in no others" {
  var league = League.scheduled()
  league.play("{helpers.opening} SIDE F F F")
  league.host("am", "2027-04-03 10:00", "F F HP=2 F HP=1 F SIDE F F F F F")
  league.host("pm", "2027-04-03 23:59", "F F F F")
  league.host("sun", "2027-04-04 00:00", "F")
  expect [1, 2, 3][..].map(jersey => league.arm(jersey, "2027-04-03"))
    == ["thrown 7 rested", "thrown 1 rested", "thrown 0 rested"]
  expect league.arm(1, "2027-04-04") == "thrown 1 rested"
  expect league.send("uncle", "ARMS foxes 2027-04-03").starts_with("OK 9\n1 thrown 5 rested Fox1\n")
}

test "a game's pitches follow its date and its corrections" {
  var league = League.scheduled()
  league.play("{helpers.opening} SIDE F F F")
  for _ in 0..2 { league.ok("league", "DATE g 2027-04-03 10:00") }
  for _ in 0..2 { league.ok("sam", "PLAY g 2 F") }
  league.ok("league", "DATE g 2027-04-03 11:00")
  expect league.arm(1, "2027-04-03") == "thrown 4 rested"

  league.ok("league", "DATE g 2027-04-05 11:00")
  league.ok("sam", "FIX g 2 AP=2 F")
  expect league.arm(1, "2027-04-03") == "thrown 0 rested"
  expect league.arm(1, "2027-04-05") == "thrown 3 rested"
  expect league.arm(2, "2027-04-05") == "thrown 1 rested"

  league.ok("sam", "FIX g 1 ; 2")
  expect league.arm(1, "2027-04-05") == "thrown 0 rested"
}

test "ARMS is refused as ROSTER is" {
  var league = League.scheduled()
  for (user, line, rejection) in [
    ("sam", "ARMS owls 2027-04-03", "denied"),
    ("uncle", "ARMS owls 2027-04-03", "denied"),
    ("kim", "ARMS bats 2027-04-03", "denied"),
    ("league", "ARMS bats 2027-04-03", "no_team"),
    ("gran", "ARMS owls", "args"),
    ("gran", "ARMS owls 2027-02-29", "bad"),
  ] {
    expect league.send(user, line) == "ERR {rejection}"
  }
}

// ## Rest

test "a day's total earns rest on later days only, under the team's latest steps" {
  var league = League.new()
  league.host("am", "2027-04-03 10:00", "F F F SIDE F F F F F")
  league.host("pm", "2027-04-03 14:00", "F F")
  expect league.arm(1, "2027-04-04") == "thrown 0 rested"

  league.ok("league", "REST owls 3:1 5:2 6:3")
  expect [2, 3, 4, 5, 6][..].map(day => league.arm(1, "2027-04-0{day}")) == [
    "thrown 0 rested",
    "thrown 5 rested",
    "thrown 0 back 2027-04-06",
    "thrown 0 back 2027-04-06",
    "thrown 0 rested",
  ]
  expect not league.send("uncle", "ARMS foxes 2027-04-04").contains("back")

  league.ok("league", each("REST owls NONE", "REST owls 6:3"))
  expect league.arm(1, "2027-04-04") == "thrown 0 rested"
}

test "a pitch during rest counts, and the latest return holds" {
  var league = League.new()
  league.ok("league", "REST owls 1:1 3:5")
  league.host("sat", "2027-04-03 10:00", "F F F")
  league.host("mon", "2027-04-05 10:00", "F")
  expect league.arm(1, "2027-04-05") == "thrown 1 back 2027-04-09"
  expect league.arm(1, "2027-04-06") == "thrown 0 back 2027-04-09"

  league.host("thu", "2027-04-08 10:00", "F")
  expect league.arm(1, "2027-04-08") == "thrown 1 back 2027-04-09"
  expect league.arm(1, "2027-04-09") == "thrown 0 back 2027-04-10"
}

test "the longest rest crosses a leap day, and the ends of the calendar" {
  (pitched, last_day_off, back) = each(
    ("2028-02-20", "2028-03-05", "2028-03-06"),
    ("2000-01-01", "2000-01-15", "2000-01-16"),
    ("2099-12-30", "2099-12-31", "2100-01-14"),
  )
  var league = League.new()
  league.ok("league", "REST owls 1:14")
  league.host("a", "{pitched} 10:00", "F")
  expect league.arm(1, pitched) == "thrown 1 rested"
  expect league.arm(1, last_day_off) == "thrown 0 back {back}"
}

test "a REST is told why it's rejected" {
  var league = League.new()
  ten = "1:1 2:2 3:3 4:4 5:5 6:6 7:7 8:8 9:9 10:10"
  for steps in [ten, "999:14"] { league.ok("league", "REST owls {steps}") }
  for steps in [
    "{ten} 11:11",
    "0:1",
    "1000:1",
    "5:0",
    "5:15",
    "5:1 5:2",
    "5:2 6:2",
    "6:1 5:2",
    "5:2 6:1",
    "5",
    "5:",
    ":1",
    "5:1:2",
    "+5:1",
    "NONE 5:1",
    "5:1 NONE",
    "none",
  ] {
    expect (steps, league.send("league", "REST owls {steps}")) == (steps, "ERR bad")
  }

  expect league.send("league", "REST owls") == "ERR args"
  expect league.send("league", "REST bats {each("5:1", "NONE")}") == "ERR no_team"
  expect league.send("kim", "REST {each("owls", "bats")} 5:1") == "ERR denied"
}

// ## Alerts

// Gran follows the Owls' pitching. Five pitches earn a day off, and ten earn three.
fn watched_league() -> League {
  var league = League.new()
  league.ok("league", "REST owls 5:1 10:3")
  league.ok("gran", "FOLLOW owls PITCHING")
  league
}

test "the warning and the limit count the day's earlier games, and SHOW doesn't" {
  var league = watched_league()
  league.host("fri", "2027-04-02 10:00", "F F F F")
  league.host("night", "2027-04-03 20:00", "HP=2 F")
  league.host("am", "2027-04-03 10:00", "F F F F F F")
  league.host("pm", "2027-04-03 14:00", "F")
  expect league.news("gran") == ""

  league.ok("sam", "PLAY pm 3 F SIDE SIDE F F F")
  expect league.news("gran").lines().filter(line => line.contains(" pm ")) == [
    "NOTICE pm owls near_limit (top 1) #1 Owl1 has thrown 8 of 10 pitches",
    "NOTICE pm owls at_limit (top 2) #1 Owl1 has reached the limit of 10 pitches",
  ]
  expect league.send("sam", "SHOW pm").contains("pitches owls 1 thrown 5\n")
}

test "a pitcher who is put in near the limit or at it gets one alert, before any pitch" {
  (earlier, alert) = each(
    (7, ""),
    (8, "NOTICE pm owls near_limit (top 1) #1 Owl1 has thrown 8 of 10 pitches"),
    (9, "NOTICE pm owls near_limit (top 1) #1 Owl1 has thrown 9 of 10 pitches"),
    (10, "NOTICE pm owls at_limit (top 1) #1 Owl1 has reached the limit of 10 pitches"),
    (11, "NOTICE pm owls at_limit (top 1) #1 Owl1 has reached the limit of 10 pitches"),
  )
  var league = watched_league()
  league.host("am", "2027-04-03 10:00", "F ".repeat(earlier))
  before = league.now()
  league.host("pm", "2027-04-03 14:00", "HP=1 HP=2 F")
  expect league.news("gran", before) == alert

  // Only the limit is repeated when they come back.
  taken_out = league.now()
  league.ok("sam", "PLAY pm 3 HP=1 HP=1 END")
  expect league.news("gran", taken_out)
    == if earlier >= 10 { alert.replace("top 1", "top 1, time 2") } else { "" }
}

test "a pitcher who comes back after reaching the limit is announced again, before any pitch" {
  var league = watched_league()
  league.ok("league", "GAME g foxes owls sam 4 3")
  league.play("AWAY=4,5 HOME=4,5 AP=1 HP=7 START F F F F HP=3 F")
  before = league.now()
  league.play("HP=7")
  expect league.news("gran", before)
    == "NOTICE g owls at_limit (top 1, time 2) #7 Owl7 has reached the limit of 4 pitches"
}

test "a resting pitcher is announced once, at START or when they're brought in, on either side" {
  var league = watched_league()
  league.ok("kim", "FOLLOW owls 2")
  league.host("sat", "2027-04-03 10:00", "F F F F F HP=2 F F F F F HP=3 F F F F F")
  before = league.now()
  league.ok("league", "GAME sun owls foxes sam 10 8")
  league.ok("league", "DATE sun 2027-04-04 10:00")
  league.ok("sam", "PLAY sun 1 AWAY=4,5 HOME=4,5 AP=3 AP=1 HP=1")
  expect league.now() == before

  league.ok("sam", "PLAY sun 2 START SIDE AP=2 AP=1 SIDE AP=2 END")
  second =
    "NOTICE sun owls needs_rest (bottom 1) #2 Owl2 needs rest, and can't pitch until 2027-04-05"
  expect league.news("kim", before) == second
  expect league.news("gran", before) == """
    NOTICE sun owls needs_rest (top 1) #1 Owl1 needs rest, and can't pitch until 2027-04-05
    {second}
    """
}

test "an undated game is alerted to nothing from other games" {
  var league = watched_league()
  league.host("am", "2027-04-03 10:00", "F ".repeat(10))
  before = league.now()
  league.ok("league", "GAME g owls foxes sam 10 8")
  league.play("{helpers.opening} SIDE F F F F F F F")
  expect league.news("gran", before) == ""
}

// ## Corrections

fn needs_rest(game: Str, back: Str) -> Text {
  "{game} owls needs_rest (top 1) #1 Owl1 needs rest, and can't pitch until {back}"
}

test "a game that's scored late amends the later ones, pitch by pitch" {
  var league = watched_league()
  league.host("sun", "2027-04-04 10:00", "END")
  league.host("tue", "2027-04-06 10:00", "")
  league.host("wed", "2027-04-07 10:00", "")
  league.host("sat", "2027-04-03 10:00", "F F F F")
  expect league.news("gran") == ""

  league.ok("sam", "PLAY sat 3 F")
  expect league.news("gran") == "AMEND {needs_rest("sun", "2027-04-05")}"

  before = league.now()
  league.ok("sam", "PLAY sat 4 F F F F F")
  expect league.news("gran", before) == """
    NOTICE sat owls near_limit (top 1) #1 Owl1 has thrown 8 of 10 pitches
    NOTICE sat owls at_limit (top 1) #1 Owl1 has reached the limit of 10 pitches
    RETRACT {needs_rest("sun", "2027-04-05")}
    AMEND {needs_rest("sun", "2027-04-07")}
    AMEND {needs_rest("tue", "2027-04-07")}
    """
}

test "a game that's moved takes its rest from one week to another, and owes none to itself" {
  var league = watched_league()
  league.host("a", "2027-04-03 10:00", "F F F F F")
  league.host("b", "2027-04-04 10:00", "")
  league.host("c", "2027-06-06 10:00", "")
  before = league.now()
  league.ok("league", "DATE a 2027-04-03 {each("10:00", "23:00")}")
  expect league.now() == before

  league.ok("league", "DATE a 2027-04-04 11:00")
  expect league.news("gran", before) == "RETRACT {needs_rest("b", "2027-04-05")}"

  moved = league.now()
  league.ok("league", "DATE a 2027-06-05 10:00")
  expect league.news("gran", moved) == "AMEND {needs_rest("c", "2027-06-07")}"
}

test "new steps reach all of a team's games, even the last of fourteen days off" {
  var league = watched_league()
  league.host("a", "2027-04-01 10:00", "F F")
  league.host("b", "2027-04-15 10:00", "")
  league.host("c", "2027-04-16 10:00", "")
  league.ok("league", "REST owls 2:14")
  league.ok("sam", "FIX a 2 F")
  league.ok("sam", "FIX a 2 F F F")
  league.ok("league", "REST owls 3:14")
  league.ok("league", "REST owls NONE")
  notice = needs_rest("b", "2027-04-16")
  expect league.news("gran") == "AMEND {notice}\nRETRACT {notice}\nAMEND {notice}\nRETRACT {notice}"
}

test "a warning keeps its number when it only moves from a pitch to before the first" {
  var league = watched_league()
  league.host("am", "2027-04-03 10:00", "F F F F F F F")
  league.host("pm", "2027-04-03 14:00", "F")
  before = league.now()
  league.ok("sam", "PLAY am 3 F")
  expect league.news("gran", before)
    == "NOTICE am owls near_limit (top 1) #1 Owl1 has thrown 8 of 10 pitches"
}

test "a new limit corrects a game's alerts, dated or not, even once it's over" {
  var league = watched_league()
  league.ok("league", "GAME g foxes owls sam 850 4")
  if each(false, true) { league.ok("league", "DATE g 2027-04-03 10:00") }
  league.play("AWAY=4,5 HOME=4,5 AP=1 HP=1 START F F F F F SIDE SIDE F F END")
  before = league.now()
  for _ in 0..2 { league.ok("league", "LIMIT g 6 4") }
  expect league.news("gran", before) == """
    RETRACT g owls near_limit (top 1) #1 Owl1 has thrown 4 of 850 pitches
    AMEND g owls near_limit (top 1) #1 Owl1 has thrown 4 of 6 pitches
    AMEND g owls at_limit (top 2) #1 Owl1 has reached the limit of 6 pitches
    """
  expect league.send("gran", "SHOW g").lines().has("limit 6 warn 4")
}
