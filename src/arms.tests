import ./helpers { League }

// Gran's line of ARMS for one of the Owls, without the jersey and the name.
fn League.arm(edit self, jersey: Int, day: Str) -> Text {
  line = @send("gran", "ARMS owls {day}").lines()[jersey]
  line.trim_prefix("{jersey} ").trim_suffix(" Owl{jersey}")
}

test "ARMS adds up each child's pitches in all of that day's games, and in no others" {
  var league = League.scheduled()
  league.play("{helpers.opening} SIDE F F F")
  league.host("am", "2027-04-03 10:00", "F F HP=2 F HP=1 F SIDE F F F F F")
  league.host("pm", "2027-04-03 23:59", "F F F F")
  league.host("sun", "2027-04-04 00:00", "F")
  expect [1, 2, 3][..].map(jersey => league.arm(jersey, "2027-04-03"))
    == ["thrown 7 rested", "thrown 1 rested", "thrown 0 rested"]
  expect league.arm(1, "2027-04-04") == "thrown 1 rested"
  expect league.send("uncle", "ARMS foxes 2027-04-03").starts_with("OK 9\n1 thrown 5 rested Fox1\n")
}

test "a game's pitches follow its date and its corrections" {
  var league = League.scheduled()
  league.play("{helpers.opening} SIDE F F F")
  for _ in 0..2 { league.ok("league", "DATE g 2027-04-03 10:00") }
  for _ in 0..2 { league.ok("sam", "PLAY g 2 F") }
  league.ok("league", "DATE g 2027-04-03 11:00")
  expect league.arm(1, "2027-04-03") == "thrown 4 rested"

  league.ok("league", "DATE g 2027-04-05 11:00")
  league.ok("sam", "FIX g 2 AP=2 F")
  expect league.arm(1, "2027-04-03") == "thrown 0 rested"
  expect league.arm(1, "2027-04-05") == "thrown 3 rested"
  expect league.arm(2, "2027-04-05") == "thrown 1 rested"

  league.ok("sam", "FIX g 1 ; 2")
  expect league.arm(1, "2027-04-05") == "thrown 0 rested"
}

test "ARMS is refused as ROSTER is" {
  var league = League.scheduled()
  for (user, line, rejection) in [
    ("sam", "ARMS owls 2027-04-03", "denied"),
    ("uncle", "ARMS owls 2027-04-03", "denied"),
    ("kim", "ARMS bats 2027-04-03", "denied"),
    ("league", "ARMS bats 2027-04-03", "no_team"),
    ("gran", "ARMS owls", "args"),
    ("gran", "ARMS owls 2027-02-29", "bad"),
  ] {
    expect league.send(user, line) == "ERR {rejection}"
  }
}

// ## Rest

test "a day's total earns rest on later days only, under the team's latest steps" {
  var league = League.new()
  league.host("am", "2027-04-03 10:00", "F F F SIDE F F F F F")
  league.host("pm", "2027-04-03 14:00", "F F")
  expect league.arm(1, "2027-04-04") == "thrown 0 rested"

  league.ok("league", "REST owls 3:1 5:2 6:3")
  expect [2, 3, 4, 5, 6][..].map(day => league.arm(1, "2027-04-0{day}")) == [
    "thrown 0 rested",
    "thrown 5 rested",
    "thrown 0 back 2027-04-06",
    "thrown 0 back 2027-04-06",
    "thrown 0 rested",
  ]
  expect not league.send("uncle", "ARMS foxes 2027-04-04").contains("back")

  league.ok("league", each("REST owls NONE", "REST owls 6:3"))
  expect league.arm(1, "2027-04-04") == "thrown 0 rested"
}

test "a pitch during rest counts, and the latest return holds" {
  var league = League.new()
  league.ok("league", "REST owls 1:1 3:5")
  league.host("sat", "2027-04-03 10:00", "F F F")
  league.host("mon", "2027-04-05 10:00", "F")
  expect league.arm(1, "2027-04-05") == "thrown 1 back 2027-04-09"
  expect league.arm(1, "2027-04-06") == "thrown 0 back 2027-04-09"

  league.host("thu", "2027-04-08 10:00", "F")
  expect league.arm(1, "2027-04-08") == "thrown 1 back 2027-04-09"
  expect league.arm(1, "2027-04-09") == "thrown 0 back 2027-04-10"
}

test "the longest rest crosses a leap day, and the ends of the calendar" {
  (pitched, last_day_off, back) = each(
    ("2028-02-20", "2028-03-05", "2028-03-06"),
    ("2000-01-01", "2000-01-15", "2000-01-16"),
    ("2099-12-30", "2099-12-31", "2100-01-14"),
  )
  var league = League.new()
  league.ok("league", "REST owls 1:14")
  league.host("a", "{pitched} 10:00", "F")
  expect league.arm(1, pitched) == "thrown 1 rested"
  expect league.arm(1, last_day_off) == "thrown 0 back {back}"
}

test "a REST is told why it's rejected" {
  var league = League.new()
  ten = "1:1 2:2 3:3 4:4 5:5 6:6 7:7 8:8 9:9 10:10"
  for steps in [ten, "999:14"] { league.ok("league", "REST owls {steps}") }
  for steps in [
    "{ten} 11:11",
    "0:1",
    "1000:1",
    "5:0",
    "5:15",
    "5:1 5:2",
    "5:2 6:2",
    "6:1 5:2",
    "5:2 6:1",
    "5",
    "5:",
    ":1",
    "5:1:2",
    "+5:1",
    "NONE 5:1",
    "5:1 NONE",
    "none",
  ] {
    expect (steps, league.send("league", "REST owls {steps}")) == (steps, "ERR bad")
  }

  expect league.send("league", "REST owls") == "ERR args"
  expect league.send("league", "REST bats {each("5:1", "NONE")}") == "ERR no_team"
  expect league.send("kim", "REST {each("owls", "bats")} 5:1") == "ERR denied"
}
