import ./helpers { League }

// Gran's line of ARMS for one of the Owls, without the jersey and the name.
fn League.arm(edit self, jersey: Int, day: Str) -> Text {
  line = @send("gran", "ARMS owls {day}").lines()[jersey]
  line.trim_prefix("{jersey} ").trim_suffix(" Owl{jersey}")
}

test "ARMS adds up each child's pitches in all of that day's games, and in no others" {
  var league = League.scheduled()
  league.play("{helpers.opening} SIDE F F F")
  league.host("am", "2027-04-03 10:00", "F F HP=2 F HP=1 F SIDE F F F F F")
  league.host("pm", "2027-04-03 23:59", "F F F F")
  league.host("sun", "2027-04-04 00:00", "F")
  expect [1, 2, 3][..].map(jersey => league.arm(jersey, "2027-04-03"))
    == ["thrown 7 rested", "thrown 1 rested", "thrown 0 rested"]
  expect league.arm(1, "2027-04-04") == "thrown 1 rested"
  expect league.send("uncle", "ARMS foxes 2027-04-03").starts_with("OK 9\n1 thrown 5 rested Fox1\n")
}

test "a game's pitches follow its date and its corrections" {
  var league = League.scheduled()
  league.play("{helpers.opening} SIDE F F F")
  for _ in 0..2 { league.ok("league", "DATE g 2027-04-03 10:00") }
  for _ in 0..2 { league.ok("sam", "PLAY g 2 F") }
  league.ok("league", "DATE g 2027-04-03 11:00")
  expect league.arm(1, "2027-04-03") == "thrown 4 rested"

  league.ok("league", "DATE g 2027-04-05 11:00")
  league.ok("sam", "FIX g 2 AP=2 F")
  expect league.arm(1, "2027-04-03") == "thrown 0 rested"
  expect league.arm(1, "2027-04-05") == "thrown 3 rested"
  expect league.arm(2, "2027-04-05") == "thrown 1 rested"

  league.ok("sam", "FIX g 1 ; 2")
  expect league.arm(1, "2027-04-05") == "thrown 0 rested"
}

test "ARMS is refused as ROSTER is" {
  var league = League.scheduled()
  for (user, line, rejection) in [
    ("sam", "ARMS owls 2027-04-03", "denied"),
    ("uncle", "ARMS owls 2027-04-03", "denied"),
    ("kim", "ARMS bats 2027-04-03", "denied"),
    ("league", "ARMS bats 2027-04-03", "no_team"),
    ("gran", "ARMS owls", "args"),
    ("gran", "ARMS owls 2027-02-29", "bad"),
  ] {
    expect league.send(user, line) == "ERR {rejection}"
  }
}
