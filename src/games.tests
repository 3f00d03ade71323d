import ./helpers { League }

test "a play that's sent twice counts once" {
  var league = League.at_first_pitch()
  for line in ["PLAY g 2 B S", "PLAY g 3 B", "PLAY g 2 B  S", "PLAY g 3 B"] {
    league.ok("sam", line)
  }

  expect league.send("sam", "SHOW g").contains("count 2-1")
  expect league.send("sam", "PLAYS g").ends_with("START\n2 B S\n3 B")
}

test "a play that can't have happened is refused whole" {
  var league = League.at_first_pitch()
  expect league.send("sam", "PLAY g 2 B 1B 2-3") == "ERR illegal 2 2-3 no_runner"
  expect league.send("sam", "PLAY g 2 B 5B") == "ERR illegal 2 5B misspelled"
  expect league.send("sam", "PLAY g 2 HP=10") == "ERR illegal 2 HP=10 not_on_roster"
  expect league.send("sam", "SHOW g").contains("count 0-0\nplays 1\n")
}

test "the league can hand a game to another scorekeeper" {
  var league = League.at_first_pitch()
  league.ok("league", "SCORER g kim")
  expect league.send("sam", "PLAY g 2 B") == "ERR denied"
  league.ok("kim", "PLAY g 2 B")
}

test "a date and a time have to be real, and written in full" {
  var league = League.scheduled()
  for day in ["2027-02-29", "2027-04-31", "1999-12-31", "2100-01-01", "2027-4-3", "20270403"] {
    expect (day, league.send("league", "DATE g {day} 10:00")) == (day, "ERR bad")
  }

  for clock in ["24:00", "10:60", "9:00", "+9:00", "10:00:00", "1000", "10.00"] {
    expect (clock, league.send("league", "DATE g 2027-04-03 {clock}")) == (clock, "ERR bad")
  }
}

test "a game holds 2,000 codes" {
  var league = League.at_first_pitch()
  league.play("F ".repeat(1_995))
  expect league.send("sam", "PLAY g 3 F") == "ERR full"
}

test "a request about a game is told why it's rejected" {
  var league = League.at_first_pitch()
  for (user, line, rejection) in [
    ("kim", "GAME h owls foxes kim 85 75", "denied"),
    ("league", "GAME g owls foxes kim 85 75", "exists"),
    ("league", "GAME h owls owls kim 85 75", "bad"),
    ("league", "GAME h owls foxes kim 85 85", "bad"),
    ("league", "GAME h owls foxes kim 85 0", "bad"),
    ("league", "GAME h bats foxes kim 85 75", "no_team"),
    ("league", "GAME h owls bats kim 85 75", "no_team"),
    ("league", "GAME h owls foxes nobody 85 75", "no_account"),
    ("kim", "SCORER g kim", "denied"),
    ("league", "SCORER g nobody", "no_account"),
    ("league", "SCORER h kim", "no_game"),
    ("sam", "DATE g 2027-04-03 10:00", "denied"),
    ("kim", "DATE h 2027-04-03 10:00", "denied"),
    ("league", "DATE h 2027-04-03 10:00", "no_game"),
    ("league", "DATE g 2027-04-03", "args"),
    ("sam", "LIMIT g 6 4", "denied"),
    ("kim", "LIMIT h 6 4", "denied"),
    ("league", "LIMIT h 6 4", "no_game"),
    ("league", "LIMIT g 6 6", "bad"),
    ("league", "LIMIT g 6 0", "bad"),
    ("league", "LIMIT g 6", "args"),
    ("kim", "PLAY g 2 B", "denied"),
    ("league", "PLAY g 2 B", "denied"),
    ("sam", "PLAY h 1 B", "denied"),
    ("sam", "PLAY g 1 B", "taken"),
    ("sam", "PLAY g 3 B", "gap"),
    ("sam", "PLAY g 0 B", "bad"),
    ("sam", "PLAY g 2", "args"),
    ("gran", "PLAYS g", "denied"),
    ("league", "PLAYS h", "no_game"),
    ("league", "SHOW h", "no_game"),
  ] {
    expect league.send(user, line) == "ERR {rejection}"
  }
}
