import ./helpers { League }

test "the scoreboard shows each caller the players that they may see" {
  var league = League.at_first_pitch()
  league.play("HR 2B GO B B S")
  totals = """
    playing top 1 outs 1 count 2-1
    plays 2
    away owls turns 3 out 1 on_base 1 scored 1 left 0
    home foxes turns 0 out 0 on_base 0 scored 0 left 0
    """
  owls = "batter owls 4\nrunner owls 2 base 2"
  foxes = "pitcher foxes 9\npitches foxes 9 thrown 6"
  limit = "limit 10 warn 8"
  expect league.send("gran", "SHOW g") == "OK 7\n{totals}\n{owls}\n{limit}"
  expect league.send("uncle", "SHOW g") == "OK 7\n{totals}\n{foxes}\n{limit}"
  expect league.send(each("sam", "league"), "SHOW g") == "OK 9\n{totals}\n{owls}\n{foxes}\n{limit}"

  league.join("eve")
  expect league.send("eve", "SHOW g") == "ERR denied"
}

test "the scoreboard gives the pitch limit before the game and after it too" {
  var league = League.scheduled()
  if each(false, true) { league.play("{helpers.opening} END") }
  expect league.send("gran", "SHOW g").ends_with("left 0\nlimit 10 warn 8")
}

test "a game's date ends its scoreboard, and the league can move even a finished game" {
  var league = League.at_first_pitch()
  league.play("B END")
  undated = league.send("gran", "SHOW g").lines()[1..].join("\n")
  for date in ["2027-04-03 10:00", "2000-01-01 00:00", "2099-12-31 23:59", "2028-02-29 09:05"] {
    league.ok("league", "DATE g {date}")
    expect league.send("gran", "SHOW g") == "OK 6\n{undated}\ndate {date}"
  }

  league.ok("league", "SCORER g kim")
  expect league.send("kim", "SHOW g").ends_with("\ndate 2028-02-29 09:05")
}
