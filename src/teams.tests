import ./helpers { League }

test "a coach keeps the roster, which only approved people can read" {
  var league = League.new()
  league.ok("kim", "PLAYER owls 12 Zoe  de la Cruz")
  league.ok("kim", "PLAYER owls 12 Zoë de la Cruz")
  expect league.send("gran", "ROSTER owls").starts_with("OK 10\n1 Owl1\n")
  expect league.send("gran", "ROSTER owls").ends_with("\n9 Owl9\n12 Zoë de la Cruz")
  expect league.send(each("uncle", "sam"), "ROSTER owls") == "ERR denied"
}

test "a coach approves people, and takes that back" {
  var league = League.new()
  league.ok("kim", "APPROVE owls sam")
  league.ok("kim", "REVOKE owls gran")
  expect league.send("kim", "MEMBERS owls") == "OK 2\nkim coach\nsam family"
  expect league.send("sam", "ROSTER owls").starts_with("OK")
  expect league.send("gran", "ROSTER owls") == "ERR denied"
}

test "a request about a team is told why it's rejected" {
  var league = League.new()
  for (user, line, rejection) in [
    ("kim", "TEAM bats", "denied"),
    ("league", "TEAM owls", "exists"),
    ("league", "PLAYER bats 1 Al", "no_team"),
    ("league", "ROSTER bats", "no_team"),
    ("kim", "PLAYER foxes 1 Al", "denied"),
    ("gran", "PLAYER owls 1 Al", "denied"),
    ("kim", "PLAYER owls 1", "args"),
    ("kim", "PLAYER owls 00 Al", "bad"),
    ("kim", "PLAYER owls 1000 Al", "bad"),
    ("kim", "PLAYER owls 1 Al\u{1b}[2J", "bad"),
    ("kim", "PLAYER owls 1 Al\u{2028}OK", "bad"),
    ("sam", "APPROVE owls sam", "denied"),
    ("sam", "APPROVE owls nobody", "denied"),
    ("gran", "APPROVE owls sam", "denied"),
    ("kim", "APPROVE foxes kim", "denied"),
    ("kim", "APPROVE owls nobody", "no_account"),
    ("kim", "COACH owls gran", "denied"),
    ("kim", "REVOKE owls kim", "denied"),
    ("kim", "REVOKE foxes uncle", "denied"),
    ("gran", "MEMBERS owls", "denied"),
  ] {
    expect league.send(user, line) == "ERR {rejection}"
  }
}
