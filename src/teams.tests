import ./helpers { League }

test "a coach keeps the roster, which only approved people can read" {
  var league = League.new()
  league.ok("kim", "PLAYER owls 12 Zoe  de la Cruz")
  league.ok("kim", "RENAME owls 12 Zoë de la Cruz")
  expect league.send("gran", "ROSTER owls").starts_with("OK 10\n1 Owl1\n")
  expect league.send("gran", "ROSTER owls").ends_with("\n9 Owl9\n12 Zoë de la Cruz")
  expect league.send(each("uncle", "sam"), "ROSTER owls") == "ERR denied"
}

test "a mistyped jersey doesn't turn one child into another" {
  var league = League.new()
  league.ok("kim", "PLAYER owls 12 Mia Lopez")
  roster = league.send("kim", "ROSTER owls")

  name = each("Zoe", "mia lopez", "Mia", "MiaLopez", "Owl1")
  expect league.send(each("kim", "league"), "PLAYER owls 12 {name}") == "ERR exists"
  expect league.send("kim", "ROSTER owls") == roster
}

test "a roster can be sent twice, however it's spaced" {
  var league = League.new()
  league.ok("kim", "PLAYER owls 12 Mia  Lopez")
  league.ok("kim", "PLAYER owls 12 {each("Mia  Lopez", "Mia Lopez", " Mia\tLopez ")}")
  expect league.send("kim", "ROSTER owls").ends_with("\n9 Owl9\n12 Mia Lopez")
}

test "a mended name shows in old notices, keeps its followers, and sends nothing" {
  var league = League.at_first_pitch()
  league.ok("gran", "FOLLOW owls 1")
  league.play("1B")
  before = league.feed("gran", 0)

  league.ok(each("kim", "league"), "RENAME owls 1 Mia  Lopez")
  after = league.feed("gran", 0)
  expect after.text == before.text.replace("Owl1", "Mia Lopez")
  expect after.through == before.through

  league.play("1-H")
  expect league.news("gran") == """
    NOTICE g owls batted (top 1) #1 Mia Lopez singles
    NOTICE g owls scored (top 1) #1 Mia Lopez scores
    """
}

test "a coach approves people, and takes that back" {
  var league = League.new()
  league.ok("kim", "APPROVE owls sam")
  league.ok("kim", "REVOKE owls gran")
  expect league.send("kim", "MEMBERS owls") == "OK 2\nkim coach\nsam family"
  expect league.send("sam", "ROSTER owls").starts_with("OK")
  expect league.send("gran", "ROSTER owls") == "ERR denied"
}

test "a request about a team is told why it's rejected" {
  var league = League.new()
  verb = each("PLAYER", "RENAME")
  for (user, line, rejection) in [
    ("kim", "TEAM bats", "denied"),
    ("league", "TEAM owls", "exists"),
    ("league", "{verb} bats 1 Al", "no_team"),
    ("league", "ROSTER bats", "no_team"),
    ("kim", "{verb} foxes 1 Al", "denied"),
    ("gran", "{verb} owls 1 Al", "denied"),
    ("kim", "{verb} owls 1", "args"),
    ("kim", "{verb} owls 00 Al", "bad"),
    ("kim", "{verb} owls 1000 Al", "bad"),
    ("kim", "{verb} owls 1 Al\u{1b}[2J", "bad"),
    ("kim", "{verb} owls 1 Al\u{2028}OK", "bad"),
    ("kim", "RENAME owls 12 Al", "no_player"),
    ("kim", "RENAME foxes 12 Al", "denied"),
    ("kim", "RENAME bats 1 Al", "denied"),
    ("sam", "APPROVE owls sam", "denied"),
    ("sam", "APPROVE owls nobody", "denied"),
    ("gran", "APPROVE owls sam", "denied"),
    ("kim", "APPROVE foxes kim", "denied"),
    ("kim", "APPROVE owls nobody", "no_account"),
    ("kim", "COACH owls gran", "denied"),
    ("kim", "REVOKE owls kim", "denied"),
    ("kim", "REVOKE foxes uncle", "denied"),
    ("gran", "MEMBERS owls", "denied"),
  ] {
    expect league.send(user, line) == "ERR {rejection}"
  }
}
