import ./helpers { League }

test "only an approved person can follow, and they stop when that's taken back" {
  var league = League.new()
  for topic in ["7", "LEAD", "PITCHING", "7"] { league.ok("gran", "FOLLOW owls {topic}") }
  league.ok("gran", "UNFOLLOW owls LEAD")
  expect league.send("gran", "FOLLOWS") == "OK 2\nowls 7\nowls PITCHING"

  league.ok("kim", "REVOKE owls gran")
  expect league.send(each("gran", "uncle", "league"), "FOLLOW owls {each("7", "77", "LEAD")}")
    == "ERR denied"

  league.ok("kim", "APPROVE owls gran")
  expect league.send("gran", "FOLLOWS") == "OK 0"
}

test "a topic has to exist" {
  var league = League.new()
  expect league.send("gran", "FOLLOW owls 77") == "ERR no_player"
  expect league.send("gran", "FOLLOW owls WEATHER") == "ERR bad"
}

test "someone who has started 1,000 follows can still stop one" {
  var membership = Membership.new()
  membership.set_role(:family, 0)
  for now in 0..1_000 { membership.follow(:player(now), now) }
  expect membership.follow(:lead, 1_000) fails :full
  membership.unfollow(:player(7), 1_000)
  expect membership.topics().size == 999
}
