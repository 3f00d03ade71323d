import bytes
import codec
import ./helpers { League, opening }

test "only an approved person can follow, and they stop when that's taken back" {
  var league = League.new()
  for topic in ["7", "LEAD", "PITCHING", "7"] { league.ok("gran", "FOLLOW owls {topic}") }
  league.ok("gran", "UNFOLLOW owls LEAD")
  expect league.send("gran", "FOLLOWS") == "OK 2\nowls 7\nowls PITCHING"

  league.ok("kim", "REVOKE owls gran")
  expect league.send(each("gran", "uncle", "league"), "FOLLOW owls {each("7", "77", "LEAD")}")
    == "ERR denied"

  league.ok("kim", "APPROVE owls gran")
  expect league.send("gran", "FOLLOWS") == "OK 0"
}

test "a topic has to exist" {
  var league = League.new()
  expect league.send("gran", "FOLLOW owls 77") == "ERR no_player"
  expect league.send("gran", "FOLLOW owls WEATHER") == "ERR bad"
}

test "someone who has started 1,000 follows can still stop one" {
  var membership = Membership.new()
  membership.set_role(:family, 0)
  for now in 0..1_000 { membership.follow(:player(now), now) }
  expect membership.follow(:lead, 1_000) fails :full
  membership.unfollow(:player(7), 1_000)
  expect membership.topics().size == 999
}

// ## Mutes

const routine_words: List<Text> = [
  "at_bat", "batted", "due_up", "final", "lead", "on_deck", "out", "pitching", "scored",
]

const alert_words: List<Text> = ["near_limit", "at_limit", "needs_rest"]

// Gran and Kim follow all there is of both teams. Each team's starter in game g is owed rest.
fn with_two_fans() -> League {
  var league = League.scheduled()
  for team in ["owls", "foxes"] { league.ok("league", "REST {team} 1:1") }
  league.host("fri", "2027-04-02 10:00", "F AP=9 SIDE F")
  league.ok("league", "DATE g 2027-04-03 10:00")
  for user in ["gran", "kim"] {
    league.ok("league", "APPROVE foxes {user}")
    for team in ["owls", "foxes"] {
      for topic in ["LEAD", "PITCHING"] { league.ok(user, "FOLLOW {team} {topic}") }
      for jersey in 1..=9 { league.ok(user, "FOLLOW {team} {jersey}") }
    }
  }

  league
}

// This gives each team every kind of notice, and then amends some.
fn play_every_kind(edit league: League) {
  half = "1B HR 1B 1X {"F ".repeat(10)} SIDE"
  league.play("{opening} {half} {half} END")
  league.ok("sam", "FIX g 1 {opening} GO {half} GO {half} END")
}

test "a mute leaves out one kind about one team, for one person" {
  kind = each(routine_words)
  var plain = with_two_fans(), league = with_two_fans()
  league.ok("gran", "MUTE owls {kind}")
  play_every_kind(edit plain)
  play_every_kind(edit league)

  all = plain.feed("gran", 0).text
  expect all.contains(" owls {kind} ") and all.contains(" foxes {kind} ")
  expect league.feed("gran", 0).text.lines()
    == all.lines().filter(line => not line.contains(" g owls {kind} "))
  expect league.feed("kim", 0).text == all
}

test "someone who has muted all that they can still gets the alerts about a pitcher's arm" {
  var league = with_two_fans()
  for kind in routine_words { league.ok("gran", "MUTE owls {kind}") }
  for kind in alert_words { expect league.send("gran", "MUTE owls {kind}") == "ERR bad" }
  play_every_kind(edit league)

  about_owls = league.news("gran").lines().filter(line => line.contains("owls"))
  expect Set.of(about_owls.map(line => Text(line.words().list()[3]))) == Set.of(alert_words)
}

test "a notice from before a mute stays in the feed, and is retracted if it was false" {
  var league = League.at_first_pitch()
  league.ok("gran", "FOLLOW owls 1")
  league.play("1B")
  league.ok("gran", "MUTE owls batted")
  league.ok("sam", "FIX g 2 2B")
  expect league.news("gran") == """
    NOTICE g owls batted (top 1) #1 Owl1 singles
    RETRACT g owls batted (top 1) #1 Owl1 singles
    """
}

test "someone who has muted batted still hears of a batter's own run, and goes on believing it" {
  var league = League.at_first_pitch()
  for line in ["MUTE owls batted", "FOLLOW owls 1"] { league.ok("gran", line) }
  league.play(each("HR", "1B/B-H", "3B 1B"))
  league.ok("sam", "FIX g 2 HR 1B")
  expect league.news("gran") == "NOTICE g owls scored (top 1) #1 Owl1 scores"
}

test "ending a mute brings back neither what was skipped nor its retraction" {
  var league = League.at_first_pitch()
  for line in ["MUTE owls batted", "FOLLOW owls 1"] { league.ok("gran", line) }
  league.play("1B")
  league.ok("gran", "UNMUTE owls batted")
  expect league.news("gran") == ""

  league.ok("sam", "FIX g 2 2B")
  expect league.news("gran") == "AMEND g owls batted (top 1) #1 Owl1 doubles"
}

test "a revocation ends a mute, and what was skipped isn't even withheld" {
  var league = League.at_first_pitch()
  for line in ["MUTE owls lead", "FOLLOW owls LEAD"] { league.ok("gran", line) }
  league.play("HR")
  league.ok("kim", "REVOKE owls gran")
  expect league.news("gran") == ""

  league.ok("kim", "APPROVE owls gran")
  league.ok("gran", "FOLLOW owls LEAD")
  league.play("SIDE HR")
  expect league.news("gran") == "NOTICE g owls lead (bottom 1) owls are tied 1-1"
}

test "MUTES lists the sender's own mutes, by team and then kind" {
  var league = League.new()
  for team in ["owls-b", "zu", "owls2"] {
    for line in ["TEAM {team}", "APPROVE {team} gran"] { league.ok("league", line) }
    league.ok("gran", "MUTE {team} at_bat")
  }

  for kind in routine_words.reversed() + routine_words { league.ok("gran", "MUTE owls {kind}") }
  lines = routine_words.map(kind => "owls {kind}") + ["owls-b at_bat", "owls2 at_bat", "zu at_bat"]
  expect league.send("gran", "MUTES") == "OK 12\n{lines.join("\n")}"
  expect league.send("gran", "FOLLOWS") == "OK 0"
  expect league.send(each("kim", "sam"), "MUTES") == "OK 0"
  expect league.send("gran", "MUTES owls") == "ERR args"
  expect league.send("league", "MUTES") == "ERR denied"
}

test "a mute is ended only by its own UNMUTE, or by a REVOKE on its team" {
  var league = League.new()
  league.ok("league", "APPROVE foxes gran")
  for line in ["FOLLOW owls 1", "MUTE owls out", "MUTE foxes out"] { league.ok("gran", line) }
  for (user, line) in [
    ("gran", "UNFOLLOW owls 1"),
    ("gran", "UNMUTE owls lead"),
    ("kim", "UNMUTE owls out"),
    ("league", "COACH owls gran"),
    ("league", "APPROVE owls gran"),
    ("league", "REVOKE owls kim"),
  ] {
    league.ok(user, line)
  }

  expect league.send("gran", "MUTES") == "OK 2\nfoxes out\nowls out"
  (user, line) = each(("gran", "UNMUTE owls out"), ("league", "REVOKE owls gran"))
  league.ok(user, line)
  expect league.send("gran", "MUTES") == "OK 1\nfoxes out"
}

test "a MUTE or an UNMUTE is told why it's rejected" {
  var league = League.new()
  verb = each("MUTE", "UNMUTE")
  for (user, line, reply) in [
    ("gran", "{verb} owls", "ERR args"),
    ("gran", "{verb} owls out lead", "ERR args"),
    ("gran", "{verb} Owls out", "ERR bad"),
    ("league", "{verb} owls out", "ERR denied"),
    ("sam", "MUTE owls out", "ERR denied"),
    ("gran", "MUTE foxes out", "ERR denied"),
    ("gran", "MUTE bats out", "ERR denied"),
    ("sam", "UNMUTE owls out", "OK"),
    ("gran", "UNMUTE bats out", "OK"),
  ] {
    expect (line, league.send(user, line)) == (line, reply)
  }

  for word in alert_words + ["homers", "LEAD", "PITCHING", "7", "out_on_bases"] {
    expect league.send("gran", "{verb} owls {word}") == "ERR bad"
  }
}

test "someone who has started 1,000 mutes on a team can still do all but start another there" {
  var league = League.new()
  league.ok("league", "APPROVE foxes gran")
  for _ in 0..999 {
    for verb in ["MUTE", "MUTE", "UNMUTE"] { league.ok("gran", "{verb} owls out") }
  }

  league.ok("gran", "MUTE owls lead")
  expect league.send("gran", "MUTE owls out") == "ERR full"
  for line in ["MUTE owls lead", "FOLLOW owls 1", "MUTE foxes out", "UNMUTE owls lead"] {
    league.ok("gran", line)
  }

  league.ok("kim", "MUTE owls out")
  for verb in ["REVOKE", "APPROVE"] { league.ok("kim", "{verb} owls gran") }
  expect league.send("gran", "MUTE owls lead") == "ERR full"
}

// ## Saved data

// Data folders hold rows like this one.
const saved_row =
  "83e63d398f0999c03456a203f535a766506b0c03c199ef07e004c067eea203f535503ba76608c0d6dc05e0c082fa0c"

test "follows and mutes are saved and read as they always were" {
  var membership = Membership.new()
  membership.set_role(:family, 0)
  membership.follow(:player(7), 3)
  membership.follow(:lead, 4)
  membership.mute(:batted, 5)
  membership.unmute(:batted, 8)
  membership.unfollow(:player(7), 12)
  membership.mute(:scored, 12)

  var row = List<u8>()
  bytes.write_row(membership, edit row)
  expect codec.hex(row) == saved_row
  expect bytes.read_row<Membership>(row) == membership
}
