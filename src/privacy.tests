// What an outsider can find out. Most of these tests run two leagues that differ only in a secret,
// send both the same requests, and expect the same replies and the same feeds.
import ./helpers { League }

// Every kind of request, about each of the things that exist in either league, or in neither.
fn every_request() -> List<Text> {
  var lines: List<Text> = ["PING", "FOLLOWS", "MUTES"]
  for user in ["kim", "pat", "nobody"] { lines.append(["ACCOUNT {user}", "TOKEN {user}"]) }
  for team in ["owls", "foxes", "bats"] {
    lines.append(["TEAM {team}", "ROSTER {team}", "MEMBERS {team}", "ARMS {team} 2027-04-03"])
    lines.push("REST {team} 1:1")
    for verb in ["APPROVE", "COACH", "REVOKE"] { lines.push("{verb} {team} pat") }
    for topic in ["1", "12", "77", "LEAD", "PITCHING"] {
      lines.append(["FOLLOW {team} {topic}", "UNFOLLOW {team} {topic}"])
    }

    lines.append(["MUTE {team} batted", "MUTES", "UNMUTE {team} batted"])
    for jersey in [1, 12] {
      lines.append(["RENAME {team} {jersey} Bo", "PLAYER {team} {jersey} Al"])
    }
  }

  for game in ["g", "h"] {
    lines.append(["SHOW {game}", "PLAYS {game}", "SCORER {game} pat", "LIMIT {game} 3 2"])
    lines.append(["GAME {game} owls bats sam 85 75", "DATE {game} 2027-04-03 10:00"])
    for number in [1, 2, 99] {
      lines.append(["PLAY {game} {number} AP=12", "FIX {game} {number} AP=12"])
    }
  }

  lines
}

// Pat has an account in both leagues. Eve is approved for nothing, and Lee coaches the Foxes.
fn with_outsiders() -> League {
  var league = League.scheduled()
  for user in ["pat", "eve", "lee"] { league.join(user) }
  league.ok("league", "COACH foxes lee")
  for topic in ["4", "9", "LEAD", "PITCHING"] { league.ok("uncle", "FOLLOW foxes {topic}") }
  league
}

fn expect_same_replies(one: League, other: League, users: [Str]) {
  for user in users {
    var first = copy one, second = copy other
    for line in every_request() {
      expect (user, line, first.send(user, line)) == (user, line, second.send(user, line))
    }
  }
}

// ## Who the children are

// The `a`, `b` and `c` stand for three of the Owls, whose numbers no Fox wears.
const words: List<Text> = [
  "B", "F F F F", "1B", "HR", "GO", "GO GO GO", "1-2", "1X", "1B R1=c", "AP=b", "AWAY=b,a,c", "END",
]

type Word = Int where 0 <= it < 12
type Step = play(Word) | fix_last(Word)
type Steps = List<Step> where it.size <= 12

// One of the two leagues. Each has other children in the parts of a, b and c.
type World { league: League, jerseys: [Int; 3] }

fn World.new(name: Str, jerseys: [Int; 3]) -> World {
  var world = World { league: with_outsiders(), jerseys }
  for jersey in jerseys {
    world.league.ok("kim", "PLAYER owls {jersey} {name}{jersey}")
  }

  for topic in ["{jerseys[0]}", "LEAD", "PITCHING"] {
    world.league.ok("gran", "FOLLOW owls {topic}")
  }

  world.league.play(world.cast("AWAY=a,b HOME=4,5,6 AP=a HP=9 START"))
  world.league.ok("kim", "REVOKE owls gran")
  world
}

fn World.cast(self, codes: Str) -> Text {
  codes.replace("a", "{@jerseys[0]}").replace("b", "{@jerseys[1]}").replace("c", "{@jerseys[2]}")
}

// Returns whether the play or the correction was accepted.
fn World.take_step(edit self, step: Step) -> Bool {
  count = @league.state.games.play_count("g")
  line = match step {
    :play(word) => "PLAY g {count + 1} {@cast(words[word])}"
    :fix_last(word) => "FIX g {count} {@cast(words[word])}"
  }

  @league.send("sam", line) == "OK"
}

test "nobody outside a team can tell who its children are, or which of them did what" (
  steps: Steps,
) {
  var one = World("Ana", [11, 12, 13]), other = World("Zoe", [21, 13, 11])
  outsiders = ["eve", "gran", "uncle", "lee"]
  for step in steps {
    expect one.take_step(step) == other.take_step(step)
    expect one.league.send("uncle", "SHOW g") == other.league.send("uncle", "SHOW g")
  }

  for user in outsiders {
    expect one.league.feed(user, 0).text == other.league.feed(user, 0).text
  }

  expect_same_replies(one.league, other.league, outsiders)

  // The two leagues do differ, to someone who may know.
  expect one.league.send("kim", "ROSTER owls") != other.league.send("kim", "ROSTER owls")
}

test "a scorekeeper can't tell the children's names" {
  var one = World("Ana", [11, 12, 13]), other = World("Zoe", [11, 12, 13])
  for step in [Step.play(2), Step.play(8), Step.play(5), Step.play(1)] {
    expect one.take_step(step) == other.take_step(step)
  }

  expect one.league.feed("sam", 0).text == ""
  expect_same_replies(one.league, other.league, ["sam"])
}

// ## Whether they play at all

test "a stranger can't tell whether a game exists" {
  var league = League.at_first_pitch()
  league.join("eve")
  game = each("g", "h")
  for line in ["SHOW {game}", "PLAYS {game}", "PLAY {game} 2 B", "FIX {game} 1"] {
    expect league.send("eve", line) == "ERR denied"
  }
}

// The feeds are compared without their numbers, which count the whole league's notices.
test "nobody outside two teams can tell that they played, or that one of them exists" {
  var quiet = with_outsiders()
  quiet.ok("gran", "FOLLOW owls LEAD")
  quiet.play("{helpers.opening} HR")
  quiet.ok("kim", "REVOKE owls gran")

  var busy = copy quiet
  for line in ["TEAM bats", "PLAYER bats 1 Bo", "PLAYER bats 12 Cy", "APPROVE bats pat"] {
    busy.ok("league", line)
  }

  busy.ok("league", "GAME h owls bats kim 3 2")
  busy.ok("kim", "PLAY h 1 AWAY=1,2,3 HOME=1,12 AP=1 HP=12 START")
  busy.ok("kim", "PLAY h 2 HR F F F")
  busy.ok("kim", "FIX h 2 GO")

  for line in ["PLAY g 2 GO GO GO HR HR", "FIX g 1 {helpers.opening} 2B ; 2 B"] {
    quiet.ok("sam", line)
    busy.ok("sam", line)
  }

  outsiders = ["eve", "gran", "uncle", "lee", "sam"]
  for user in outsiders { expect quiet.news(user) == busy.news(user) }
  expect quiet.news("gran") == "WITHHELD (no words)\nRETRACT (no words)"
  expect_same_replies(quiet, busy, outsiders)
}

// ## What they threw in other games

// The feeds are compared without their numbers here too.
test "a scorekeeper and the other team can't tell what a child has thrown in other games" {
  var fresh = with_outsiders()
  for line in ["TEAM bats", "PLAYER bats 1 Bo", "PLAYER bats 2 Cy", "REST owls 1:1 3:2"] {
    fresh.ok("league", line)
  }

  fresh.ok("league", "DATE g 2027-04-03 12:00")
  fresh.ok("uncle", "FOLLOW foxes 1")
  fresh.ok("gran", "FOLLOW owls 1")

  var tired = copy fresh
  for (game, date) in [("fri", "02 10:00"), ("h", "03 10:00"), ("sun", "04 10:00")] {
    tired.ok("league", "GAME {game} bats owls kim 85 75")
    tired.ok("league", "DATE {game} 2027-04-{date}")
    tired.ok("kim", "PLAY {game} 1 AWAY=1,2 HOME=1,2 AP=1 HP=1 START {"F ".repeat(8)}")
  }

  for line in [
    "PLAY g 1 {helpers.opening}",
    "PLAY g 2 SIDE F F F",
    "FIX g 2 SIDE AP=2 F",
    "PLAY g 3 1-2",
    "SHOW g",
  ] {
    expect fresh.send("sam", line) == tired.send("sam", line)
  }

  outsiders = ["eve", "uncle", "lee", "sam"]
  for user in outsiders { expect fresh.news(user) == tired.news(user) }
  expect_same_replies(fresh, tired, outsiders)
  expect tired.news("gran").contains("g owls needs_rest")
  expect not fresh.news("gran").contains("needs_rest")
}
