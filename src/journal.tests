import ./helpers { League }
import ./news { Deed }

// The Owls' entries about one player.
fn about(league: League, jersey: Int) -> List<(Int, Kind, Deed, Int)> {
  league.state.journal.entries_after("owls", 0, 1_000).filter_map(((number, entry)) => {
    :player(who, deed) = entry.notice.news else return none
    if who == jersey { (number, entry.kind, deed, entry.notice.occurrence) } else { none }
  })
}

test "a play adds only what's new to the journal, and sending it again adds nothing" {
  var league = League.at_first_pitch()
  expect league.state.journal.last_number() == 3  // at bat, on deck and due up
  league.play("B")
  league.ok("sam", "PLAY g 2 B")
  league.play("B S")
  expect league.state.journal.last_number() == 4  // the pitcher's first pitch
}

test "a heads-up is retracted when a pinch hitter takes the turn" {
  var league = League.at_first_pitch()
  league.play("AWAY=7,2,3,4,5,6")
  expect about(league, 1) == [(1, :notice, :at_bat, 1), (4, :retraction(1), :at_bat, 1)]
  expect about(league, 7) == [(5, :notice, :at_bat, 1)]
}

test "the same news twice in one half is two notices" {
  var league = League.at_first_pitch()
  league.play("HR ".repeat(6))
  expect about(league, 1).filter(it => it.2 is :at_bat).map(it => it.3) == [1, 2]
}

test "an entry counts toward the quota of the game that was being scored, and the league's to none" {
  var league = League.new()
  league.ok("league", "REST owls 2:1")
  league.host("sat", "2027-04-03 10:00", "F")
  league.host("sun", "2027-04-04 10:00", "F")
  before = league.now()
  expect league.state.journal.quota_used("sat") == 4

  for line in ["PLAY sat 3 F", "FIX sat 3"] { league.ok("sam", line) }
  for line in ["REST owls 1:1", "DATE sun 2027-04-05 10:00", "LIMIT sat 2 1"] {
    league.ok("league", line)
  }

  expect league.now() == before + 5
  expect league.state.journal.quota_used("sat") == 6
  expect league.state.journal.quota_used("sun") == 4
}

// Returns whether the rules allow this edit, which no command makes.
fn is_allowed(make_edit: fn(edit Journal)) -> Bool {
  before = League.at_first_pitch().state.journal
  var after = copy before, tx = saved_state.fake_tx("", Moment.epoch())
  make_edit(edit after)
  after.guard_rules(before, edit tx)
  tx.broken_rule is none
}

test "a notice can't be dropped without a retraction" {
  expect is_allowed(journal => journal.publish("g", [], Moment.epoch(), :own_game, _ => false))
  expect not is_allowed(journal => journal.standing.remove(("g", 1)))
  expect not is_allowed(journal => journal.entries.remove(("owls", 1)))
}
