// How many pitches each child has thrown in each dated game, filed by team and day. It's a copy of
// what the replays give, kept so that no request has to replay a season to add up a day.
import server/store
import ./calendar { Slot }
import ./names { Jersey, TeamId }

// One team's pitches in one game that has started.
data Tally { slot: Slot, thrown: Map<Jersey, Int> }
data Workday { tallies: List<Tally> }

pub type Arms { days: store.Table<(TeamId, Int), Workday> = store.Table() }

pub Arms is store.Tables

pub fn Arms.new() -> Arms { Arms {} }

// ## Reading

fn Arms.tallies(self, team: TeamId, day: Int) -> List<Tally> {
  @days.get((team, day))?.tallies else []
}

// Each child's total for the day. It leaves out those who didn't pitch.
pub fn Arms.totals(self, team: TeamId, day: Int) -> Map<Jersey, Int> { add_up(@tallies(team, day)) }

fn add_up(tallies: [Tally]) -> Map<Jersey, Int> {
  var totals = Map<Jersey, Int>()
  for tally in tallies {
    for jersey, thrown in tally.thrown { totals[jersey] = (totals.get(jersey) else 0) + thrown }
  }

  totals
}

// ## Writing

// Replaces what the team threw in the game at this slot. With none, that game isn't played then.
pub fn Arms.record(edit self, team: TeamId, slot: Slot, thrown: Map<Jersey, Int>?) {
  before = @tallies(team, slot.day)
  if before.first_where(tally => tally.slot == slot)?.thrown == thrown { return }

  var after = before.filter(tally => tally.slot != slot)
  if thrown is some(counts) { after.push(Tally { slot, thrown: counts }) }
  if after.is_empty() {
    @days.remove((team, slot.day))
  } else {
    @days.put((team, slot.day), Workday { tallies: after })
  }
}
