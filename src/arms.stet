// Each team's rest steps, and how many pitches each child has thrown in each dated game. The
// pitches are a copy of what the replays give, filed by team and day so that no request replays a
// season.
import server/store
import ./accounts { Caller }
import ./calendar { Day, Slot }
import ./names { Jersey, TeamId }
import ./pitching { Workloads }
import ./rejection { Rejection }
import ./rest { max_days_off, Steps }

// One team's pitches in one game that has started.
data Tally { slot: Slot, thrown: Map<Jersey, Int> }
data Workday { tallies: List<Tally> }
data RestRule { steps: Steps }

pub type Arms {
  days: store.Table<(TeamId, Int), Workday> = store.Table(),
  rules: store.Table<TeamId, RestRule> = store.Table(),
}

pub Arms is store.Tables

pub fn Arms.new() -> Arms { Arms {} }

// ## Reading

fn Arms.steps(self, team: TeamId) -> Steps { @rules.get(team)?.steps else [] }

fn Arms.tallies(self, team: TeamId, day: Int) -> List<Tally> {
  @days.get((team, day))?.tallies else []
}

// Each child's total for the day. It leaves out those who didn't pitch.
pub fn Arms.totals(self, team: TeamId, day: Int) -> Map<Jersey, Int> { add_up(@tallies(team, day)) }

fn add_up(tallies: [Tally]) -> Map<Jersey, Int> {
  var totals = Map<Jersey, Int>()
  for tally in tallies {
    for jersey, thrown in tally.thrown { totals[jersey] = (totals.get(jersey) else 0) + thrown }
  }

  totals
}

// Those who are owed rest on this day, and the day that each is back.
pub fn Arms.resting(self, team: TeamId, day: Day) -> Map<Jersey, Int> {
  steps = @steps(team)
  var resting = Map<Jersey, Int>()
  for earlier in day - max_days_off..day {
    for jersey, thrown in @totals(team, earlier) {
      back = earlier + rest.days_off(steps, thrown) + 1
      if back > (resting.get(jersey) else day) { resting[jersey] = back }
    }
  }

  resting
}

// What the team's children bring to the game at this slot.
pub fn Arms.workloads(self, team: TeamId, slot: Slot) -> Workloads {
  Workloads {
    earlier: add_up(@tallies(team, slot.day).filter(tally => tally.slot < slot)),
    resting: @resting(team, slot.day),
  }
}

// The team's games that have started.
pub fn Arms.slots(self, team: TeamId) -> List<Slot> {
  @days.all().under(team).to_list().flat_map(((_, day)) => day.tallies.map(tally => tally.slot))
}

// Those that come after `slot`, on its day or in the next `days`.
fn Arms.slots_after(self, team: TeamId, slot: Slot, days: Int) -> List<Slot> {
  var slots = List<Slot>()
  for day in slot.day..slot.day + days + 1 {
    slots.append(@tallies(team, day).map(tally => tally.slot).filter(other => slot < other))
  }

  slots
}

// ## Writing

pub fn Arms.set_rest(edit self, caller: Caller, team: TeamId, steps: Steps) {
  if caller is not :league { fail Rejection.denied }
  @rules.put(team, RestRule { steps })
}

// Replaces what the team threw in the game at this slot. With none, that game isn't played then.
// Returns the games whose workloads this may have changed, which are two weeks' worth at most.
pub fn Arms.record(edit self, team: TeamId, slot: Slot, thrown: Map<Jersey, Int>?) -> List<Slot> {
  before = @tallies(team, slot.day)
  if before.first_where(tally => tally.slot == slot)?.thrown == thrown { return [] }

  var after = before.filter(tally => tally.slot != slot)
  if thrown is some(counts) { after.push(Tally { slot, thrown: counts }) }
  days = days_unsettled(@steps(team), add_up(before), add_up(after))
  if after.is_empty() {
    @days.remove((team, slot.day))
  } else {
    @days.put((team, slot.day), Workday { tallies: after })
  }

  @slots_after(team, slot, days)
}

// How many later days a change in one day's totals reaches. Most pitches change nobody's rest.
fn days_unsettled(steps: Steps, before: Map<Jersey, Int>, after: Map<Jersey, Int>) -> Int {
  var days = 0
  for jersey in before.keys() + after.keys() {
    was = rest.days_off(steps, before.get(jersey) else 0)
    now = rest.days_off(steps, after.get(jersey) else 0)
    if was != now { days = max(days, max(was, now)) }
  }

  days
}
