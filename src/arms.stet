// Each team's rest steps, and how many pitches each child has thrown in each dated game. The
// pitches are a copy of what the replays give, filed by team and day so that no request replays a
// season.
part terms/arms

import server/store
import ./accounts { Caller }
import ./calendar { Day, Slot }
import ./names { Jersey, TeamId }
import ./pitching { Workloads }
import ./rejection { Rejection }
import ./rest { max_days_off, Steps }

// One team's pitches in one game that has started.
data Tally { slot: Slot, thrown: Map<Jersey, Int> }
data Workday { tallies: List<Tally> }
data RestRule { steps: Steps }

pub type Arms {
  days: store.Table<(TeamId, Int), Workday> = store.Table(),
  rules: store.Table<TeamId, RestRule> = store.Table(),
}

pub Arms is store.Tables

pub fn Arms.new() -> Arms { Arms {} }

// ## Reading

fn Arms.steps(self, team: TeamId) -> Steps { @rules.get(team)?.steps else [] }

fn Arms.tallies(self, team: TeamId, day: Int) -> List<Tally> {
  @days.get((team, day))?.tallies else []
}

// Each child's total for the day. It leaves out those who didn't pitch.
pub fn Arms.totals(self, team: TeamId, day: Int) -> Map<Jersey, Int> {
  claim every jersey: Jersey {
    (result.get(jersey) else 0) == sum_for(@tallies(team, day), jersey)
  }

  add_up(@tallies(team, day))
}

fn add_up(tallies: [Tally]) -> Map<Jersey, Int> {
  claim every jersey: Jersey { (result.get(jersey) else 0) == sum_for(tallies, jersey) }

  var totals = Map<Jersey, Int>()
  for tally in tallies {
    for jersey, thrown in tally.thrown { totals[jersey] = (totals.get(jersey) else 0) + thrown }
  }

  totals
}

// Those who are owed rest on this day, and the day that each is back.
pub fn Arms.resting(self, team: TeamId, day: Day) -> Map<Jersey, Int> {
  // **Rest.** The latest return holds, however long ago it was earned.
  claim every jersey: Jersey { @is_owed(team, day, jersey, result.get(jersey), day) }

  steps = @steps(team)
  var resting = Map<Jersey, Int>()
  for earlier in day - max_days_off..day {
    invariant every jersey: Jersey { @is_owed(team, day, jersey, resting.get(jersey), earlier) }

    add_rest(edit resting, steps, @totals(team, earlier), earlier, day)
  }

  resting
}

// Adds the rest that these totals, from an earlier day, still leave owing on `day`.
fn add_rest(
  edit resting: Map<Jersey, Int>,
  steps: Steps,
  totals: Map<Jersey, Int>,
  earlier: Int,
  day: Day,
) {
  claim every jersey: Jersey {
    back = earlier + rest.days_earned(steps, totals.get(jersey) else 0) + 1
    was = (old resting).get(jersey)
    resting.get(jersey)
      == if totals.has(jersey) and back > (was else day) { some(back) } else { was }
  }

  for jersey, thrown in totals {
    back = earlier + rest.days_off(steps, thrown) + 1
    if back > (resting.get(jersey) else day) { resting[jersey] = back }
  }
}

// What the team's children bring to the game at this slot.
pub fn Arms.workloads(self, team: TeamId, slot: Slot) -> Workloads {
  claim every jersey: Jersey {
    result.thrown_earlier(jersey) == @thrown_before(team, slot, jersey)
      and @is_owed(team, slot.day, jersey, result.resting.get(jersey), slot.day)
  }

  Workloads {
    earlier: add_up(@tallies(team, slot.day).filter(tally => tally.slot < slot)),
    resting: @resting(team, slot.day),
  }
}

// The team's games that have started.
pub fn Arms.slots(self, team: TeamId) -> List<Slot> {
  claim every slot: Slot { @thrown_in(team, slot) is none or result.has(slot) }

  var slots = List<Slot>()
  keys = @days.keys_in(:under(team))
  for done, (_, day) in keys {
    invariant every key in keys[..done] {
      every tally in @tallies(team, key.1) { slots.has(tally.slot) }
    }

    slots.append(@tallies(team, day).map(tally => tally.slot))
  }

  prove every slot: Slot { @thrown_in(team, slot) is none or keys.has((team, slot.day)) }

  slots
}

// Those that come after `slot`, on its day or in the next `days`.
fn Arms.slots_after(self, team: TeamId, slot: Slot, days: Int) -> List<Slot> {
  claim every other: Slot {
    if @thrown_in(team, other) is not none and slot < other and other.day <= slot.day + days {
      result.has(other)
    }
  }

  claim if @is_valid() {
    every other in result { slot < other and @thrown_in(team, other) is not none }
  }

  var slots = List<Slot>()
  for day in slot.day..slot.day + days + 1 {
    slots.append(@tallies(team, day).map(tally => tally.slot).filter(other => slot < other))
  }

  slots
}

// ## Writing

pub fn Arms.set_rest(edit self, caller: Caller, team: TeamId, steps: Steps) {
  claim @has_same_pitches(old self)
  claim if succeeds { @steps(team) == steps }
  claim every other: TeamId {
    every slot: Slot { other == team or @has_same_workloads(old self, other, slot) }
  }

  if caller is not :league { fail Rejection.denied }
  @rules.put(team, RestRule { steps })
}

// Replaces what the team threw in the game at this slot. With none, that game isn't played then.
// Returns the games whose workloads this may have changed, which are two weeks' worth at most.
pub fn Arms.record(edit self, team: TeamId, slot: Slot, thrown: Map<Jersey, Int>?) -> List<Slot> {
  claim @has_same_steps(old self)
  claim if old @is_valid() { @is_valid() }
  claim @thrown_in(team, slot) == thrown
  claim every other_team: TeamId {
    every other: Slot {
      (other_team == team and other == slot)
        or identical(@thrown_in(other_team, other), (old self).thrown_in(other_team, other))
    }
  }

  // It makes a difference only to the team's later games, and names each that has started.
  claim every other_team: TeamId {
    every other: Slot {
      @has_same_workloads(old self, other_team, other)
        or (other_team == team
          and slot < other
          and (@thrown_in(team, other) is none or result.has(other)))
    }
  }

  claim if old @is_valid() {
    every other in result { slot < other and @thrown_in(team, other) is not none }
  }

  before = @tallies(team, slot.day)
  if before.first_where(tally => tally.slot == slot)?.thrown == thrown { return [] }

  var after = before.filter(tally => tally.slot != slot)
  if thrown is some(counts) { after.push(Tally { slot, thrown: counts }) }
  days = days_unsettled(@steps(team), add_up(before), add_up(after))
  if after.is_empty() {
    @days.remove((team, slot.day))
  } else {
    @days.put((team, slot.day), Workday { tallies: after })
  }

  prove every other_team: TeamId {
    every other: Slot {
      @has_same_workloads(old self, other_team, other)
        or (other_team == team and slot < other and other.day <= slot.day + days)
    }
  } by {
    same_workloads(old self, self, team, slot, days, other_team, other)
  }

  @slots_after(team, slot, days)
}

// How many later days a change in one day's totals reaches. Most pitches change nobody's rest.
fn days_unsettled(steps: Steps, before: Map<Jersey, Int>, after: Map<Jersey, Int>) -> Int {
  claim 0 <= result <= max_days_off
  claim every jersey: Jersey { is_settled_within(result, steps, before, after, jersey) }

  var days = 0
  jerseys = before.keys() + after.keys()
  for done, jersey in jerseys {
    invariant every seen in jerseys[..done] { is_settled_within(days, steps, before, after, seen) }

    was = rest.days_off(steps, before.get(jersey) else 0)
    now = rest.days_off(steps, after.get(jersey) else 0)
    if was != now { days = max(days, max(was, now)) }
  }

  days
}
