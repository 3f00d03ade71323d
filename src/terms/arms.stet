// What the claims about days and rest mean.
part of arms

// What's filed for the team's game at this slot.
pub spec fn Arms.thrown_in(self, team: TeamId, slot: Slot) -> Map<Jersey, Int>? {
  @tallies(team, slot.day).first_where(tally => tally.slot == slot)?.thrown
}

// Each tally is filed under its own day, and just once.
pub spec fn Arms.is_valid(self) -> Bool {
  every team: TeamId {
    every day: Int {
      @tallies(team, day).all(tally => tally.slot.day == day)
        and @tallies(team, day).all_distinct(tally => tally.slot)
    }
  }
}

spec fn sum_for(tallies: [Tally], jersey: Jersey) -> Int {
  tallies.sum(tally => tally.thrown.get(jersey) else 0)
}

// A child's pitches in the games of that day that come before this one.
spec fn Arms.thrown_before(self, team: TeamId, slot: Slot, jersey: Jersey) -> Int {
  sum_for(@tallies(team, slot.day).filter(tally => tally.slot < slot), jersey)
}

// The day that a child is back, going by that day's pitches alone.
spec fn Arms.back_after(self, team: TeamId, day: Int, jersey: Jersey) -> Int {
  day + rest.days_earned(@steps(team), sum_for(@tallies(team, day), jersey)) + 1
}

// Whether `back` is the latest return that any day before `end` earned. It's none if they've all
// come by `day`.
spec fn Arms.is_owed(self, team: TeamId, day: Int, jersey: Jersey, back: Int?, end: Int) -> Bool {
  (every earlier: Int {
    earlier >= end or @back_after(team, earlier, jersey) <= (back else day)
  })
    and if back is some(latest) {
      latest > day and any earlier: Int {
        earlier < end and @back_after(team, earlier, jersey) == latest
      }
    } else {
      true
    }
}

// Whether each of the team's children brings the same pitches and the same rest to this game.
pub spec fn Arms.has_same_workloads(self, before: Arms, team: TeamId, slot: Slot) -> Bool {
  every jersey: Jersey {
    @thrown_before(team, slot, jersey) == before.thrown_before(team, slot, jersey)
      and every day: Int {
        day >= slot.day
          or max(@back_after(team, day, jersey), slot.day)
            == max(before.back_after(team, day, jersey), slot.day)
      }
  }
}

pub spec fn Arms.has_same_steps(self, before: Arms) -> Bool { identical(@rules, before.rules) }
pub spec fn Arms.has_same_pitches(self, before: Arms) -> Bool { identical(@days, before.days) }

// Whether a change in a child's total leaves their rest as it was, from so many days on.
spec fn is_settled_within(
  days: Int,
  steps: Steps,
  before: Map<Jersey, Int>,
  after: Map<Jersey, Int>,
  jersey: Jersey,
) -> Bool {
  was = rest.days_earned(steps, before.get(jersey) else 0)
  now = rest.days_earned(steps, after.get(jersey) else 0)
  was == now or max(was, now) <= days
}

// A change to one game's tally makes no difference to another team, to a game that isn't later, or
// to one that comes once the rest has ended both ways.
proof fn same_workloads(
  before: Arms,
  after: Arms,
  team: TeamId,
  slot: Slot,
  days: Int,
  other_team: TeamId,
  other: Slot,
) {
  require after.has_same_steps(before) and days >= 0
  require every any_team: TeamId {
    every day: Int {
      (any_team == team and day == slot.day)
        or identical(after.tallies(any_team, day), before.tallies(any_team, day))
    }
  }

  require identical(
    after.tallies(team, slot.day).filter(tally => tally.slot != slot),
    before.tallies(team, slot.day).filter(tally => tally.slot != slot),
  )
  require every jersey: Jersey {
    was = before.back_after(team, slot.day, jersey)
    now = after.back_after(team, slot.day, jersey)
    was == now or max(was, now) <= slot.day + days + 1
  }

  claim after.has_same_workloads(before, other_team, other)
    or (other_team == team and slot < other and other.day <= slot.day + days)

  (was, now) = (before.tallies(team, slot.day), after.tallies(team, slot.day))
  if not (slot < other) {
    earlier_without(was, slot, other)
    earlier_without(now, slot, other)
  }
}

proof fn earlier_without(tallies: [Tally], slot: Slot, other: Slot) {
  require not (slot < other)

  claim identical(
    tallies.filter(tally => tally.slot != slot).filter(tally => tally.slot < other),
    tallies.filter(tally => tally.slot < other),
  )
}
