// Who may write which plays, and what writing them does.
part of games

pub spec fn Games.scheduled(self, id: GameId) -> Fixture? { @fixtures.row(id) }

pub spec fn Games.codes(self, id: GameId, number: PlayNumber) -> Text? {
  @lines.row((id, number))?.codes
}

pub spec fn Games.is_scorekeeper(self, caller: Caller, id: GameId) -> Bool {
  caller is :person(user, _) and @fixtures.row(id)?.scorekeeper == user
}

// It's the next play, or one that's being sent again.
pub spec fn Games.may_add(self, caller: Caller, id: GameId, play: Play) -> Bool {
  @is_scorekeeper(caller, id) and match @codes(id, play.number) {
    some(saved) => saved == play.codes
    none => play.number == @lines.count_in(:under(id)) + 1
  }
}

pub spec fn Games.may_fix(self, caller: Caller, id: GameId, plays: [Play]) -> Bool {
  @is_scorekeeper(caller, id) and every play in plays { @codes(id, play.number) is not none }
}

// Whether this is `before` with these plays written in one game, and nothing else changed.
pub spec fn Games.is_after(self, before: Games, id: GameId, plays: [Play]) -> Bool {
  identical(@fixtures, before.fixtures) and every game: GameId {
    every number: PlayNumber {
      @codes(game, number)
        == if game == id {
          last_written(plays, number) else before.codes(game, number)
        } else {
          before.codes(game, number)
        }
    }
  }
}

pub spec fn Games.has_same_plays(self, before: Games) -> Bool { identical(@lines, before.lines) }

pub spec fn Games.has_same_schedule(self, before: Games) -> Bool {
  identical(@fixtures, before.fixtures)
}

pub spec fn Games.keeps_limits(self, before: Games) -> Bool {
  every id: GameId {
    if before.scheduled(id) is some(was) { @scheduled(id)?.pitch_limit == was.pitch_limit }
  }
}

// Whether this is `before` with one game's limit replaced, and the rest of the schedule as it was.
pub spec fn Games.has_new_limit(self, before: Games, id: GameId, pitch_limit: PitchLimit) -> Bool {
  before.scheduled(id) is some(was)
    and @scheduled(id) == Fixture { ..was, pitch_limit }
    and every other: GameId { other == id or @scheduled(other) == before.scheduled(other) }
}

spec fn last_written(plays: [Play], number: PlayNumber) -> Text? {
  last = plays.last() else return none
  if last.number == number { last.codes } else { last_written(plays[..plays.size - 1], number) }
}

// Whether the schedule has the team playing in that game, at that date and time.
pub spec fn Games.is_playing(self, team: TeamId, slot: Slot) -> Bool {
  @fixtures.row(slot.game) is some(fixture)
    and (fixture.away == team or fixture.home == team)
    and fixture.date is some(date)
    and date.day == slot.day
    and date.minute == slot.minute
}

// Pitches are filed only under their game's teams and its date, and only once.
pub spec fn Games.accounts_for(self, arms: Arms) -> Bool {
  arms.is_valid() and every team: TeamId {
    every slot: Slot {
      arms.thrown_in(team, slot) is none or @is_playing(team, slot)
    }
  }
}
