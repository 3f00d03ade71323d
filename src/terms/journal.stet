// What's true of a journal.
part of journal

pub spec fn Journal.entry(self, team: TeamId, number: Int) -> Entry? {
  @entries.row((team, number))
}

// Whether this notice went out under this number.
pub spec fn Journal.has_said(self, number: Int, notice: Notice) -> Bool {
  @entry(notice.team, number) is some(entry)
    and entry.kind is not :retraction(_)
    and entry.notice == notice
}

// Whether the entry with the number `later` retracts this notice.
pub spec fn Journal.retracts(self, later: Int, number: Int, notice: Notice) -> Bool {
  @entry(notice.team, later) is some(entry)
    and entry.kind == :retraction(number)
    and entry.notice == notice
}

pub spec fn Journal.stands(self, number: Int, notice: Notice) -> Bool {
  @standing.row((notice.game, number)) == notice
}

spec fn Journal.is_standing(self, notice: Notice) -> Bool {
  any number: Int { @stands(number, notice) }
}

pub spec fn Journal.is_valid(self) -> Bool {
  @is_numbered() and @is_accounted_for() and @standing_was_said() and @retractions_are_right()
}

// Each entry is under its own team, and has a number of its own.
pub spec fn Journal.is_numbered(self) -> Bool {
  every team: TeamId {
    every number: Int {
      if @entry(team, number) is some(entry) {
        1 <= number <= @last_number()
          and entry.notice.team == team
          and every other: TeamId { other == team or @entry(other, number) is none }
      }
    }
  }
}

// Every notice that has gone out still stands, or has been retracted.
spec fn Journal.is_accounted_for(self) -> Bool {
  every number: Int {
    every notice: Notice {
      if @has_said(number, notice) {
        @stands(number, notice) or any later: Int { @retracts(later, number, notice) }
      }
    }
  }
}

spec fn Journal.standing_was_said(self) -> Bool {
  every game: GameId {
    every number: Int {
      if @standing.row((game, number)) is some(notice) {
        notice.game == game and @has_said(number, notice)
      }
    }
  }
}

// A retraction names an earlier notice, repeats it exactly, and ends its standing.
spec fn Journal.retractions_are_right(self) -> Bool {
  every team: TeamId {
    every later: Int {
      if @entry(team, later) is some(entry) and entry.kind is :retraction(number) {
        number < later and @has_said(number, entry.notice) and not @stands(number, entry.notice)
      }
    }
  }
}

// Whether this is `before` with entries added at its end.
pub spec fn Journal.continues(self, before: Journal) -> Bool {
  @last_number() >= before.last_number() and every team: TeamId {
    every number: Int {
      number > before.last_number() or @entry(team, number) == before.entry(team, number)
    }
  }
}

// Whether the notices that stand for this game are just those in `truth`.
pub spec fn Journal.agrees_with(self, game: GameId, truth: [Notice]) -> Bool {
  every notice: Notice {
    if notice.game == game { truth.has(notice) == @is_standing(notice) }
  }
}

// Whether the same notices stand for this game as did before, under the same numbers.
pub spec fn Journal.leaves_alone(self, before: Journal, game: GameId) -> Bool {
  every number: Int {
    every notice: Notice {
      notice.game != game or @stands(number, notice) == before.stands(number, notice)
    }
  }
}

// Whether this is `before` with one game brought into line with `truth`. What's still true of it
// stands under the same number.
pub spec fn Journal.settles(self, before: Journal, game: GameId, truth: [Notice]) -> Bool {
  @agrees_with(game, truth) and every number: Int {
    every notice: Notice {
      if notice.game == game and before.stands(number, notice) {
        @stands(number, notice) == truth.has(notice)
      }
    }
  }
}

// What stands is what stood before, without these.
spec fn Journal.stands_but_for(self, before: Journal, withdrawn: [Posted]) -> Bool {
  every number: Int {
    every notice: Notice {
      @stands(number, notice)
        == (before.stands(number, notice) and not withdrawn.has(Posted { number, notice }))
    }
  }
}

// What stands is what stood before, and these.
spec fn Journal.stands_also(self, before: Journal, fresh: [Notice]) -> Bool {
  (every notice in fresh { @is_standing(notice) }) and every number: Int {
    every notice: Notice {
      if before.stands(number, notice) {
        @stands(number, notice)
      } else {
        not @stands(number, notice) or fresh.has(notice)
      }
    }
  }
}
