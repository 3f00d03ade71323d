// The terms that the claims about corrections use.
part of corrections

// All that's true to say of a game, going by its saved plays and its pitchers' workloads. Only
// claims call this.
pub fn true_notices(games: Games, teams: Teams, arms: Arms, id: GameId) -> List<Notice> {
  game = games.replay_in_season(id, teams, arms)
  notices.of_game(id, games.fixture(id), game)
}

// Whether this game's pitches are filed under its date, each team's as its own, and nowhere else.
pub spec fn is_counted(games: Games, arms: Arms, id: GameId, game: Game) -> Bool {
  every team: TeamId {
    every slot: Slot {
      if slot.game == id {
        side: Side = if games.scheduled(id)?.away == team { :away } else { :home }
        arms.thrown_in(team, slot)
          == if games.is_playing(team, slot) and game.phase is not :pregame {
            some(game.team(side).staff.totals)
          } else {
            none
          }
      }
    }
  }
}

pub spec fn counts_only(before: Arms, after: Arms, id: GameId) -> Bool {
  after.has_same_steps(before) and every team: TeamId {
    every slot: Slot {
      slot.game == id or identical(after.thrown_in(team, slot), before.thrown_in(team, slot))
    }
  }
}

// Whether the team's game at this slot has started, and its children bring something else to it
// now.
spec fn is_unsettled(before: Arms, after: Arms, team: TeamId, slot: Slot) -> Bool {
  after.thrown_in(team, slot) is not none and not after.has_same_workloads(before, team, slot)
}

spec fn lists_unsettled(slots: [Slot], before: Arms, after: Arms) -> Bool {
  every team: TeamId {
    every slot: Slot {
      not is_unsettled(before, after, team, slot) or slots.has(slot)
    }
  }
}

// Whether the game's standing notices are just those that its replay gives, and those that stood
// before have kept their numbers.
pub spec fn is_settled(before: Journal, after: State, id: GameId) -> Bool {
  true_notices(after.games, after.teams, after.arms, id) returns truth
    and after.journal.settles(before, id, truth)
}

// A game that can't be replayed, since a saved play has become illegal, keeps the notices it had.
pub spec fn is_amended(before: Journal, after: State, id: GameId) -> Bool {
  if true_notices(after.games, after.teams, after.arms, id) returns _ {
    is_settled(before, after, id)
  } else {
    after.journal.leaves_alone(before, id)
  }
}

pub spec fn changes_only(before: Journal, after: Journal, id: GameId) -> Bool {
  every other: GameId { other == id or after.leaves_alone(before, other) }
}

spec fn amends_just(before: Journal, after: State, slots: [Slot]) -> Bool {
  every id: GameId {
    if slots.any(slot => slot.game == id) {
      is_amended(before, after, id)
    } else {
      after.journal.leaves_alone(before, id)
    }
  }
}

// Every game but the one being scored is settled or left alone, and it's amended if its workloads
// changed.
pub spec fn has_amended(before: State, after: State, scored: GameId?) -> Bool {
  (every id: GameId {
    id == scored
      or is_settled(before.journal, after, id)
      or after.journal.leaves_alone(before.journal, id)
  })
    and every team: TeamId {
      every slot: Slot {
        if is_unsettled(before.arms, after.arms, team, slot) {
          slot.game != scored and is_amended(before.journal, after, slot.game)
        }
      }
    }
}
