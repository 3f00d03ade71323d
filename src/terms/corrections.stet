// The terms that the claims about corrections use.
part of corrections

// ## Pitches

// Whether this game's pitches are filed under its date, each team's as its own, and nowhere else.
pub spec fn is_counted(games: Games, arms: Arms, id: GameId, game: Game) -> Bool {
  every team: TeamId {
    every slot: Slot {
      if slot.game == id {
        side: Side = if games.scheduled(id)?.away == team { :away } else { :home }
        arms.thrown_in(team, slot)
          == if games.is_playing(team, slot) and game.phase is not :pregame {
            some(game.team(side).staff.totals)
          } else {
            none
          }
      }
    }
  }
}

pub spec fn leaves_other_counts_alone(before: Arms, after: Arms, id: GameId) -> Bool {
  after.has_same_steps(before) and every team: TeamId {
    every slot: Slot {
      slot.game == id or identical(after.thrown_in(team, slot), before.thrown_in(team, slot))
    }
  }
}

// Whether the team's game at this slot has started, and its children bring something else to it
// now.
spec fn is_affected(before: Arms, after: Arms, team: TeamId, slot: Slot) -> Bool {
  after.thrown_in(team, slot) is not none and not after.has_same_workloads(before, team, slot)
}

spec fn lists_affected_games(slots: [Slot], before: Arms, after: Arms) -> Bool {
  every team: TeamId {
    every slot: Slot {
      not is_affected(before, after, team, slot) or slots.has(slot)
    }
  }
}

// ## Notices

// All that's true to say of a game, going by its saved plays and its pitchers' workloads. Only
// claims call this.
pub fn true_notices(games: Games, teams: Teams, arms: Arms, id: GameId) -> List<Notice> {
  game = games.replay_in_season(id, teams, arms)
  notices.of_game(id, games.fixture(id), game)
}

// Whether the game's standing notices are just those that its replay gives, and those that stood
// before have kept their numbers.
pub spec fn matches_replay(before: Journal, after: State, id: GameId) -> Bool {
  true_notices(after.games, after.teams, after.arms, id) returns truth
    and after.journal.settles(before, id, truth)
}

// A game that can't be replayed, since a saved play has become illegal, keeps the notices it had.
spec fn matches_replay_if_any(before: Journal, after: State, id: GameId) -> Bool {
  if true_notices(after.games, after.teams, after.arms, id) returns _ {
    matches_replay(before, after, id)
  } else {
    after.journal.leaves_alone(before, id)
  }
}

pub spec fn leaves_other_games_alone(before: Journal, after: Journal, id: GameId) -> Bool {
  every other: GameId { other == id or after.leaves_alone(before, other) }
}

spec fn corrects_listed_games(before: Journal, after: State, slots: [Slot]) -> Bool {
  every id: GameId {
    if slots.any(slot => slot.game == id) {
      matches_replay_if_any(before, after, id)
    } else {
      after.journal.leaves_alone(before, id)
    }
  }
}

// Every game but the one being scored matches its replay or is left alone. One whose workloads have
// changed is left alone only if it has no replay.
pub spec fn corrects_affected_games(before: State, after: State, scored: GameId?) -> Bool {
  (every id: GameId {
    id == scored
      or matches_replay(before.journal, after, id)
      or after.journal.leaves_alone(before.journal, id)
  })
    and every team: TeamId {
      every slot: Slot {
        if is_affected(before.arms, after.arms, team, slot) {
          slot.game != scored and matches_replay_if_any(before.journal, after, slot.game)
        }
      }
    }
}
