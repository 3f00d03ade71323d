// Keeps the journal true as a season changes. Each change replays the games that it bears on, and
// sends the differences.
part terms/corrections

import ./accounts { Caller }
import ./arms { Arms }
import ./calendar { GameTime, Slot }
import ./codes { Side }
import ./game { Game }
import ./games { Fixture, Games, Written }
import ./journal { Cause, Journal }
import ./mistake { IllegalPlay }
import ./names { GameId, TeamId }
import ./notices { Notice }
import ./pitching { PitchLimit }
import ./rejection { Rejection }
import ./rest { Steps }
import ./state { State }
import ./teams { Teams }

// Replays a game whose plays have changed, and sends the differences, in it and in later games.
pub fn score_game(edit state: State, id: GameId, written: Written, now: Moment) {
  // No other game can be the reason for a refusal.
  claim if fails {
    Games.replay_in_season(id: id) failed _ or Journal.check_quota(game: id) failed _
  }

  claim identical(state, State { ..old state, arms: state.arms, journal: state.journal })
  claim if succeeds and old state.is_valid() {
    state.is_valid() and state.journal.continues(old state.journal)
  }

  claim if succeeds and old state.is_valid() {
    state.journal.settles(
      old state.journal,
      id,
      true_notices(state.games, state.teams, old state.arms, id),
    )
  }

  claim if succeeds and old state.is_valid() {
    leaves_other_counts_alone(old state.arms, state.arms, id)
      and is_counted(
        state.games,
        state.arms,
        id,
        state.games.replay_in_season(id, state.teams, old state.arms),
      )
  }

  claim if succeeds and old state.is_valid() { corrects_affected_games(old state, state, id) }
  claim if succeeds and old state.is_valid() and state.games.scheduled(id)?.date is none {
    leaves_other_games_alone(old state.journal, state.journal, id)
  }

  game = correct_game(edit state, id, written, now, :own_game)
  affected = file_pitches(edit state.arms, id, state.games.fixture(id), game)
  prove if old state.is_valid() { affected.all(slot => slot.game != id) }
  amend_games(edit state, affected, now, :other_game(id))
  prove if old state.is_valid() {
    every other: GameId {
      if affected.any(slot => slot.game == other) {
        matches_replay_if_any(old state.journal, state, other)
      } else {
        other == id or state.journal.leaves_alone(old state.journal, other)
      }
    }
  }

  state.journal.check_quota(id)
}

// Gives a game its date, takes its pitches there, and sends the differences.
pub fn move_game(edit state: State, caller: Caller, id: GameId, date: GameTime, now: Moment) {
  claim if caller is not :league { fails :denied and identical(state, old state) }
  claim identical(state.accounts, old state.accounts) and identical(state.teams, old state.teams)
  claim state.games.has_same_plays(old state.games) and state.games.keeps_limits(old state.games)
  claim if succeeds and old state.is_valid() {
    state.is_valid() and state.journal.continues(old state.journal)
  }

  claim if succeeds and old state.is_valid() {
    corrects_affected_games(old state, state, none) and matches_replay(old state.journal, state, id)
  }

  claim if succeeds and old state.is_valid() {
    leaves_other_counts_alone(old state.arms, state.arms, id)
      and is_counted(
        state.games,
        state.arms,
        id,
        state.games.replay_in_season(id, state.teams, old state.arms),
      )
  }

  was = state.games.set_date(caller, id, date)
  game = state.games.replay_in_season(id, state.teams, state.arms)
  left = file_pitches(edit state.arms, id, was, none)
  prove if old state.is_valid() { state.games.accounts_for(state.arms) }
  joined = file_pitches(edit state.arms, id, state.games.fixture(id), game)
  affected = left + joined + [date.slot(id)]
  prove if old state.is_valid() { lists_affected_games(affected, old state.arms, state.arms) }
  amend_games(edit state, affected, now, :league, moved: id)
}

// A limit has no bearing on any other game, or on who threw what.
pub fn change_limit(edit state: State, caller: Caller, id: GameId, limit: PitchLimit, now: Moment) {
  claim if caller is not :league { fails :denied and identical(state, old state) }
  claim if caller is :league and old state.games.scheduled(id) is not none {
    succeeds or Games.replay_in_season(id: id) failed _
  }

  claim identical(state, State { ..old state, games: state.games, journal: state.journal })
  claim state.games.has_same_plays(old state.games)
  claim if succeeds { state.games.has_new_limit(old state.games, id, limit) }
  claim if succeeds and old state.is_valid() {
    state.is_valid() and state.journal.continues(old state.journal)
  }

  claim if succeeds and old state.is_valid() {
    matches_replay(old state.journal, state, id)
      and leaves_other_games_alone(old state.journal, state.journal, id)
  }

  state.games.set_limit(caller, id, limit)
  _ = correct_game(edit state, id, :nothing, now, :league)
}

// New steps may bear on any game that the team has started.
pub fn change_rest(edit state: State, caller: Caller, team: TeamId, steps: Steps, now: Moment) {
  claim if caller is not :league { fails :denied and identical(state, old state) }
  claim identical(state, State { ..old state, arms: state.arms, journal: state.journal })
  claim state.arms.has_same_pitches(old state.arms)
  claim if succeeds and old state.is_valid() {
    state.is_valid() and state.journal.continues(old state.journal)
  }

  claim if succeeds and old state.is_valid() { corrects_affected_games(old state, state, none) }

  state.arms.set_rest(caller, team, steps)
  state.teams.check_exists(team)
  amend_games(edit state, state.arms.slots(team), now, :league)
}

// Files a game's pitches under this fixture's date, or with none, takes them from there. Returns
// the other games that this may make a difference to.
fn file_pitches(edit arms: Arms, id: GameId, fixture: Fixture, game: read Game?) -> List<Slot> {
  claim leaves_other_counts_alone(old arms, arms, id)
    and lists_affected_games(result, old arms, arms)
  claim if old arms.is_valid() { arms.is_valid() }
  claim every team: TeamId {
    every slot: Slot {
      if fixture.slot(id) == slot and (team == fixture.away or team == fixture.home) {
        side: Side = if team == fixture.away { :away } else { :home }
        arms.thrown_in(team, slot) == game?.pitches(side)
      } else {
        identical(arms.thrown_in(team, slot), (old arms).thrown_in(team, slot))
      }
    }
  }

  // It names only the two teams' later games.
  claim if fixture.date is none { result.is_empty() }
  claim if old arms.is_valid() and fixture.slot(id) is some(slot) {
    every later in result {
      slot < later
        and (arms.thrown_in(fixture.away, later) is not none
          or arms.thrown_in(fixture.home, later) is not none)
    }
  }

  slot = fixture.slot(id) else return []
  arms.record(fixture.away, slot, game?.pitches(:away))
    + arms.record(fixture.home, slot, game?.pitches(:home))
}

// Sends the differences for games whose plays are the same, but whose workloads may not be. No
// game's pitches depend on another's, so this never has to go further. It passes over a game that
// has no replay, unless that's the one being moved.
fn amend_games(edit state: State, slots: [Slot], now: Moment, cause: Cause, moved: GameId? = none) {
  claim if moved is none { succeeds }
  claim identical(state, State { ..old state, journal: state.journal })
  claim if old state.journal.is_valid() {
    state.journal.is_valid() and state.journal.continues(old state.journal)
  }

  claim if succeeds and old state.journal.is_valid() {
    corrects_listed_games(old state.journal, state, slots) and every slot in slots {
      slot.game != moved or matches_replay(old state.journal, state, slot.game)
    }
  }

  var in_order = slots.sorted()
  in_order.dedup()
  for done, slot in in_order {
    invariant if old state.journal.is_valid() {
      state.journal.is_valid() and state.journal.continues(old state.journal)
    }

    invariant if old state.journal.is_valid() {
      corrects_listed_games(old state.journal, state, in_order[..done])
        and every it in in_order[..done] {
          it.game != moved or matches_replay(old state.journal, state, it.game)
        }
    }

    _ = correct_game(edit state, slot.game, :nothing, now, cause) catch e {
      match e {
        IllegalPlay(play) if slot.game == moved => fail play
        IllegalPlay(_) => {}  // It was saved under older rules, and waits for a FIX.
        Rejection(_) => panic("a dated game exists, and is within its quota of codes")
      }
    }
  }
}

// Replays one game, sends the differences, and returns the replay. If this fails, the game's
// notices stand as they were.
fn correct_game(
  edit state: State,
  id: GameId,
  written: Written,
  now: Moment,
  cause: Cause,
) -> Game {
  claim identical(state, State { ..old state, journal: state.journal })
  claim succeeds == (true_notices(state.games, state.teams, state.arms, id) returns _)
  claim if fails {
    identical(state, old state) and Games.replay_in_season(id: id) failed _
  }

  claim if succeeds {
    identical(result, state.games.replay_in_season(id, state.teams, state.arms))
  }

  claim if succeeds and old state.journal.is_valid() {
    state.journal.is_valid()
      and state.journal.continues(old state.journal)
      and matches_replay(old state.journal, state, id)
      and leaves_other_games_alone(old state.journal, state.journal, id)
  }

  game = state.games.replay_in_season(id, state.teams, state.arms)
  fixture = state.games.fixture(id)
  truth = notices.of_game(id, fixture, game)
  current = notices.current(id, fixture, game, truth, written)
  state.journal.publish(id, truth, now, cause, notice => not current.has(notice))
  game
}
