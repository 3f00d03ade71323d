// The terms that a game's claims use.
part of game

// **The bases.** Only the team at bat has anyone on base, only while the game is being played, and
// never two on one base. A half never goes on after its third out, and play never starts without
// lineups, and pitchers who have been put in.
pub spec fn Game.is_sound(self) -> Bool {
  @team(@half.batting.other()).offense.runners.is_empty()
    and (@phase is :playing or @at_bat().runners.is_empty())
    and running.are_in_order(@at_bat().runners)
    and 0 <= @outs <= 2
    and (@phase is :pregame or (has_taken_the_field(@away) and has_taken_the_field(@home)))
}

spec fn has_taken_the_field(team: Team) -> Bool { is_ready(team) and is_put_in(team.staff) }

spec fn Game.at_bat(self) -> Offense { @team(@half.batting).offense }

// How the batter's turn ends at this code, if it does.
spec fn ending(game: Game, code: Code) -> Outcome? {
  match code {
    :pitch(:ends_turn(outcome), _) => outcome
    :pitch(:ball, _) if game.balls == 3 => :walk
    :pitch(:strike, _) if game.strikes == 2 => :strikeout
    else => none
  }
}

spec fn outs_made(game: Game, code: Code) -> Int {
  match code {
    :pitch(_, moves) | :running(moves) =>
      running.outs_made(game.at_bat().runners, ending(game, code), moves)
    else => 0
  }
}

spec fn runs_scored(game: Game, code: Code) -> Int {
  match code {
    :pitch(_, moves) | :running(moves) =>
      running.runs_scored(game.at_bat().runners, ending(game, code), moves, game.outs)
    else => 0
  }
}

// Whether the team at bat has gained just what a turn's end, if any, and these moves stand for.
spec fn plays_out(before: Game, after: Game, outcome: Outcome?, moves: [Move]) -> Bool {
  side = before.half.batting
  (was, now) = (before.at_bat(), after.team(side).offense)
  outs = running.outs_made(was.runners, outcome, moves)
  runs = running.runs_scored(was.runners, outcome, moves, before.outs)
  now.turns == was.turns + (if outcome is none { 0 } else { 1 })
    and now.outs == was.outs + outs
    and now.runs == was.runs + runs
    and adds_runs(before.history, after.history, side, runs)
    and after.team(side.other()).offense == before.team(side.other()).offense
    and if before.outs + outs == 3 {
      after.outs == 0 and after.half.batting != side
    } else {
      after.outs == before.outs + outs
        and after.half == before.half
        and now.left_on_base == was.left_on_base
    }
}

spec fn run_event(half: Half, trip: Trip) -> Event {
  Event { side: half.batting, half, news: :player(trip.jersey, :scored), turn: trip.turn }
}

spec fn runs_told(events: [Event], side: Side) -> Int {
  events.count(event => event.side == side and event.news is :player(_, :scored))
}

// Whether `after` is `before` and more events, which tell of so many runs for one side and of no
// other.
spec fn adds_runs(before: [Event], after: [Event], side: Side, runs: Int) -> Bool {
  before.is_prefix_of(after)
    and runs_told(after, side) == runs_told(before, side) + runs
    and runs_told(after, side.other()) == runs_told(before, side.other())
}

spec fn adds_no_runs(before: [Event], after: [Event]) -> Bool { adds_runs(before, after, :away, 0) }

// Whether the history has the alert, if any, that the last pitch of this half called for.
spec fn has_told_of_last_pitch(game: Game, half: Half) -> Bool {
  side = half.batting.other()
  jersey = game.team(side).staff.pitcher else return false
  staff = game.team(side).staff
  thrown = (staff.workloads.earlier.get(jersey) else 0) + staff.thrown_by(jersey)
  PitchLimit { warn_at, limit } = game.pitch_limit
  warning = Event { side, half, news: :player(jersey, :near_limit(warn_at, limit)) }
  stop = Event { side, half, news: :player(jersey, :at_limit(limit)) }
  (thrown != warn_at or game.history.has(warning)) and (thrown != limit or game.history.has(stop))
}

spec fn is_pitch_by(game: Game, code: Code, side: Side, jersey: Jersey) -> Bool {
  code is :pitch(_, _) and side != game.half.batting and game.team(side).staff.pitcher == jersey
}

spec fn on_the_mound(game: Game, side: Side) -> Jersey? {
  if game.phase is :pregame { none } else { game.team(side).staff.pitcher }
}

spec fn has_reached_limit(game: Game, side: Side, jersey: Jersey) -> Bool {
  staff = game.team(side).staff
  (staff.workloads.earlier.get(jersey) else 0) + staff.thrown_by(jersey) >= game.pitch_limit.limit
}

// Whether an event since `before` says that this pitcher is at the limit, in the half in progress.
spec fn adds_at_limit(before: Game, after: Game, side: Side, jersey: Jersey) -> Bool {
  news: News = :player(jersey, :at_limit(after.pitch_limit.limit))
  any at in before.history.size..after.history.size {
    after.history[at] == Event { side, half: after.half, news }
  }
}

// Whether each of the side's pitchers who was put in owing rest, or already at the warning number
// or the limit, has had an event that says so.
pub spec fn Game.has_workload_alerts(self, side: Side) -> Bool {
  staff = @team(side).staff
  every jersey: Jersey {
    every deed: Deed {
      if staff.put_in.has(jersey)
          and pitching.is_called_for(staff.workloads, @pitch_limit, jersey, deed) {
        @history.any(event => event.side == side and event.news == :player(jersey, deed))
      }
    }
  }
}
