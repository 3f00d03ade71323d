// Works out where the batter and each runner end up after one code.
part terms/running

import ./codes { Base, Finish, Move, Outcome, Start }
import ./mistake { Mistake }
import ./names { Jersey }

// A turn at bat. `number` counts that batter's turns in one half, from 1.
pub data Turn { batter: Jersey, number: Int }

// `turn` is the one that put them on base, which for a pinch runner is someone else's.
pub data Runner { jersey: Jersey, turn: Turn, base: Base }

// A batter whose turn has just ended.
pub data Batter { turn: Turn, outcome: Outcome }

// What became of one runner, or of the batter.
pub data Trip { jersey: Jersey, turn: Turn, from: Start, to: Finish }

// Returns a trip for each runner, and then the batter's. The lead runner comes first in both lists.
// `outs` is how many were out before this code.
pub fn plan(runners: [Runner], batter: Batter?, moves: [Move], outs: Int) -> List<Trip> {
  proved require are_in_order(runners)

  // A code with no moves written is never refused.
  claim if moves.is_empty() and outs < 3 { succeeds }

  claim if succeeds { is_everyone(result, runners, batter) }
  claim if succeeds {
    result.count(trip => trip.to is :out) == outs_made(runners, batter?.outcome, moves)
  }

  claim if succeeds {
    result.count(trip => trip.to is :home) == runs_scored(runners, batter?.outcome, moves, outs)
  }

  claim if succeeds { outs + result.count(trip => trip.to is :out) <= 3 }
  claim if succeeds and outs + result.count(trip => trip.to is :out) < 3 { nobody_passes(result) }

  // Whatever the outs, a run never counts while a runner ahead of it is still on base.
  claim if succeeds { score_in_order(result) }

  var trips = runners.map(runner => usual_trip(runner, runners, batter?.outcome))
  if batter is some(Batter { turn, outcome }) {
    trips.push(Trip { jersey: turn.batter, turn, from: 0, to: outcome.finish })
  }

  apply_moves(edit trips, moves, batter?.outcome)
  proof outs_add_up(trips, runners, batter, moves)

  outs_after = outs + trips.count(trip => trip.to is :out)
  if outs_after > 3 { fail Mistake.too_many_outs }
  if outs_after < 3 {
    prove if moves.is_empty() { nobody_passes(trips) }
    prove if moves.is_empty() { score_in_order(trips) }
    check_order(trips)
    proof runs_add_up(trips, runners, batter, moves, outs)
    return trips
  }

  // Only the scorekeeper saw whether a run beat the third out, so only a written one counts.
  written_runs = moves.filter(move => move.to is :home).map(move => move.from)
  batter_made_third_out = outs == 2 and batter?.outcome.finish == :out and trips.last()?.to == :out
  if batter_made_third_out and not written_runs.is_empty() { fail Mistake.run_after_out }
  counted = trips.map(trip => if trip.to is :home and not written_runs.has(trip.from) {
    Trip { ..trip, to: :base(3) }
  } else {
    trip
  })

  prove if moves.is_empty() { counted.all(trip => trip.to is not :home) }

  // Play stops there, so it doesn't matter which bases the others are left on.
  check_runs(counted)

  proof outs_add_up(counted, runners, batter, moves)
  proof runs_add_up(counted, runners, batter, moves, outs)
  counted
}

fn apply_moves(edit trips: List<Trip>, moves: [Move], outcome: Outcome?) {
  proved require every j in 0..trips.size {
    every i in 0..j { trips[i].from != trips[j].from }
  }

  claim if moves.is_empty() { succeeds }
  claim if succeeds { are_moved(old trips, trips, moves) }

  for move in moves {
    check_move(move, outcome)
    at = trips.find_where(trip => trip.from == move.from) else fail Mistake.no_runner
    trips[at].to = move.to
  }
}

fn usual_trip(runner: Runner, runners: [Runner], outcome: Outcome?) -> Trip {
  proved require are_in_order(runners) and runners.has(runner)

  claim result.jersey == runner.jersey and result.turn == runner.turn
  claim result.from == runner.base and result.to is not :out
  claim (result.to is :home) == is_driven_in(runner.base, outcome, runners.size == 3)

  var base: Int = runner.base
  if outcome is some(ending) {
    is_forced = ending.finish is not :out
      and runners.count(other => other.base < runner.base) == runner.base - 1
    base += max(ending.runners_advance, if is_forced { 1 } else { 0 })
  }

  to: Finish = if Base.of(base) is some(reached) { :base(reached) } else { :home }
  Trip { jersey: runner.jersey, turn: runner.turn, from: runner.base, to }
}

// How many bases from the plate this is. Someone who's out has no place on the bases.
fn distance(finish: Finish) -> Int? {
  match finish {
    :out => none
    :base(base) => base
    :home => 4
  }
}

fn check_move(move: Move, outcome: Outcome?) {
  reached = distance(move.to) else return
  if reached < move.from { fail Mistake.backward }
  if move.from == 0 and outcome is some(ending) {
    // A batter who strikes out may still run, if the catcher drops the ball.
    if ending is :ground_out | :fly_out { fail Mistake.batter_is_out }
    if distance(ending.finish) is some(earned) and reached < earned { fail Mistake.backward }
  }
}

fn check_order(trips: [Trip]) {
  claim succeeds == (nobody_passes(trips) and score_in_order(trips))

  var ahead = 4
  for trip in trips {
    reached = distance(trip.to) else continue
    if reached >= ahead and ahead < 4 { fail Mistake.passing }
    ahead = reached
  }
}

fn check_runs(trips: [Trip]) {
  claim succeeds == score_in_order(trips)

  first_left = trips.find_where(trip => trip.to is :base(_)) else return
  if trips[first_left..].any(trip => trip.to is :home) { fail Mistake.passing }
}
