// Works out where the batter and each runner end up after one code.
import ./codes { Base, Finish, Move, Outcome, Start }
import ./mistake { Mistake }
import ./names { Jersey }

pub data Runner { jersey: Jersey, base: Base }

// A batter whose turn has just ended.
pub data Batter { jersey: Jersey, outcome: Outcome }

// What became of one runner, or of the batter.
pub data Trip { jersey: Jersey, from: Start, to: Finish }

// Returns a trip for each runner, and then the batter's. The lead runner comes first in both lists.
// `outs` is how many were out before this code.
pub fn plan(runners: [Runner], batter: Batter?, moves: [Move], outs: Int) -> List<Trip> {
  claim if succeeds {
    result.size == runners.size + if batter is none { 0 } else { 1 }
  }

  var trips = runners.map(runner => usual_trip(runner, runners, batter?.outcome))
  if batter is some(Batter { jersey, outcome }) {
    trips.push(Trip { jersey, from: 0, to: outcome.finish })
  }

  for move in moves {
    check_move(move, batter?.outcome)
    at = trips.find_where(trip => trip.from == move.from) else fail Mistake.no_runner
    trips[at].to = move.to
  }

  outs_after = outs + trips.count(trip => trip.to is :out)
  if outs_after > 3 { fail Mistake.too_many_outs }
  if outs_after < 3 {
    check_order(trips)
    return trips
  }

  // Only the scorekeeper saw whether a run beat the third out, so only a written one counts.
  written_runs = moves.filter(move => move.to is :home).map(move => move.from)
  batter_made_third_out = outs == 2 and batter?.outcome.finish == :out and trips.last()?.to == :out
  if batter_made_third_out and not written_runs.is_empty() { fail Mistake.run_after_out }
  trips.map(trip => if trip.to is :home and not written_runs.has(trip.from) {
    Trip { ..trip, to: :base(3) }
  } else {
    trip
  })
}

fn usual_trip(runner: Runner, runners: [Runner], outcome: Outcome?) -> Trip {
  var base: Int = runner.base
  if outcome is some(ending) {
    is_forced = ending.finish is not :out
      and runners.count(other => other.base < runner.base) == runner.base - 1
    base += max(ending.runners_advance, if is_forced { 1 } else { 0 })
  }

  to: Finish = if Base.of(base) is some(reached) { :base(reached) } else { :home }
  Trip { jersey: runner.jersey, from: runner.base, to }
}

// How many bases from the plate this is. Someone who's out has no place on the bases.
fn distance(finish: Finish) -> Int? {
  match finish {
    :out => none
    :base(base) => base
    :home => 4
  }
}

fn check_move(move: Move, outcome: Outcome?) {
  reached = distance(move.to) else return
  if reached < move.from { fail Mistake.backward }
  if move.from == 0 and outcome is some(ending) {
    // A batter who strikes out may still run, if the catcher drops the ball.
    if ending is :ground_out | :fly_out { fail Mistake.batter_is_out }
    if distance(ending.finish) is some(earned) and reached < earned { fail Mistake.backward }
  }
}

fn check_order(trips: [Trip]) {
  var ahead = 4
  for reached in trips.filter_map(trip => distance(trip.to)) {
    if reached >= ahead and ahead < 4 { fail Mistake.passing }
    ahead = reached
  }
}
