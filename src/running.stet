// Works out where the batter and each runner end up after one code.
import ./codes { Base, Finish, Move, Outcome, Start }
import ./mistake { Mistake }
import ./names { Jersey }

pub data Runner { jersey: Jersey, base: Base }

// A batter whose turn has just ended.
pub data Batter { jersey: Jersey, outcome: Outcome }

// What became of one runner, or of the batter.
pub data Trip { jersey: Jersey, from: Start, to: Finish }

// ## What a code means
// These are for claims. They say who is out and who scores, straight from what was written.

// The lead runner is first, and no two share a base.
pub spec fn are_in_order(runners: [Runner]) -> Bool {
  every j in 0..runners.size {
    every i in 0..j { runners[i].base > runners[j].base }
  }
}

spec fn written(moves: [Move], from: Int) -> Finish? {
  claim (result is none) == moves.all(move => move.from != from)
  claim if result is some(finish) { moves.any(move => move.from == from and move.to == finish) }

  last = moves.last() else return none
  if last.from == from { last.to } else { written(moves[..moves.size - 1], from) }
}

// A runner is out only if that's written. So is a batter, unless they struck, grounded or flied
// out.
spec fn is_put_out(from: Int, outcome: Outcome?, moves: [Move]) -> Bool {
  if written(moves, from) is some(finish) { return finish is :out }
  from == 0 and outcome is some(:strikeout | :ground_out | :fly_out)
}

pub spec fn outs_made(runners: [Runner], outcome: Outcome?, moves: [Move]) -> Int {
  runners.count(runner => is_put_out(runner.base, outcome, moves))
    + if outcome is not none and is_put_out(0, outcome, moves) { 1 } else { 0 }
}

// Whether the way that a turn ended brings someone home, with no move written for them.
spec fn is_driven_in(from: Int, outcome: Outcome?, are_bases_loaded: Bool) -> Bool {
  match outcome {
    some(:home_run) => true
    some(:triple) => from >= 1
    some(:double) => from >= 2
    some(:single) => from == 3
    some(:walk | :hit_by_pitch | :error | :fielders_choice) => from == 3 and are_bases_loaded
    some(:strikeout | :ground_out | :fly_out) | none => false
  }
}

spec fn scores(from: Int, runners: [Runner], outcome: Outcome?, moves: [Move], outs: Int) -> Bool {
  if written(moves, from) is some(finish) { return finish is :home }
  outs + outs_made(runners, outcome, moves) < 3 and is_driven_in(from, outcome, runners.size == 3)
}

pub spec fn runs_scored(runners: [Runner], outcome: Outcome?, moves: [Move], outs: Int) -> Int {
  runners.count(runner => scores(runner.base, runners, outcome, moves, outs))
    + if outcome is not none and scores(0, runners, outcome, moves, outs) { 1 } else { 0 }
}

// ## Working it out

// Returns a trip for each runner, and then the batter's. The lead runner comes first in both lists.
// `outs` is how many were out before this code.
pub fn plan(runners: [Runner], batter: Batter?, moves: [Move], outs: Int) -> List<Trip> {
  proved require are_in_order(runners)

  // A code with no moves written is never refused.
  claim if moves.is_empty() and outs < 3 { succeeds }

  claim if succeeds { is_everyone(result, runners, batter) }
  claim if succeeds {
    result.count(trip => trip.to is :out) == outs_made(runners, batter?.outcome, moves)
  }

  claim if succeeds {
    result.count(trip => trip.to is :home) == runs_scored(runners, batter?.outcome, moves, outs)
  }

  claim if succeeds { outs + result.count(trip => trip.to is :out) <= 3 }
  claim if succeeds and outs + result.count(trip => trip.to is :out) < 3 { nobody_passes(result) }

  var trips = runners.map(runner => usual_trip(runner, runners, batter?.outcome))
  if batter is some(Batter { jersey, outcome }) {
    trips.push(Trip { jersey, from: 0, to: outcome.finish })
  }

  apply_moves(edit trips, moves, batter?.outcome)
  proof outs_add_up(trips, runners, batter, moves)

  outs_after = outs + trips.count(trip => trip.to is :out)
  if outs_after > 3 { fail Mistake.too_many_outs }
  if outs_after < 3 {
    check_order(trips)
    proof runs_add_up(trips, runners, batter, moves, outs)
    return trips
  }

  // Only the scorekeeper saw whether a run beat the third out, so only a written one counts.
  written_runs = moves.filter(move => move.to is :home).map(move => move.from)
  batter_made_third_out = outs == 2 and batter?.outcome.finish == :out and trips.last()?.to == :out
  if batter_made_third_out and not written_runs.is_empty() { fail Mistake.run_after_out }
  counted = trips.map(trip => if trip.to is :home and not written_runs.has(trip.from) {
    Trip { ..trip, to: :base(3) }
  } else {
    trip
  })

  proof outs_add_up(counted, runners, batter, moves)
  proof runs_add_up(counted, runners, batter, moves, outs)
  counted
}

fn apply_moves(edit trips: List<Trip>, moves: [Move], outcome: Outcome?) {
  proved require every j in 0..trips.size {
    every i in 0..j { trips[i].from != trips[j].from }
  }

  claim if moves.is_empty() { succeeds }
  claim if succeeds { are_moved(old trips, trips, moves) }

  for move in moves {
    check_move(move, outcome)
    at = trips.find_where(trip => trip.from == move.from) else fail Mistake.no_runner
    trips[at].to = move.to
  }
}

spec fn are_moved(before: [Trip], after: [Trip], moves: [Move]) -> Bool {
  after.size == before.size and every at, trip in before {
    after[at] == Trip { ..trip, to: written(moves, trip.from) else trip.to }
  }
}

proof fn outs_add_up(trips: [Trip], runners: [Runner], batter: Batter?, moves: [Move]) {
  require is_everyone(trips, runners, batter)
  require every trip in trips {
    (trip.to is :out) == is_put_out(trip.from, batter?.outcome, moves)
  }

  claim trips.count(trip => trip.to is :out) == outs_made(runners, batter?.outcome, moves)
}

proof fn runs_add_up(trips: [Trip], runners: [Runner], batter: Batter?, moves: [Move], outs: Int) {
  require is_everyone(trips, runners, batter)
  require every trip in trips {
    (trip.to is :home) == scores(trip.from, runners, batter?.outcome, moves, outs)
  }

  claim trips.count(trip => trip.to is :home) == runs_scored(runners, batter?.outcome, moves, outs)
}

pub spec fn is_everyone(trips: [Trip], runners: [Runner], batter: Batter?) -> Bool {
  trips.size == runners.size + (if batter is none { 0 } else { 1 })
    and (every at, runner in runners {
      trips[at].jersey == runner.jersey and trips[at].from == runner.base
    })
    and if batter is some(it) {
      trips[runners.size].jersey == it.jersey and trips[runners.size].from == 0
    } else {
      true
    }
}

pub spec fn nobody_passes(trips: [Trip]) -> Bool {
  every j in 0..trips.size {
    every i in 0..j {
      if trips[i].to is :base(ahead) and trips[j].to is :base(behind) { ahead > behind }
    }
  }
}

// Nobody scores from behind a runner who stays on base.
spec fn score_in_order(trips: [Trip]) -> Bool {
  every j in 0..trips.size {
    every i in 0..j { not (trips[i].to is :base(_) and trips[j].to is :home) }
  }
}

fn usual_trip(runner: Runner, runners: [Runner], outcome: Outcome?) -> Trip {
  proved require are_in_order(runners) and runners.has(runner)

  claim result.jersey == runner.jersey and result.from == runner.base and result.to is not :out
  claim (result.to is :home) == is_driven_in(runner.base, outcome, runners.size == 3)

  var base: Int = runner.base
  if outcome is some(ending) {
    is_forced = ending.finish is not :out
      and runners.count(other => other.base < runner.base) == runner.base - 1
    base += max(ending.runners_advance, if is_forced { 1 } else { 0 })
  }

  to: Finish = if Base.of(base) is some(reached) { :base(reached) } else { :home }
  Trip { jersey: runner.jersey, from: runner.base, to }
}

// How many bases from the plate this is. Someone who's out has no place on the bases.
fn distance(finish: Finish) -> Int? {
  match finish {
    :out => none
    :base(base) => base
    :home => 4
  }
}

fn check_move(move: Move, outcome: Outcome?) {
  reached = distance(move.to) else return
  if reached < move.from { fail Mistake.backward }
  if move.from == 0 and outcome is some(ending) {
    // A batter who strikes out may still run, if the catcher drops the ball.
    if ending is :ground_out | :fly_out { fail Mistake.batter_is_out }
    if distance(ending.finish) is some(earned) and reached < earned { fail Mistake.backward }
  }
}

fn check_order(trips: [Trip]) {
  claim if succeeds { nobody_passes(trips) }
  claim if nobody_passes(trips) and score_in_order(trips) { succeeds }

  var ahead = 4
  for trip in trips {
    reached = distance(trip.to) else continue
    if reached >= ahead and ahead < 4 { fail Mistake.passing }
    ahead = reached
  }
}
