// What a code means. These say who is out and who scores, straight from what was written.
part of running

// The lead runner is first, and no two share a base.
pub spec fn are_in_order(runners: [Runner]) -> Bool {
  every j in 0..runners.size {
    every i in 0..j { runners[i].base > runners[j].base }
  }
}

spec fn written(moves: [Move], from: Int) -> Finish? {
  claim (result is none) == moves.all(move => move.from != from)
  claim if result is some(finish) { moves.any(move => move.from == from and move.to == finish) }

  last = moves.last() else return none
  if last.from == from { last.to } else { written(moves[..moves.size - 1], from) }
}

// A runner is out only if that's written. So is a batter, unless they struck, grounded or flied
// out.
spec fn is_put_out(from: Int, outcome: Outcome?, moves: [Move]) -> Bool {
  if written(moves, from) is some(finish) { return finish is :out }
  from == 0 and outcome is some(:strikeout | :ground_out | :fly_out)
}

pub spec fn outs_made(runners: [Runner], outcome: Outcome?, moves: [Move]) -> Int {
  runners.count(runner => is_put_out(runner.base, outcome, moves))
    + if outcome is not none and is_put_out(0, outcome, moves) { 1 } else { 0 }
}

// Whether the way that a turn ended brings someone home, with no move written for them.
spec fn is_driven_in(from: Int, outcome: Outcome?, are_bases_loaded: Bool) -> Bool {
  match outcome {
    some(:home_run) => true
    some(:triple) => from >= 1
    some(:double) => from >= 2
    some(:single) => from == 3
    some(:walk | :hit_by_pitch | :error | :fielders_choice) => from == 3 and are_bases_loaded
    some(:strikeout | :ground_out | :fly_out) | none => false
  }
}

spec fn scores(from: Int, runners: [Runner], outcome: Outcome?, moves: [Move], outs: Int) -> Bool {
  if written(moves, from) is some(finish) { return finish is :home }
  outs + outs_made(runners, outcome, moves) < 3 and is_driven_in(from, outcome, runners.size == 3)
}

pub spec fn runs_scored(runners: [Runner], outcome: Outcome?, moves: [Move], outs: Int) -> Int {
  runners.count(runner => scores(runner.base, runners, outcome, moves, outs))
    + if outcome is not none and scores(0, runners, outcome, moves, outs) { 1 } else { 0 }
}

spec fn are_moved(before: [Trip], after: [Trip], moves: [Move]) -> Bool {
  after.size == before.size and every at, trip in before {
    after[at] == Trip { ..trip, to: written(moves, trip.from) else trip.to }
  }
}

proof fn outs_add_up(trips: [Trip], runners: [Runner], batter: Batter?, moves: [Move]) {
  require is_everyone(trips, runners, batter)
  require every trip in trips {
    (trip.to is :out) == is_put_out(trip.from, batter?.outcome, moves)
  }

  claim trips.count(trip => trip.to is :out) == outs_made(runners, batter?.outcome, moves)
}

proof fn runs_add_up(trips: [Trip], runners: [Runner], batter: Batter?, moves: [Move], outs: Int) {
  require is_everyone(trips, runners, batter)
  require every trip in trips {
    (trip.to is :home) == scores(trip.from, runners, batter?.outcome, moves, outs)
  }

  claim trips.count(trip => trip.to is :home) == runs_scored(runners, batter?.outcome, moves, outs)
}

pub spec fn is_everyone(trips: [Trip], runners: [Runner], batter: Batter?) -> Bool {
  trips.size == runners.size + (if batter is none { 0 } else { 1 })
    and (every at, runner in runners {
      trips[at].jersey == runner.jersey
        and trips[at].turn == runner.turn
        and trips[at].from == runner.base
    })
    and if batter is some(it) {
      trips[runners.size].jersey == it.turn.batter
        and trips[runners.size].turn == it.turn
        and trips[runners.size].from == 0
    } else {
      true
    }
}

pub spec fn nobody_passes(trips: [Trip]) -> Bool {
  every j in 0..trips.size {
    every i in 0..j {
      if trips[i].to is :base(ahead) and trips[j].to is :base(behind) { ahead > behind }
    }
  }
}

// Nobody scores from behind a runner who stays on base.
spec fn score_in_order(trips: [Trip]) -> Bool {
  every j in 0..trips.size {
    every i in 0..j { not (trips[i].to is :base(_) and trips[j].to is :home) }
  }
}
