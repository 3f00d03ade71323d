// One team's runners, and what has become of each batter who has finished a turn.
import ./codes { Base, Move }
import ./mistake { Mistake }
import ./names { Jersey }
import ./running { Batter, Runner, Trip }

pub type Offense {
  pub readonly turns: Int = 0,
  pub readonly outs: Int = 0,
  pub readonly runs: Int = 0,
  pub readonly left_on_base: Int = 0,
  pub readonly runners: List<Runner> = [],  // The lead runner is first.
}
  // **Every batter is counted.** Each finished turn is out, on base, scored or left on base.
  claim @turns == @outs + @runners.size + @runs + @left_on_base
  claim @outs >= 0 and @runs >= 0 and @left_on_base >= 0

pub fn Offense.new() -> Offense { Offense {} }

pub fn Offense.is_on_base(self, jersey: Jersey) -> Bool {
  @runners.any(runner => runner.jersey == jersey)
}

// Plays out one code, and returns what became of everyone. `outs` is the outs in this half inning.
pub fn Offense.advance(edit self, batter: Batter?, moves: [Move], outs: Int) -> List<Trip> {
  proved require running.are_in_order(@runners)

  claim if succeeds {
    @turns == old @turns + if batter is none { 0 } else { 1 }
  }

  claim if succeeds { @outs == old @outs + result.count(trip => trip.to is :out) }
  claim if succeeds {
    @outs == old @outs + running.outs_made(old @runners, batter?.outcome, moves)
  }

  claim if succeeds {
    @runs == old @runs + running.runs_scored(old @runners, batter?.outcome, moves, outs)
  }

  claim if succeeds { outs + @outs - old @outs <= 3 }
  claim if succeeds and outs + @outs - old @outs < 3 { running.are_in_order(@runners) }
  claim @left_on_base == old @left_on_base
  claim if moves.is_empty() and outs < 3 { succeeds }

  trips = running.plan(@runners, batter, moves, outs)
  if batter is not none { @turns += 1 }
  @outs += trips.count(trip => trip.to is :out)
  @runs += trips.count(trip => trip.to is :home)
  @runners = still_on_base(trips)
  trips
}

fn still_on_base(trips: [Trip]) -> List<Runner> {
  claim result.size + trips.count(trip => trip.to is :out) + trips.count(trip => trip.to is :home)
    == trips.size
  claim if running.nobody_passes(trips) { running.are_in_order(result) }

  var runners = List<Runner>()
  for at, trip in trips {
    invariant every runner in runners {
      any i in 0..at { trips[i].to == :base(runner.base) }
    }

    if trip.to is :base(base) {
      runners.push(Runner { jersey: trip.jersey, turn: trip.turn, base })
    }
  }

  runners
}

// The pinch runner takes over the turn, so whatever becomes of them is counted for it.
pub fn Offense.replace_runner(edit self, base: Base, jersey: Jersey) {
  claim identical(self, Offense { ..old self, runners: @runners })
  claim if running.are_in_order(old @runners) { running.are_in_order(@runners) }

  if @is_on_base(jersey) { fail Mistake.already_on_base }
  at = @runners.find_where(runner => runner.base == base) else fail Mistake.no_runner
  @runners[at].jersey = jersey
}

pub fn Offense.leave_runners(edit self) {
  claim @runners.is_empty() and @left_on_base == old @left_on_base + old @runners.size
  claim @turns == old @turns and @outs == old @outs and @runs == old @runs

  @left_on_base += @runners.size
  @runners.clear()
}
