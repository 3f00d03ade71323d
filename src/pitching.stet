// One team's pitchers, and how many pitches each has thrown.
import ./names { Jersey }
import ./news { Deed }

// The league's limit for one pitcher in one game, and the total at which to warn of it.
pub data PitchLimit { warn_at: Int, limit: Int } where 1 <= warn_at < limit

// A pitch past the limit isn't refused, since the broker only records what happened.
pub fn PitchLimit.alert(self, thrown: Int) -> Deed? {
  claim (result is some(:near_limit(_, _))) == (thrown == @warn_at)
  claim (result is some(:at_limit(_))) == (thrown == @limit)

  // A warning never comes too late to take the pitcher out.
  claim if result is some(:near_limit(_, _)) { thrown < @limit }

  if thrown == @warn_at { return :near_limit(thrown, @limit) }
  if thrown == @limit { return :at_limit(@limit) }
  none
}

pub type Staff {
  pub readonly pitcher: Jersey? = none,
  pub readonly totals: Map<Jersey, Int> = Map(),
}

pub fn Staff.new() -> Staff { Staff {} }

pub fn Staff.thrown_by(self, jersey: Jersey) -> Int { @totals.get(jersey) else 0 }

pub fn Staff.bring_in(edit self, jersey: Jersey) {
  // A pitcher who comes back carries on from their earlier total.
  claim @pitcher == jersey and identical(@totals, old @totals)

  @pitcher = jersey
}

// Counts one pitch, and returns who threw it.
pub fn Staff.charge_pitch(edit self) -> Jersey {
  claim result == old @pitcher and @pitcher == old @pitcher
  claim @totals.get(result) == ((old @totals).get(result) else 0) + 1
  claim every other: Jersey {
    other == result or @totals.get(other) == (old @totals).get(other)
  }

  jersey = @pitcher else panic("a game doesn't start without pitchers")
  @totals[jersey] = @thrown_by(jersey) + 1
  jersey
}
