// One team's pitchers, and how many pitches each has thrown.
import ./names { Jersey }
import ./news { Deed, News }

// The league's limit for one pitcher's day, as one game sets it, and the total at which to warn of
// it.
pub data PitchLimit { warn_at: Int, limit: Int } where 1 <= warn_at < limit

// A pitch past the limit isn't refused, since the broker only records what happened.
pub fn PitchLimit.alert(self, thrown: Int) -> Deed? {
  claim (result is some(:near_limit(_, _))) == (thrown == @warn_at)
  claim (result is some(:at_limit(_))) == (thrown == @limit)

  // A warning never comes too late to take the pitcher out.
  claim if result is some(:near_limit(_, _)) { thrown < @limit }

  if thrown == @warn_at { return :near_limit(thrown, @limit) }
  if thrown == @limit { return :at_limit(@limit) }
  none
}

// What a team's children bring to a game from other games. They bring nothing to an undated one.
pub data Workloads {
  earlier: Map<Jersey, Int> = Map(),  // their pitches in that day's earlier games
  resting: Map<Jersey, Int> = Map(),  // the day they're back, for those who are owed rest
}

pub fn Workloads.thrown_earlier(self, jersey: Jersey) -> Int { @earlier.get(jersey) else 0 }

pub type Staff {
  pub readonly workloads: Workloads,
  pub readonly pitcher: Jersey? = none,
  pub readonly totals: Map<Jersey, Int> = Map(),
  pub readonly put_in: Set<Jersey> = Set(),
}
  claim every _, thrown in @totals { thrown >= 0 }

pub fn Staff.new(workloads: Workloads) -> Staff { Staff { workloads } }

pub fn Staff.thrown_by(self, jersey: Jersey) -> Int { @totals.get(jersey) else 0 }

pub fn Staff.day_total(self, jersey: Jersey) -> Int {
  @workloads.thrown_earlier(jersey) + @thrown_by(jersey)
}

pub fn Staff.bring_in(edit self, jersey: Jersey) {
  // A pitcher who comes back carries on from their earlier total.
  claim @pitcher == jersey and identical(@totals, old @totals)

  @pitcher = jersey
}

// Notes that the pitcher has come into a game that has started, and returns what their followers
// should know before they throw.
pub fn Staff.take_the_mound(edit self, limit: PitchLimit) -> List<News> {
  claim identical(self, Staff { ..old self, put_in: @put_in })
  claim every jersey: Jersey {
    @put_in.has(jersey) == ((old @put_in).has(jersey) or @pitcher == jersey)
  }

  // It gives just the alerts that the workload calls for the first time, and the limit every time.
  claim every jersey: Jersey {
    every deed: Deed {
      is_first = not (old @put_in).has(jersey)
      is_spent = @workloads.thrown_earlier(jersey) + @thrown_by(jersey) >= limit.limit
      result.has(:player(jersey, deed))
        == (@pitcher == jersey
          and ((is_first and is_called_for(@workloads, limit, jersey, deed))
            or (is_spent and deed == :at_limit(limit.limit))))
    }
  }

  jersey = @pitcher else panic("a game doesn't start without pitchers")
  var alerts = List<News>()
  if @put_in.add(jersey) {
    if @workloads.resting.get(jersey) is some(back) {
      alerts.push(:player(jersey, :needs_rest(back)))
    }

    earlier = @workloads.thrown_earlier(jersey)
    if limit.warn_at <= earlier < limit.limit {
      alerts.push(:player(jersey, :near_limit(earlier, limit.limit)))
    }
  }

  if @day_total(jersey) >= limit.limit { alerts.push(:player(jersey, :at_limit(limit.limit))) }
  alerts
}

// Counts one pitch, and returns who threw it.
pub fn Staff.charge_pitch(edit self) -> Jersey {
  claim result == old @pitcher and @pitcher == old @pitcher
  claim @totals.get(result) == ((old @totals).get(result) else 0) + 1
  claim every other: Jersey {
    other == result or @totals.get(other) == (old @totals).get(other)
  }

  jersey = @pitcher else panic("a game doesn't start without pitchers")
  @totals[jersey] = @thrown_by(jersey) + 1
  jersey
}

// Whether this is an alert that's owed when this pitcher is first put in.
pub spec fn is_called_for(
  workloads: Workloads,
  pitch_limit: PitchLimit,
  jersey: Jersey,
  deed: Deed,
) -> Bool {
  earlier = workloads.earlier.get(jersey) else 0
  match deed {
    :needs_rest(back) => workloads.resting.get(jersey) == back
    :near_limit(thrown, limit) =>
      thrown == earlier and limit == pitch_limit.limit and pitch_limit.warn_at <= earlier < limit
    :at_limit(limit) => limit == pitch_limit.limit and earlier >= limit
    else => false
  }
}
