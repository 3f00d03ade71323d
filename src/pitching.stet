// One team's pitchers, and how many pitches each has thrown.
import ./names { Jersey }
import ./news { Deed, News }

// The league's limit for one pitcher's day, as one game sets it, and the total at which to warn of
// it.
pub data PitchLimit { warn_at: Int, limit: Int } where 1 <= warn_at < limit

// What there is to say of a pitcher who has this total for the day. Staff decides when it's said.
fn PitchLimit.alert(self, total: Int) -> Deed? {
  if total >= @limit { return :at_limit(@limit) }
  if total >= @warn_at { return :near_limit(total, @limit) }
  none
}

// What a team's children bring to a game from other games. They bring nothing to an undated one.
pub data Workloads {
  earlier: Map<Jersey, Int> = Map(),  // their pitches in that day's earlier games
  resting: Map<Jersey, Int> = Map(),  // the day they're back, for those who are owed rest
}

pub fn Workloads.thrown_earlier(self, jersey: Jersey) -> Int { @earlier.get(jersey) else 0 }

pub type Staff {
  pub readonly workloads: Workloads,
  pub readonly pitcher: Jersey? = none,
  pub readonly totals: Map<Jersey, Int> = Map(),
  pub readonly put_in: Set<Jersey> = Set(),
}
  claim every _, thrown in @totals { thrown >= 0 }

  // Nobody throws before they're put in.
  claim every jersey, _ in @totals { @put_in.has(jersey) }

pub fn Staff.new(workloads: Workloads) -> Staff { Staff { workloads } }

pub fn Staff.thrown_by(self, jersey: Jersey) -> Int { @totals.get(jersey) else 0 }

fn Staff.day_total(self, jersey: Jersey) -> Int {
  @workloads.thrown_earlier(jersey) + @thrown_by(jersey)
}

// Before the game starts, a child can be named and replaced without ever taking the mound.
pub fn Staff.name_pitcher(edit self, jersey: Jersey) {
  // A pitcher who comes back carries on from their earlier total.
  claim @pitcher == jersey and identical(@totals, old @totals)

  @pitcher = jersey
}

// Notes that the pitcher has come into a game that has started, and returns what their followers
// should know before they throw.
pub fn Staff.take_the_mound(edit self, limit: PitchLimit) -> List<News> {
  claim identical(self, Staff { ..old self, put_in: @put_in })
  claim every jersey: Jersey {
    @put_in.has(jersey) == ((old @put_in).has(jersey) or @pitcher == jersey)
  }

  // It gives just the alerts that the workload calls for the first time, and the limit every time.
  claim every jersey: Jersey {
    every deed: Deed {
      is_first = not (old @put_in).has(jersey)
      is_spent = @workloads.thrown_earlier(jersey) + @thrown_by(jersey) >= limit.limit
      result.has(:player(jersey, deed))
        == (@pitcher == jersey
          and ((is_first and is_called_for(@workloads, limit, jersey, deed))
            or (is_spent and deed == :at_limit(limit.limit))))
    }
  }

  jersey = @pitcher else panic("a game doesn't start without pitchers")
  is_first = @put_in.add(jersey)
  var alerts = List<News>()
  if is_first and @workloads.resting.get(jersey) is some(back) {
    alerts.push(:player(jersey, :needs_rest(back)))
  }

  if limit.alert(@day_total(jersey)) is some(alert) and (is_first or alert is :at_limit(_)) {
    alerts.push(:player(jersey, alert))
  }

  alerts
}

// Counts one pitch, and returns who threw it. A pitch past the limit isn't refused, since the
// broker only records what happened.
pub fn Staff.charge_pitch(edit self) -> Jersey {
  proved require is_put_in(self)

  claim result == old @pitcher and @pitcher == old @pitcher
  claim @totals.get(result) == ((old @totals).get(result) else 0) + 1
  claim every other: Jersey {
    other == result or @totals.get(other) == (old @totals).get(other)
  }

  jersey = @pitcher else panic("a game doesn't start without pitchers")
  @totals[jersey] = @thrown_by(jersey) + 1
  jersey
}

// Only the pitch that takes the day's total to one of the two numbers makes an alert.
pub fn Staff.alert_after_pitch(self, jersey: Jersey, limit: PitchLimit) -> Deed? {
  claim (result is some(:near_limit(_, _))) == (@day_total(jersey) == limit.warn_at)
  claim (result is some(:at_limit(_))) == (@day_total(jersey) == limit.limit)

  // A warning never comes too late to take the pitcher out.
  claim if result is some(:near_limit(_, _)) { @day_total(jersey) < limit.limit }

  total = @day_total(jersey)
  if total == limit.warn_at or total == limit.limit { limit.alert(total) } else { none }
}

pub spec fn is_put_in(staff: Staff) -> Bool {
  staff.pitcher is some(pitcher) and staff.put_in.has(pitcher)
}

// Whether this is an alert that's owed when this pitcher is first put in.
pub spec fn is_called_for(
  workloads: Workloads,
  pitch_limit: PitchLimit,
  jersey: Jersey,
  deed: Deed,
) -> Bool {
  earlier = workloads.earlier.get(jersey) else 0
  match deed {
    :needs_rest(back) => workloads.resting.get(jersey) == back
    :near_limit(thrown, limit) =>
      thrown == earlier and limit == pitch_limit.limit and pitch_limit.warn_at <= earlier < limit
    :at_limit(limit) => limit == pitch_limit.limit and earlier >= limit
    else => false
  }
}
