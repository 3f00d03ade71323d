// How many days off a day's pitches earn.

pub const max_days_off = 14

pub type Pitches = Int where 1 <= it <= 999
pub type DaysOff = Int where 1 <= it <= max_days_off

// A day's total of at least `pitches` earns this many days off.
pub data Step { pitches: Pitches, days: DaysOff }

pub type Steps = List<Step> where it.size <= 10 and are_rising(it)

fn are_rising(steps: [Step]) -> Bool {
  every j in 0..steps.size {
    every i in 0..j {
      steps[i].pitches < steps[j].pitches and steps[i].days < steps[j].days
    }
  }
}

pub fn days_off(steps: Steps, thrown: Int) -> Int {
  claim result == days_earned(steps, thrown)

  steps.last_where(step => step.pitches <= thrown)?.days else 0
}

// The most days of any step that the total reaches.
pub spec fn days_earned(steps: [Step], thrown: Int) -> Int {
  claim 0 <= result <= max_days_off
  claim every step in steps { thrown < step.pitches or step.days <= result }
  claim result == 0 or any step in steps { thrown >= step.pitches and step.days == result }

  last = steps.last() else return 0
  max(
    days_earned(steps[..steps.size - 1], thrown),
    if thrown >= last.pitches { last.days } else { 0 },
  )
}
