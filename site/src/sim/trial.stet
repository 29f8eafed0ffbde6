// Tries a plan on a year of the county's readers, who are the same for every plan.
import ./county { County }
import ./plan { Plan }
import ./tally { Tally }

// The county starts with every copy on a shelf, so its first weeks aren't typical.
pub const settling_days = 63

pub const trial_days = 364

pub data Outcome { plan: Plan, tally: Tally }

pub fn run(plan: Plan, days: Int = trial_days) -> Tally {
  var county = County(plan), tally = Tally {}
  while county.today() < settling_days { _ = county.advance() }
  while county.today() < settling_days + days { _ = tally.watch_hour(edit county) }
  tally
}
