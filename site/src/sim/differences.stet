// How a draft differs from the plan in force, in the manager's words.
import ../rules/calendar
import ../rules/network { Route }
import ./dials { Dial }
import ./plan { Plan }

pub data Difference { key setting: Text, in_force: Text, drafted: Text }

// These are in the order of the plan's controls.
pub fn between(in_force: Plan, draft: Plan) -> List<Difference> {
  // A setting that's added to the plan can't be applied without being named.
  claim result.is_empty() == (in_force == draft)

  var found = List<Difference>()
  for route in Route.all {
    (was, now) = (in_force.schedule.days(route), draft.schedule.days(route))
    if was == now { continue }
    found.push(Difference {
      setting: "{route.label} van",
      in_force: calendar.short_days(was),
      drafted: calendar.short_days(now),
    })
  }

  for dial in Dial.all {
    (was, now) = (dial.setting(in_force), dial.setting(draft))
    if was == now { continue }
    found.push(Difference {
      setting: dial.label,
      in_force: dials.reading(dial, was),
      drafted: dials.reading(dial, now),
    })
  }

  found
}
