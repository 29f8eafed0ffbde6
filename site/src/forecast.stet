// Tries plans on a year of readers, in the background, and remembers how they did.
import worker
import ./console
import ./sim/plan { Plan, usual_plan }
import ./sim/tally { Tally }
import ./sim/trial { Outcome }

// This is worked out when the page is built, so the first screen has its figures at once.
pub const usual = Outcome { plan: usual_plan, tally: trial.run(usual_plan) }

// This leaves a core or so for the map.
const trials_at_once = 3

var known: Map<Plan, Tally> = Map.of([usual], outcome => (outcome.plan, outcome.tally))

// The last draft of the manager's that has been tried. It stays on show until the next is ready.
pub var latest = usual
pub live is_stale = @latest.plan != console.draft

task follow_draft {
  restart on console.draft

  wanted = copy console.draft
  await study([copy wanted])
  @latest = outcome_of(wanted) else panic("it has just been tried")
}

pub fn outcome_of(tried: Plan) -> Outcome? { Outcome { plan: tried, tally: try @known.get(tried) } }

// Tries whichever of these plans are new.
pub fn study(take plans: List<Plan>) {
  untried = plans.filter(it => not @known.has(it))
  if untried.is_empty() { return }

  // This lets a slider come to rest first.
  await sleep(150ms)
  for batch in untried.chunks(trials_at_once) {
    _ = await all_of(batch, it => await try_plan(copy it))
  }
}

fn try_plan(take tried: Plan) {
  // If a worker can't be started, the page does the work itself.
  tally = (await worker.run(() => trial.run(tried))) else trial.run(tried)
  @known[tried] = tally
}
