// Tries the manager's plan on a year of readers, in the background, whenever she changes it.
import worker
import ./console
import ./sim/plan { Plan, usual_plan }
import ./sim/trial { Outcome }

pub const usual = Outcome { plan: usual_plan, tally: trial.run(usual_plan) }

pub var latest = usual
pub live is_stale = @latest.plan != console.plan

task follow_plan {
  restart on console.plan

  if not @is_stale { return }

  // This lets a slider come to rest first.
  await sleep(150ms)
  @latest = await try_plan(console.plan)
}

// If a worker can't be started, the page does the work itself.
pub fn try_plan(take tried: Plan) -> Outcome {
  Outcome { tally: (await worker.run(() => trial.run(tried))) else trial.run(tried), plan: tried }
}
