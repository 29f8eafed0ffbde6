// The state of the page: the running county, the clock that drives it, and the manager's draft.
import storage
import tab
import widgets/toasts
import ./rules/network { Branch }
import ./sim/catalog { Title }
import ./sim/clubs { Booking }
import ./sim/plan { Plan, usual_plan }
import ./sim/session { Session }

pub table Speed | label: Str | time_per_hour: Duration {
  slow          | "Slow"     | 1200ms
  steady        | "Steady"   | 500ms
  fast          | "Fast"     | 120ms
}

// The plan outlasts a reload, and the county starts over with it. Every tab follows it.
live saved_plan = storage.slot("plan", usual_plan, on.outside_change: follow_saved_plan())

pub var session = Session(@saved_plan.value)

// This tells one session from the next.
pub var restarts = 0
pub var is_running = true
pub var speed = Speed.steady

// The plan in force.
pub live plan = @session.county.plan

// The plan that the manager is trying. It's the plan in force until she changes something.
pub var draft = copy @plan
pub live has_draft = @draft != @plan

// Apply saves the whole plan, so one that's out of date would undo what was saved since.
tested claim @plan == @saved_plan.value

task run_clock {
  run while @is_running and tab.visible
  restart on @speed

  loop {
    await sleep(@speed.time_per_hour)
    @session.advance()
  }
}

pub fn toggle_clock() { @is_running = not @is_running }

pub fn set_speed(chosen: Speed) { @speed = chosen }

pub fn step_hour() {
  @is_running = false
  @session.advance()
}

// The plan and the draft are kept.
pub fn start_over() {
  @session = Session(@plan)
  @restarts += 1
}

pub fn skip_days(days: Int) { @session.skip_days(days) }

pub fn set_draft(chosen: Plan) { @draft = chosen }

pub fn apply_draft() {
  @session.adopt(@draft)
  @saved_plan.set(@draft)
}

pub fn discard_draft() { @draft = @plan }

fn follow_saved_plan() {
  // The manager is in the other tab just now, so this stays until it's closed.
  if @has_draft {
    toasts.show(
      "Another tab applied a plan, so your draft was dropped.",
      kind: :warning,
      duration: 0s,
    )
  }

  @session.adopt(@saved_plan.value)
  discard_draft()
}

pub fn request(title: Title, reader: Str, branch: Branch) {
  @session.request(title, reader, branch)
}

pub fn cancel_request(title: Title, id: Int) { @session.cancel_request(title, id) }

pub fn set_rushed(title: Title, id: Int, is_rushed: Bool) {
  @session.set_rushed(title, id, is_rushed)
}

pub fn book_set(booking: Booking) { @session.book_set(booking) }

// Returns false if the club has already met.
pub fn call_off(set_id: Int) -> Bool { @session.call_off(set_id) }
