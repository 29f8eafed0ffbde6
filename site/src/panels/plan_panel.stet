// The manager's controls: the van days, and three numbers.
import widgets/toasts
import ../console
import ../rules/calendar { Weekday }
import ../rules/network { Route }
import ../sim/dials { Dial }
import ../sim/plan { usual_plan }

pub view PlanPanel() {
  <div class="plan">
    <p class="muted">"Change the plan, and see how long the books go unread."</p>
    <div class="van-days">
      for route in Route.all { <VanWeek route={route}/> }
    </div>
    for dial in Dial.all { <Slider dial={dial}/> }
    <button class="link" disabled={console.plan == usual_plan} on.click={console.adopt(usual_plan)}>
      "Back to the usual plan"
    </button>
  </div>
}

view VanWeek(route: Route) {
  fn toggle(day: Weekday) {
    if console.plan.toggled(route, day) is some(changed) {
      console.adopt(changed)
    } else {
      toasts.show(
        "The {route.label} van needs at least one day. Add another day first.",
        kind: :warning,
      )
    }
  }

  <div class="week route-{route.name}" role="group" aria-label="{route.label} van">
    <span>"{route.label} van"</span>
    for day in Weekday.all {
      <button
        class="plain"
        aria-label="{route.label} van on {day.label}"
        aria-pressed={console.plan.schedule.days(route).has(day)}
        on.click={toggle(day)}
      >
        {day.label.first_bytes(2)}
      </button>
    }
  </div>
}

view Slider(dial: Dial) {
  setting = dial.setting(console.plan)
  reading = dials.reading(dial, setting)

  <label class="slider">
    <span>{dial.label} <strong>{reading}</strong></span>
    <input
      type="range"
      aria-label={dial.label}
      aria-valuetext={reading}
      min={dial.least}
      max={dial.most}
      value={setting}
      on.input={console.adopt(dial.turned(console.plan, value))}
    />
  </label>
}
