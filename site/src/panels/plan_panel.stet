// The manager's controls, which change her draft: the van days, and four numbers.
import widgets/toasts
import ../console
import ../rules/calendar { Weekday }
import ../rules/network { Route }
import ../sim/dials { Dial }
import ../sim/plan { usual_plan }

pub view PlanPanel() {
  <div class="plan">
    <p class="muted">"Change the plan, and see how long the books go unread."</p>
    <div class="van-days">
      for route in Route.all { <VanWeek route={route}/> }
    </div>
    for dial in Dial.all { <Slider dial={dial}/> }
    <button
      class="link"
      disabled={console.draft == usual_plan}
      on.click={console.set_draft(usual_plan)}
    >
      "Back to the usual plan"
    </button>
  </div>
}

view VanWeek(route: Route) {
  fn toggle(day: Weekday) {
    if console.draft.toggled(route, day) is some(changed) {
      console.set_draft(changed)
    } else {
      toasts.show(
        "The {route.label} van needs at least one day. Add another day first.",
        kind: :warning,
      )
    }
  }

  <div class="week route-{route.name}" role="group" aria-label="{route.label} van">
    <span>"{route.label} van"</span>
    for day in Weekday.all {
      <button
        class="plain"
        aria-label="{route.label} van on {day.label}"
        aria-pressed={console.draft.schedule.days(route).has(day)}
        on.click={toggle(day)}
      >
        {day.label.first_bytes(2)}
      </button>
    }
  </div>
}

view Slider(dial: Dial) {
  setting = dial.setting(console.draft)
  reading = dials.reading(dial, setting)

  <label class="slider">
    <span>{dial.label} <strong>{reading}</strong></span>
    <input
      type="range"
      aria-label={dial.label}
      aria-valuetext={reading}
      min={dial.least}
      max={dial.most}
      value={setting}
      on.input={console.set_draft(dial.turned(console.draft, value))}
    />
  </label>
}
