// The manager's controls: the van days, and three numbers.
import widgets/toasts
import ../console
import ../rules/calendar { Weekday }
import ../rules/network { Route }
import ../sim/plan { Plan, usual_plan }

pub view PlanPanel() {
  current = console.plan

  <div class="plan">
    <div class="van-days">
      for route in Route.all { <VanWeek route={route}/> }
    </div>
    <Slider
      label="Pickup period"
      reading={current.pickup_days.with_noun("day", "days")}
      amount={current.pickup_days}
      least={1}
      most={14}
      on.slide={console.adopt(Plan { ..console.plan, pickup_days: value })}
    />
    <Slider
      label="A reader may be passed over"
      reading={times(current.pass_limit)}
      amount={current.pass_limit}
      least={0}
      most={6}
      on.slide={console.adopt(Plan { ..console.plan, pass_limit: value })}
    />
    <Slider
      label="Start gathering club sets"
      reading="{current.gathering_days} days ahead"
      amount={current.gathering_days}
      least={3}
      most={28}
      on.slide={console.adopt(Plan { ..console.plan, gathering_days: value })}
    />
    <button class="link" disabled={current == usual_plan} on.click={console.adopt(usual_plan)}>
      "Back to the usual plan"
    </button>
  </div>
}

table times(count: Int) -> Text {
  0    => "never"
  1    => "once"
  2    => "twice"
  else => "{count} times"
}

view VanWeek(route: Route) {
  fn toggle(day: Weekday) {
    if console.plan.toggled(route, day) is some(changed) {
      console.adopt(changed)
    } else {
      toasts.show(
        "The {route.label} van needs at least one day. Add another day first.",
        kind: :warning,
      )
    }
  }

  <div class="week route-{route.name}" role="group" aria-label="{route.label} van">
    <span>"{route.label} van"</span>
    for day in Weekday.all {
      <button
        class="plain"
        aria-label="{route.label} van on {day.label}"
        aria-pressed={console.plan.schedule.days(route).has(day)}
        on.click={toggle(day)}
      >
        {day.label.first_bytes(2)}
      </button>
    }
  </div>
}

view Slider(label: Str, reading: Str, amount: Int, least: Int, most: Int, on.slide: Int) {
  <label class="slider">
    <span>{label} <strong>{reading}</strong></span>
    <input
      type="range"
      aria-label={label}
      aria-valuetext={reading}
      min={least}
      max={most}
      value={amount}
      on.input={on.slide(value)}
    />
  </label>
}
