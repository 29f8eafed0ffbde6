// What a year would be like on the manager's draft, next to the usual one.
import ../forecast
import ../sim/figures { Figure }
import ../sim/plan { usual_plan }
import ../sim/status { awaiting_loan }
import ../sim/tally { Tally }

pub view ForecastPanel() {
  live is_changed = forecast.latest.plan != usual_plan

  (yours, usual) = (forecast.latest.tally, forecast.usual.tally)
  longest = max(yours.unread_days(), usual.unread_days())

  <section class="forecast" class.stale={forecast.is_stale} aria-labelledby="forecast-title">
    <header>
      <h2 id="forecast-title">"A year on this plan"</h2>
      <small class="muted" role="status">
        if forecast.is_stale {
          "Working it out…"
        } else if @is_changed {
          "against the usual plan"
        } else {
          "which is the usual one"
        }
      </small>
    </header>
    <dl>
      for figure in Figure.all {
        <div class="figure figure-{figure.name}">
          <dt>{figure.label}</dt>
          <dd class="amount">{figure.text(forecast.latest)}</dd>
          if @is_changed {
            <dd class="change verdict-{figure.verdict(forecast.usual, forecast.latest).name}">
              {figure.change(forecast.usual, forecast.latest)}
            </dd>
          }
          if figure == :unread {
            <dd class="bars">
              if @is_changed {
                <UnreadBar label="Yours" tally={yours} longest={longest}/>
              }
              <UnreadBar label="Usual" tally={usual} longest={longest}/>
            </dd>
          }
        </div>
      }
    </dl>
  </section>
}

// The days unread, split by what the copies were waiting for.
view UnreadBar(label: Str, tally: Tally, longest: F64) {
  <small>{label}</small>
  <div class="bar" role="group" aria-label="{label}, by cause">
    for status in awaiting_loan {
      days = tally.days_per_loan(status)
      words = "{status.label}: {days.to_fixed(1)} days"
      <span
        class="status-{status.name}"
        style.width="{100.0 * days / longest}%"
        role="img"
        tabindex="0"
        aria-label={words}
        data-tip={words}
      >
        if days / longest > 0.09 { {days.to_fixed(1)} }
      </span>
    }
  </div>
}
