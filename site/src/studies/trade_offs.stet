// A year at each setting of one dial, with the rest of the draft as it is.
import ../console
import ../forecast
import ../sim/dials { Dial }
import ../sim/figures { Figure }
import ../sim/status
import ./legend { Legend }

// `beside` is the figure that has to be weighed against the time unread.
pub table TradeOff | dial: Dial | beside: Figure | heading: Str                          | axis: Str {
  pickup           | :pickup    | :unserved      | "How long should a copy wait?"        | "Days on the shelf"
  passes           | :passes    | :rides         | "How strict should the line be?"      | "Passes allowed"
  gathering        | :gathering | :sets          | "How early should a set be gathered?" | "Days ahead"
  borrowing        | :borrowing | :sets          | "How many copies should be borrowed?" | "Most at once"
}

table explanation(trade_off: TradeOff) -> Str {
  :pickup    => "A short pickup period clears the shelves sooner, but more readers come too late."
  :passes    => "A copy that goes to a reader at its own branch needs no van, but someone ahead of them waits longer."
  :gathering => "An early start fills more sets, but the first copies to arrive sit unread until the meeting."
  :borrowing => "Copies from outside fill the sets that would fall short, so gathering can start later and keep fewer readers waiting."
}

pub view TradeOffs(trade_off: TradeOff) {
  live settings = trade_off.dial.samples(console.draft)
  live plans = @settings.map(setting => trade_off.dial.turned(console.draft, setting))
  live tried = @plans.filter_map(forecast.outcome_of)
  live tallest = @tried.map(outcome => outcome.tally.unread_days()).max() else 1.0

  task try_each {
    restart on @plans

    await forecast.study(copy @plans)
  }

  <div class="study">
    <div>
      <h2>{trade_off.heading}</h2>
      <p class="muted">{explanation(trade_off)}</p>
      <p class="muted">
        "Each column is the same year of readers, on your plan with this one number changed. Choose a column to put it in your draft."
      </p>
      if @tried.size < @plans.size { <p role="status">"Tried {@tried.size} of {@plans.size}…"</p> }
    </div>
    <figure>
      <div class="sweep">
        <div class="row-names">
          <span>"Days unread on the way to a loan"</span>
          <span>{trade_off.axis}</span>
          <span>{trade_off.beside.label}</span>
        </div>
        for setting in @settings {
          <Column trade_off={trade_off} setting={setting} tallest={@tallest}/>
        }
      </div>
      <Legend statuses={status.awaiting_loan}/>
    </figure>
  </div>
}

view Column(trade_off: TradeOff, setting: Int, tallest: F64) {
  live tried = trade_off.dial.turned(console.draft, setting)
  live outcome = forecast.outcome_of(@tried)

  <button
    class="plain setting"
    aria-pressed={@tried == console.draft}
    on.click={console.set_draft(copy @tried)}
  >
    <span class="pile">
      if @outcome is some(year) {
        for cause in status.awaiting_loan {
          <span
            class="status-{cause.name}"
            style.height="{85.0 * year.tally.days_per_loan(cause) / tallest}%"
          ></span>
        }
        <strong>{Figure.unread.number(year)}</strong>
      }
    </span>
    <span class="value">"{setting}"</span>
    <span class="beside">{@outcome.map(year => trade_off.beside.text(year)) else "…"}</span>
  </button>
}
