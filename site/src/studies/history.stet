// How the county on the map has spent its last nine weeks.
import widgets/list_keys
import ../console
import ../rules/calendar { Day }
import ../sim/figures { Figure }
import ../sim/session { DayRecord }
import ../sim/status { Status }
import ../sim/tally
import ../sim/trial { Outcome }
import ./legend { Legend }

// The top of the scale is a multiple of this, so that its thirds are round numbers.
const scale_step = 30
const recent_days = 28
const recent_figures: List<Figure> = [:unread, :idle, :wait, :unserved, :sets]

pub view History() {
  var chosen: Day? = none

  live days = console.session.days

  // Outside copies can take a day's total past the county's own.
  live most_hours = @days.map(record => record.tally.hours.sum()).max() else 0
  live top = @most_hours.ceil_div(24 * scale_step) * scale_step

  // The chart is one stop for Tab, and the arrow keys move along it.
  live current = @days.find_where(record => record.day == @chosen) else @days.size - 1
  live recent = Outcome {
    plan: console.plan,
    tally: tally.total(@days.last_items(recent_days).map(record => record.tally)),
  }

  fn move_focus(key: KeyEvent) {
    move = list_keys.move_for(key.key, :row) else return
    key.prevent_default()
    position = list_keys.item_after(move, @current, @days.size, :stop, _ => true) else return
    Window.focus("day-{@days[position].day}")
  }

  <div class="study">
    <div>
      <h2>"Where the copies' time went"</h2>
      <p class="muted">
        "Each column is a day in the county above. A club's set piles up unread until its meeting, and then it all goes home at once."
      </p>
      <h3>"The last four weeks"</h3>
      <dl class="recent-figures">
        for figure in recent_figures {
          <div><dt>{figure.label}</dt><dd>{figure.text(@recent)}</dd></div>
        }
      </dl>
    </div>
    <figure>
      <div
        class="history"
        role="group"
        aria-label="The last nine weeks"
        on.keydown={move_focus(event)}
      >
        <div class="scale" aria-hidden="true">
          for third in reverse 0..=3 { <span>"{@top * third / 3}"</span> }
        </div>
        for position, record in @days {
          <DayColumn
            record={record}
            top={@top}
            tabindex={if position == @current { 0 } else { -1 }}
            on.focus={@chosen = record.day}
          />
        }
      </div>
      <Legend statuses={Status.all}>
        <li><span class="mark">"●"</span>"Complete set"</li>
        <li><span class="mark danger">"○"</span>"Short set"</li>
        <li><span class="mark">"▼"</span>"Plan changed"</li>
      </Legend>
    </figure>
  </div>
}

view DayColumn(record: DayRecord, top: Int, ...div) {
  day = record.tally
  total = F64(day.hours.sum()) / 24.0
  awaiting_loan = 1.0 - day.share(:open_shelf) - day.share(:being_read)
  words = "{calendar.date_text(record.day)}: {copies(day.share(:being_read), total)} being read, {copies(day.share(:open_shelf), total)} free, {copies(awaiting_loan, total)} held up"

  <div id="day-{record.day}" class="day" role="img" aria-label={words} data-tip={words} ...>
    <span class="mark">
      if record.is_plan_changed { "▼" }
    </span>
    <div class="layers">
      for status in Status.all {
        <span
          class="status-{status.name}"
          style.height="{100.0 * day.share(status) * total / F64(top)}%"
        ></span>
      }
    </div>
    <span class="mark meeting" class.danger={day.sets_complete < day.sets_met}>
      if day.sets_complete < day.sets_met { "○" } else if day.sets_met > 0 { "●" }
    </span>
    <span class="date">
      if record.day % 14 == 0 { {calendar.short_date(record.day)} }
    </span>
  </div>
}

// The average number of copies, over a day.
fn copies(share: F64, total: F64) -> Text { (share * total).to_fixed(0) }
