// How the county on the map has spent its last nine weeks.
import widgets/list_keys
import ../console
import ../rules/calendar { Day }
import ../sim/catalog { Title }
import ../sim/figures { Figure }
import ../sim/session { DayRecord }
import ../sim/status { Status }
import ../sim/tally
import ../sim/trial { Outcome }
import ./legend { Legend }

const all_copies = Title.all.sum(title => title.copies)
const recent_days = 28
const recent_figures: List<Figure> = [:unread, :idle, :wait, :unserved, :sets]

pub view History() {
  var chosen: Day? = none

  live days = console.session.days

  // The chart is one stop for Tab, and the arrow keys move along it.
  live current = @days.find_where(record => record.day == @chosen) else @days.size - 1
  live recent = Outcome {
    plan: console.plan,
    tally: tally.total(@days.last_items(recent_days).map(record => record.tally)),
  }

  fn move_focus(key: KeyEvent) {
    move = list_keys.move_for(key.key, :row) else return
    key.prevent_default()
    position = list_keys.item_after(move, @current, @days.size, :stop, _ => true) else return
    Window.focus("day-{@days[position].day}")
  }

  <div class="study">
    <div>
      <h2>"Where the copies' time went"</h2>
      <p class="muted">
        "Each column is a day in the county above. A club's set piles up unread until its meeting, and then it all goes home at once."
      </p>
      <h3>"The last four weeks"</h3>
      <dl class="recent-figures">
        for figure in recent_figures {
          <div><dt>{figure.label}</dt><dd>{figure.text(@recent)}</dd></div>
        }
      </dl>
    </div>
    <figure>
      <div
        class="history"
        role="group"
        aria-label="The last nine weeks"
        on.keydown={move_focus(event)}
      >
        <div class="scale" aria-hidden="true">
          for third in reverse 0..=3 { <span>"{all_copies * third / 3}"</span> }
        </div>
        for position, record in @days {
          <DayColumn
            record={record}
            tabindex={if position == @current { 0 } else { -1 }}
            on.focus={@chosen = record.day}
          />
        }
      </div>
      <Legend statuses={Status.all}>
        <li><span class="mark">"●"</span>"Complete set"</li>
        <li><span class="mark danger">"○"</span>"Short set"</li>
        <li><span class="mark">"▼"</span>"Plan changed"</li>
      </Legend>
    </figure>
  </div>
}

view DayColumn(record: DayRecord, ...div) {
  day = record.tally
  held_up = 1.0 - day.share(:open_shelf) - day.share(:being_read)
  words = "{calendar.date_text(record.day)}: {copies(day.share(:being_read))} being read, {copies(day.share(:open_shelf))} free, {copies(held_up)} held up"

  <div id="day-{record.day}" class="day" role="img" aria-label={words} data-tip={words} ...>
    <span class="mark">
      if record.is_plan_changed { "▼" }
    </span>
    <div class="layers">
      for status in Status.all {
        <span class="status-{status.name}" style.height="{100.0 * day.share(status)}%"></span>
      }
    </div>
    <span class="mark meeting" class.danger={day.sets_complete < day.sets_met}>
      if day.sets_complete < day.sets_met { "○" } else if day.sets_met > 0 { "●" }
    </span>
    <span class="date">
      if record.day % 14 == 0 { {calendar.short_date(record.day)} }
    </span>
  </div>
}

// The average number of copies, over a day.
fn copies(share: F64) -> Text { (share * F64(all_copies)).to_fixed(0) }
