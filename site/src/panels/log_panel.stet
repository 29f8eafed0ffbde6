// What has been happening, newest first: in the whole county, or to one copy.
import ../console
import ../focus
import ../rules/calendar
import ../sim/events { Event }
import ../sim/status
import ../sim/story

const most_shown = 60

pub view LogPanel() {
  var shows_all = false

  live entries = console.session.latest(most_shown, event => {
    if focus.followed is some((title, item)) {
      event.title == title and event.affects(item)
    } else {
      @shows_all or story.highlight(event) is not none
    }
  })

  if focus.followed is some((title, item)) {
    <header>
      <hgroup>
        <h2>{title.copy_name(item)}</h2>
        <p class="muted">{status.text(console.session.county.ledger(title), item)}</p>
      </hgroup>
      <button class="small" on.click={focus.stop_following()}>"Stop following"</button>
    </header>
  } else {
    <div class="segmented" role="group" aria-label="What to list">
      <button aria-pressed={not @shows_all} on.click={@shows_all = false}>"Highlights"</button>
      <button aria-pressed={@shows_all} on.click={@shows_all = true}>"Everything"</button>
    </div>
  }
  if @entries.is_empty() {
    <p class="empty">"Nothing has happened to it for nine weeks."</p>
  }
  <ol class="log" aria-label="Events">
    for entry in @entries { <LogRow told={entry.event}/> }
  </ol>
}

view LogRow(told: Event) {
  title = told.title

  <li style.border-color={title.color}>
    <p class="about">
      <small class="muted">
        "{calendar.date_text(calendar.day_of(told.at))}, {calendar.time_text(told.at)}"
      </small>
      if story.highlight(told) is some(kind) { <span class="badge {kind.tone}">{kind.label}</span> }
      if focus.followed is none and told.item() is some(item) {
        <button
          class="link end"
          aria-label="Follow {title.copy_name(item)}"
          on.click={focus.follow(title, item)}
        >
          "Follow"
        </button>
      }
    </p>
    <p class="sentence">{story.sentence(told)}</p>
  </li>
}
