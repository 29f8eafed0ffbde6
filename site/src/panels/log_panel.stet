// What has been happening, newest first: in the whole county, or to one copy.
import ../console
import ../focus
import ../rules/calendar
import ../sim/events { Event }
import ../sim/session { Excerpt }
import ../sim/status
import ../sim/story

const page_size = 60

pub view LogPanel() {
  var shows_all = false

  if focus.followed is some((title, item)) {
    <header>
      <hgroup>
        <h2>{title.copy_name(item)}</h2>
        <p class="muted">{status.text(console.session.county.ledger(title), item)}</p>
      </hgroup>
      <button class="small" on.click={focus.stop_following()}>"Stop following"</button>
    </header>
  } else {
    <div class="segmented" role="group" aria-label="What to list">
      <button aria-pressed={not @shows_all} on.click={@shows_all = false}>"Highlights"</button>
      <button aria-pressed={@shows_all} on.click={@shows_all = true}>"Everything"</button>
    </div>
  }
  <Entries key={(focus.followed, @shows_all, console.restarts)} shows_all={@shows_all}/>
}

view Entries(shows_all: Bool) {
  // The oldest entry that Show older has added. It stays in the list while the clock adds new ones.
  var oldest_id: Int? = none

  live shown = excerpt(page_size, @oldest_id, shows_all)

  fn show_older() {
    count = @shown.entries.size
    added = excerpt(count + page_size, none, shows_all).entries[count..]
    [first, ..] = added else return
    @oldest_id = added.last()?.id
    Window.focus("entry-{first.id}")
  }

  if @shown.entries.is_empty() {
    <p class="empty">"Nothing has happened to it for nine weeks."</p>
  }
  <ol class="log" aria-label="Events">
    for entry in @shown.entries { <LogRow id={entry.id} told={entry.event}/> }
  </ol>
  if @shown.has_older {
    <button class="small" on.click={show_older()}>"Show older"</button>
  } else {
    <p class="muted">"The log keeps nine weeks."</p>
  }
}

fn excerpt(count: Int, back_to: Int?, shows_all: Bool) -> Excerpt {
  console.session.latest(count, back_to, event => {
    if focus.followed is some((title, item)) {
      event.title == title and event.affects(item)
    } else {
      shows_all or story.highlight(event) is not none
    }
  })
}

view LogRow(id: Int, told: Event) {
  title = told.title

  <li id="entry-{id}" tabindex="-1" style.border-color={title.color}>
    <p class="about">
      <small class="muted">
        "{calendar.date_text(calendar.day_of(told.at))}, {calendar.time_text(told.at)}"
      </small>
      if story.highlight(told) is some(kind) { <span class="badge {kind.tone}">{kind.label}</span> }
      if focus.followed is none and told.item() is some(item) {
        <button
          class="link end"
          aria-label="Follow {title.copy_name(item)}"
          on.click={focus.follow(title, item)}
        >
          "Follow"
        </button>
      }
    </p>
    <p class="sentence">{story.sentence(told)}</p>
  </li>
}
