// The titles, as covers that open their lines.
import ../console
import ../focus
import ../sim/catalog { Title }

pub view TitleShelf() {
  <div class="titles" role="group" aria-label="Titles">
    for title in Title.all {
      waiting = console.session.county.ledger(title).line.size
      <button
        class="plain cover"
        class.dimmed={focus.spotlight is some(other) and other != title}
        style.background-color={title.color}
        aria-label={title.label}
        aria-pressed={focus.spotlight == title}
        on.click={focus.toggle_line(title)}
      >
        <strong>{title.label}</strong>
        <small>
          if waiting == 0 { "No line" } else { "{waiting} in line" }
        </small>
      </button>
    }
  </div>
}
