// Says what each shelf on the map is for, and how many copies are on it now.
import ../console
import ../sim/catalog { Title }
import ../sim/status { Status }

pub view MapKey() {
  <ul class="key" aria-label="Where the copies are now">
    for state in Status.all {
      <li class="status-{state.name}">
        <strong>
          {Title.all.sum(title => status.count(console.session.county.ledger(title), state))}
        </strong>
        " {state.label}"
      </li>
    }
  </ul>
}
