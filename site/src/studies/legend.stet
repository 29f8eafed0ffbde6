// Names the colors in a chart. Its children are any further entries.
import ../sim/status { Status }

pub view Legend(statuses: [Status], children: view()) {
  <ul class="legend">
    for status in statuses {
      <li class="swatch status-{status.name}">{status.label}</li>
    }
    children()
  </ul>
}
