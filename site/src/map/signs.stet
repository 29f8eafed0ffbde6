// What's written and drawn over the map: the clubs' flags, the latest news, and a title's promises.
import ../console
import ../rules/calendar
import ../rules/network { Branch, Route }
import ../sim/catalog { Title }
import ../sim/line_rows { SetProgress }
import ../sim/story
import ./layout { Point, Spot }

// News stays on the map for this many hours.
const news_hours = 4

pub view RouteSign(route: Route) {
  at = layout.sign(route)
  days = console.plan.schedule.days(route)

  <g class="route-sign route-{route.name}" transform="translate({at.x} {at.y})">
    <text class="route-name">"{route.label} van"</text>
    <text y="15">
      if days.size > 3 { "{days.size} days a week" } else { {calendar.short_days(days)} }
    </text>
  </g>
}

// The next set that's being gathered at this branch.
pub view ClubFlag(branch: Branch) {
  county = console.session.county
  set = county.sets.first_where(it => it.booking.branch == branch and it.stage == :gathering)
    else return
  arrived = SetProgress.of(county.ledger(set.booking.title), set.id).arrived

  <Tag class="club-flag" at={beside(branch, 0.0, -58.0)} width={130.0}>
    "Club {calendar.short_date(set.booking.meeting_day)} · {arrived}/{set.booking.size}"
  </Tag>
}

pub view News() {
  now = console.session.county.now()
  recent = console.session.since(now - news_hours + 1)

  for branch in Branch.all {
    entry = recent.last_where(it => story.scene(it.event) == branch) else continue
    kind = story.highlight(entry.event) else continue
    <Tag key={entry.id} class="news news-{kind.name}" at={beside(branch, 0.0, 75.0)} width={104.0}>
      {kind.label}
    </Tag>
  }
}

// Where each traveling copy of the title is going, and where readers still have none.
pub view Promises(title: Title, spots: [Spot]) {
  ledger = console.session.county.ledger(title)

  for spot in spots.filter(it => it.title == title and it.status is :awaiting_van | :on_van) {
    to = beside(ledger.destination(spot.item) else continue, 0.0, 14.0)
    from = Point { x: spot.at.x, y: spot.at.y - 9.0 }
    // The line bows to its left, so that two copies that are changing places don't share one.
    bend = Point {
      x: (from.x + to.x) / 2.0 + (to.y - from.y) / 6.0,
      y: (from.y + to.y) / 2.0 - (to.x - from.x) / 6.0,
    }
    <path
      class="promise"
      stroke={title.color}
      d="M{from.x} {from.y}Q{bend.x} {bend.y} {to.x} {to.y}"
    />
    <circle fill={title.color} cx={to.x} cy={to.y} r="4"/>
  }
  for branch in Branch.all {
    waiting = ledger.line.count(request => request.branch == branch and request.promise is none)
    if waiting == 0 { continue }
    <Tag class="waiting" at={beside(branch, 0.0, 75.0)} width={118.0}>
      "{waiting} without a copy"
    </Tag>
  }
}

fn beside(branch: Branch, x: F64, y: F64) -> Point {
  Point { x: layout.site(branch).x + x, y: layout.site(branch).y + y }
}

view Tag(at: Point, width: F64, children: view(), ...g) {
  <g transform="translate({at.x} {at.y})" ...>
    <rect x={-width / 2.0} y="-9.5" width={width} height="19" rx="9.5"/>
    <text y="4.3">children()</text>
  </g>
}
