// The map of the county, with every copy drawn where it is.
import extra/zoomable { Zoomable }
import ../console
import ../focus
import ../rules/network { Branch, Route }
import ../rules/requests { is_outside }
import ../sim/status { Status }
import ./layout { Spot, Van }
import ./scenery { Scenery }
import ./signs { ClubFlag, News, Promises, RouteSign }

pub view CountyMap() {
  <Zoomable label="County map" most={4.0}><Drawing/></Zoomable>
}

view Drawing() {
  live spots = layout.spots(console.session.county)

  <svg
    class="map pace-{console.speed.name}"
    viewBox="0 0 {layout.width} {layout.height}"
    role="img"
    aria-label="A map of the county, with every copy drawn where it is"
  >
    <Scenery/>
    for route in Route.all {
      <Road route={route}/>
      <RouteSign route={route}/>
    }
    for branch in Branch.all {
      <Building branch={branch}/>
      <ClubFlag branch={branch}/>
    }
    for route in Route.all {
      <Vehicle route={route} van={layout.van(route, console.session.county.timetable)}/>
    }
    for spot in @spots { <Book spot={spot}/> }
    if focus.spotlight is some(title) { <Promises title={title} spots={@spots}/> } else { <News/> }
  </svg>
}

view Road(route: Route) {
  [a, b, c, d] = layout.road(route)

  <g class="route-{route.name}">
    for i, stop in [a, b, c, d] key i {
      door = layout.site(route.stops[i])
      <line class="drive" x1={stop.x} y1={stop.y} x2={door.x} y2={door.y}/>
    }
    <path class="road" d="M{a.x} {a.y}L{b.x} {b.y}L{c.x} {c.y}L{d.x} {d.y}Z"/>
    <path class="lane" d="M{a.x} {a.y}L{b.x} {b.y}L{c.x} {c.y}L{d.x} {d.y}Z"/>
    for i, stop in [a, b, c, d] key i { <circle class="stop" cx={stop.x} cy={stop.y} r="6"/> }
  </g>
}

const shelves: List<Status> = [:open_shelf, :awaiting_van, :pickup_shelf, :club_shelf]

view Building(branch: Branch) {
  at = layout.site(branch)

  <g class="route-{branch.route?.name else "hub"}" transform="translate({at.x} {at.y})">
    <rect class="lawn" x="-80" y="28" width="160" height="42" rx="10"/>
    <rect class="walls" x="-72" y="-28" width="144" height="63" rx="3"/>
    <path class="roof" d="M-78 -27L-66 -48H66L78 -27Z"/>
    <text class="name" y="-32">{branch.label}</text>
    for status in shelves {
      rack = layout.rack(status)
      <rect
        class="plank status-{status.name}"
        x={rack.left}
        y={rack.y}
        width={rack.width}
        height="4"
        rx="1.5"
      />
    }
  </g>
}

view Vehicle(route: Route, van: Van) {
  <g
    class="van moving route-{route.name}"
    class.parked={not van.is_out}
    style.translate="{van.at.x}px {van.at.y}px"
  >
    <g class.flipped={van.faces_left}>
      <path class="body" d="M-27 -16a4 4 0 0 1 4 -4H23a4 4 0 0 1 4 4V-12H34L42 -2V10H-27Z"/>
      <rect class="window" x="-24" y="-17" width="48" height="22" rx="2"/>
      <path class="window" d="M28 -9H33L38 -2H28Z"/>
      <circle class="wheel" cx="-14" cy="11" r="5"/>
      <circle class="wheel" cx="29" cy="11" r="5"/>
    </g>
  </g>
}

view Book(spot: Spot) {
  is_followed = focus.followed == (spot.title, spot.item)

  <g
    class="book moving is-{spot.status.name}"
    class.dimmed={focus.spotlight is some(title) and title != spot.title}
    style.translate="{spot.at.x}px {spot.at.y}px"
    data-tip="{spot.title.copy_name(spot.item)}: {spot.status.label.lower_ascii()}"
    role="presentation"
    on.click={focus.follow(spot.title, spot.item)}
  >
    if is_followed { <circle class="halo" cy="-8" r="17"/> }
    if spot.status == :being_read {
      <path fill={spot.title.color} d="M-8 -10H8V0L0 1.5L-8 0Z"/>
      <path class="pages" d="M-0.4 -1L-6 -2.4V-11.5L-0.4 -9.6ZM0.4 -1L6 -2.4V-11.5L0.4 -9.6Z"/>
    } else {
      tall = 17 + Int(spot.title) % 3
      <rect
        class="spine"
        fill={spot.title.color}
        x="-3.6"
        y={-tall}
        width="7.2"
        height={tall}
        rx="1"
      />
      <path class="gilt" d="M-2 {4 - tall}H2M-2 -4H2"/>
    }
    if is_outside(spot.item) {
      top = if spot.status == :being_read { -11 } else { -23 }
      <path class="outside-mark" d="M0 {top}l4 5l-4 5l-4 -5Z"/>
    }
  </g>
}
