import ../sim/clubs { Booking }
import ../sim/plan { usual_plan }
import ../sim/session { Session }

test "every copy is drawn once, on the map, and never on top of another" {
  var session = Session(usual_plan)
  for _ in 0..300 {
    session.advance()
    drawn = spots(session.county)
    expect drawn.size == 150 and Set.of(drawn.map(spot => spot.id)).size == 150
    expect Set.of(drawn.map(spot => "{spot.at.x.to_fixed(0)} {spot.at.y.to_fixed(0)}")).size == 150
    expect drawn.all(spot => 0.0 < spot.at.x < F64(width) and 0.0 < spot.at.y < F64(height))
  }
}

test "outside copies are drawn too, while they're in the county" {
  var session = Session(plan.Plan { ..usual_plan, borrowing_limit: 24, gathering_days: 6 })
  var most = 0

  // Two large sets at short notice crowd Central's racks.
  for title in [Title.emma, :dracula] {
    meeting_day = session.county.today() + 3
    session.book_set(Booking { club: "Owls", title, branch: :central, size: 12, meeting_day })
  }

  for _ in 0..300 {
    session.advance()
    here = 150 + Title.all.sum(title => {
      session.county.ledger(title).outside.count((_, it) => it.item.place is not :on_order(_))
    })

    drawn = spots(session.county)
    expect drawn.size == here and Set.of(drawn.map(spot => spot.id)).size == here
    expect Set.of(drawn.map(spot => "{spot.at.x.to_fixed(0)} {spot.at.y.to_fixed(0)}")).size == here
    most = max(most, here)
  }

  expect most > 165
}

test "a van is drawn beside the branch that it's calling at" {
  route = each(Route.all)
  var timetable = Timetable(usual_plan.schedule, 0), calls = 0
  for _ in 0..70 {
    timetable.advance()
    stop = timetable.calling_at(route) else continue
    at = van(route, timetable).at
    nearest = Branch.all.min_by(branch => (site(branch).x - at.x).hypot(site(branch).y - at.y))
    expect nearest == route.stops[stop]
    calls += 1
  }

  expect calls == 10
}

test "a crowded rack keeps its copies inside it" {
  (status, count) = (each(Status.all), each(1, 9, 17, 40))
  for index in 0..count {
    expect rack(status).left < slot(status, index, count).x < rack(status).left + rack(status).width
  }
}

test "a copy is drawn on its own rack, at the branch that has it or lent it" {
  county = copy Session(usual_plan).county
  for spot in spots(county) {
    home = match county.ledger(spot.title).items[spot.item].place {
      :branch(branch) => site(branch)
      :on_loan(loan) => site(loan.from)
      :van(_) => panic("the vans are empty at opening time")
      :on_order(_) => panic("a copy that's on order was drawn")
    }

    Rack { left, width: room, y } = rack(spot.status)
    expect left < spot.at.x - home.x < left + room and y <= spot.at.y - home.y <= y + 14.0
  }
}
