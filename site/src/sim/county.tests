import ../rules/calendar { Weekday, at }
import ../rules/ledger { PassLimit, PickupDays }
import ../rules/network { Route }
import ../rules/requests { Place }
import ./line_rows { SetProgress }
import ./plan { GatheringDays, usual_plan }
import ./running { run_until }

type Change = toggle(Route, Weekday) | pickup(PickupDays) | limit(PassLimit) | gather(GatheringDays)

fn changed(plan: Plan, change: Change) -> Plan {
  match change {
    :toggle(route, day) => plan.toggled(route, day) else plan
    :pickup(pickup_days) => Plan { ..plan, pickup_days }
    :limit(pass_limit) => Plan { ..plan, pass_limit }
    :gather(gathering_days) => Plan { ..plan, gathering_days }
  }
}

// Follows every copy by the events alone, and checks that each move starts where the last ended.
fn follow(edit places: List<List<Place>>, events: [Event]) {
  for event in events {
    edit place = places[Int(event.title)][event.item() else continue]
    match event.what {
      :loaded(_, route, branch) => {
        expect place == :branch(branch) and route.stops.has(branch)
        place = :van(route)
      }
      :unloaded(_, branch) => {
        expect place is :van(route) and route.stops.has(branch)
        place = :branch(branch)
      }
      :lent(_, request) => {
        expect place == :branch(request.branch)
        place = :on_loan(requests.Loan {
          reader: request.reader,
          from: request.branch,
          back_at: event.at + 24 * request.habits.days_to_read,
          back_to: request.habits.returns_to,
        })
      }
      :returned(_, loan) => {
        expect place == :on_loan(loan) and event.at == loan.back_at
        place = :branch(loan.back_to)
      }
      else => continue
    }
  }
}

fn places_in(county: County) -> List<List<Place>> {
  county.ledgers.map(ledger => ledger.items.map(item => item.place))
}

test "no copy jumps from place to place or spends a night in a van, however the plan is changed" (
  changes: [Change; 6],
) {
  set_time_limit(120s)
  var county = County(usual_plan)
  var places = places_in(county)
  for change in changes {
    // This isn't a whole number of days, so changes come while the vans are out too.
    for _ in 0..33 {
      follow(edit places, county.advance())
      if calendar.hour_of_day(county.now()) == calendar.closing_hour {
        expect not places.flatten().any(place => place is :van(_))
      }
    }

    follow(edit places, county.adopt(changed(county.plan, change)))
  }

  expect places == places_in(county)
}

// This counts from the events, and doesn't trust the ledger's own tally.
test "no reader sees more later requests served first than the limit allows" {
  set_time_limit(120s)
  pass_limit = each(0, 1, 3)
  var county = County(Plan { ..usual_plan, pass_limit })
  var overtaken = Map<(Title, Int), Int>(), worst = 0
  for event in run_until(edit county, at(120, 8)) {
    match event.what {
      :asked(request) => overtaken[(event.title, request.id)] = 0
      :gave_up(request) => _ = overtaken.swap_remove((event.title, request.id))
      :promised(decision) if decision.request.promise is none => {
        _ = overtaken.swap_remove((event.title, decision.request.id))
        for key in overtaken.keys() {
          if key.0 != event.title or key.1 > decision.request.id { continue }
          overtaken.get_or_insert(key, 0) += 1
          worst = max(worst, overtaken.get_or_insert(key, 0))
        }
      }
      else => continue
    }
  }

  expect worst == pass_limit
}

test "a club joins the line when the plan says, and takes its set at the meeting" {
  var county = County(Plan { ..usual_plan, gathering_days: 12 })
  booking = Booking { club: "Owls", title: :ulysses, branch: :old_quay, size: 5, meeting_day: 15 }
  _ = county.book_set(booking)
  events = run_until(edit county, at(16, 8))

  expect events.filter(event => event.what == :club_gathering(booking)).map(event => event.at)
    == [3 * 24 + 8]
  expect events.filter(event => event.what == :club_met(booking, 5)).map(event => event.at)
    == [15 * 24 + 17]
  ledger = county.ledger(:ulysses)
  expect ledger.items.count(item => item.place is :on_loan(loan) and loan.reader == "Owls") == 5
  expect not ledger.line.any(request => request.reader == "Owls")
}

test "a set that's called off frees its copies for the readers behind it" {
  var county = County(usual_plan)
  for club in ["Owls", "Larks"] {
    _ = county.book_set(Booking {
      club,
      title: :walden,
      branch: :central,
      size: 7,
      meeting_day: 18,
    })
  }

  _ = county.request(:walden, "Ada", :fernhill)
  expect county.ledger(:walden).line[14].promise is none
  id = copy county.sets[0].id
  _ = county.call_off(id)
  expect county.ledger(:walden).line.map(request => request.reader)
    == List<Text>.filled(7, "Larks") + ["Ada"]
  expect county.ledger(:walden).line.all(request => request.promise is not none)
  expect county.call_off(id).is_empty()
}

fn has_nothing_to_decide(county: County) -> Bool {
  Title.all.all(title => {
    var ledger = copy county.ledger(title)
    dispatch.settle(edit ledger, county.timetable).is_empty()
  })
}

test "no useful copy is left free after any hour, canceled request or short meeting" {
  set_time_limit(120s)
  var county = County(usual_plan), short_sets = 0
  while county.today() < 100 {
    events = county.advance()
    short_sets += events.count(
      event => event.what is :club_met(booking, copies) and copies < booking.size
    )
    expect has_nothing_to_decide(county)
    if county.now() % (5 * 24) == 12
        and county.ledger(:emma).line.first().map(it => it.id) is some(id) {
      _ = county.cancel_request(:emma, id)
      expect has_nothing_to_decide(county)
    }
  }

  expect short_sets > 0
}

test "copies that new van days make too late for a meeting go to other readers at once" {
  var county = County(usual_plan)
  booking = Booking { club: "Owls", title: :walden, branch: :old_quay, size: 12, meeting_day: 8 }
  _ = county.book_set(booking)
  for _ in 0..14 { _ = county.request(:walden, "Ada", :old_quay) }
  _ = county.adopt(Plan {
    ..usual_plan,
    schedule: timetable.Schedule { hill: [:sunday], coast: [:sunday], vale: [:sunday] },
  })

  // Only the seven copies at Central or on the coast can still come, by the first Sunday's van.
  expect SetProgress.of(county.ledger(:walden), county.sets[0].id)
    == SetProgress { arrived: 2, coming: 5, needed: 5 }
  expect county.ledger(:walden).line.count(it => it.seat is none and it.promise is not none) == 7

  _ = run_until(edit county, booking.meets_at())
  expect county.sets[0].stage == :met(7)
  expect has_nothing_to_decide(county)
}

test "new van days move a promise at once, to the copy that they've made quicker" {
  // Central has two copies of Ulysses, so Cal's has to come by van.
  var county = County(usual_plan)
  for reader in ["Ada", "Bea", "Cal"] { _ = county.request(:ulysses, reader, :central) }
  schedule = timetable.Schedule { hill: [:friday], coast: [:friday], vale: [:monday] }
  [event] = county.adopt(Plan { ..usual_plan, schedule }) else panic("only Cal can do better")

  expect event.what is :promised(swap)
    and (swap.request.reader, swap.from) == ("Cal", :branch(:millbrook))
    and (swap.arrives, swap.would_have_arrived) == (at(0, 17), at(4, 17))
}

test "a club that a new plan lines up gets its copies at once" {
  var county = County(Plan { ..usual_plan, gathering_days: 3 })
  booking = Booking { club: "Owls", title: :walden, branch: :old_quay, size: 5, meeting_day: 18 }
  _ = county.book_set(booking)
  expect county.ledger(:walden).line.is_empty()
  _ = county.adopt(usual_plan)
  expect county.ledger(:walden).line.count(request => request.promise is not none) == 5
}

test "copies that the last van brings to Central just as a club meets there are handed out" {
  var county = County(usual_plan)

  // Central has two copies of Ulysses, and on Tuesday the last vans come in at 5 pm.
  booking = Booking { club: "Owls", title: :ulysses, branch: :central, size: 12, meeting_day: 1 }
  _ = county.book_set(booking)
  _ = run_until(edit county, booking.meets_at() - 1)

  expect SetProgress.of(county.ledger(:ulysses), county.sets[0].id)
    == SetProgress { arrived: 9, coming: 3 }
  expect county.advance().any(event => event.what == :club_met(booking, 12))
}

test "a copy that's returned just as a club meets at that branch is handed out" {
  booking = Booking { club: "Owls", title: :walden, branch: :old_quay, size: 2, meeting_day: 1 }
  on_time = requests.Loan {
    reader: "Ada",
    from: :central,
    back_at: booking.meets_at(),
    back_to: :old_quay,
  }

  late = requests.Loan { ..on_time, back_at: at(2, 8) }
  items = List.filled_by(Title.walden.copies, item => Item {
    place: :on_loan(if item == 0 { on_time } else { late }),
    since: 0,
  })

  var county = County(usual_plan)
  county.ledgers[Int(Title.walden)] = Ledger(items, usual_plan.pass_limit, usual_plan.pickup_days)
  _ = county.book_set(booking)
  expect run_until(edit county, at(2, 8)).any(event => event.what == :club_met(booking, 1))
}

test "a set that has been handed out can't be called off, and is remembered for 35 days" {
  var county = County(usual_plan)
  booking = Booking { club: "Owls", title: :walden, branch: :central, size: 2, meeting_day: 1 }
  _ = county.book_set(booking)
  _ = run_until(edit county, at(36, 8))
  expect county.call_off(copy county.sets[0].id).is_empty() and county.sets[0].booking == booking
  _ = run_until(edit county, at(37, 8))
  expect not county.sets.any(set => set.booking == booking)
}

test "a reader whom the manager adds comes in two days, or on the last, and reads for two weeks" {
  (pickup_days, collected_on) = each((10, 2), (1, 1))
  var county = County(Plan { ..usual_plan, pickup_days })
  _ = county.request(:ulysses, "Molly", :old_quay)
  returns = run_until(edit county, at(17, 8)).filter_map(event => match event.what {
    :returned(_, loan) if loan.reader == "Molly" => some((event.at, loan.back_to))
    else => none
  })

  expect returns == [(at(collected_on + 14, 8), Branch.old_quay)]
}
