const schedule = Schedule { hill: [:monday, :thursday], coast: [:tuesday], vale: [:monday] }

fn monday_at(o_clock: Int) -> Timetable {
  var timetable = Timetable(schedule, 0)
  while timetable.now < o_clock { timetable.advance() }
  timetable
}

test "a copy goes straight to a branch that's farther around the same loop" {
  expect monday_at(8).arrival_from_branch(:fernhill, :stonegate) == at(0, 15)
  expect monday_at(8).arrival_from_branch(:central, :highmoor) == at(0, 13)
  expect monday_at(8).arrival_from_branch(:highmoor, :central) == at(0, 17)
  expect monday_at(8).arrival_from_branch(:highmoor, :highmoor) == at(0, 8)
}

test "a copy that has just missed the van waits for its next day" {
  expect monday_at(10).arrival_from_branch(:fernhill, :highmoor) == at(0, 13)
  expect monday_at(11).arrival_from_branch(:fernhill, :highmoor) == at(3, 13)
}

test "any other copy spends at least a night at Central" {
  expect monday_at(8).arrival_from_branch(:fernhill, :gull_point) == at(1, 13)
  expect monday_at(8).arrival_from_branch(:stonegate, :fernhill) == at(3, 11)
  expect monday_at(8).arrival_from_branch(:fernhill, :millbrook) == at(7, 11)
}

test "a copy on a van can only be dropped at a stop that's still ahead" {
  expect monday_at(12).arrival_from_van(:hill, :highmoor) == at(0, 13)
  expect monday_at(13).arrival_from_van(:hill, :highmoor) == at(3, 13)
}

test "a new schedule changes today's vans only until they've set out" {
  swapped = Schedule { hill: [:tuesday], coast: [:monday], vale: [:monday] }
  var early = monday_at(8), late = monday_at(10)
  early.reschedule(swapped)
  late.reschedule(swapped)
  for _ in 0..3 { early.advance() }
  late.advance()

  expect Route.all.map(route => early.calling_at(route)) == [none, 1, 1]
  expect Route.all.map(route => late.calling_at(route)) == [1, none, 1]
  expect late.arrival_from_branch(:stonegate, :fernhill) == at(1, 11)
}

test "an order is at Central at 8 am three days later, and takes the next van from there" {
  timetable = monday_at(each(8, 17))
  expect [Branch.central, :highmoor, :gull_point].map(
    to => timetable.arrival_from_outside(delivery_for(0), to)
  ) == [at(3, 8), at(3, 13), at(8, 13)]
}

test "the last day to borrow is three days before the last van that's in time for the meeting" {
  (to, meeting_day, today) = (each(Branch.all), each(0..20), each(0, 3))
  var van_day = meeting_day
  while to.route is some(route) and not schedule.days(route).has(calendar.weekday_of(van_day)) {
    van_day -= 1
  }

  expect monday_at(at(today, 17)).last_day_to_borrow(to, at(meeting_day, 17))
    == if van_day - 3 >= today { some(van_day - 3) } else { none }
}
