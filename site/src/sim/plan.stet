// Everything that the circulation manager can change.
import json { Json }
import ../rules/calendar { Weekday }
import ../rules/ledger { PassLimit, PickupDays }
import ../rules/network { Route }
import ../rules/timetable { Schedule }

pub type GatheringDays = Int where 3 <= it <= 28
pub type BorrowingLimit = Int where 0 <= it <= 24

pub data Plan {
  schedule: Schedule,
  // How long a copy stays on the pickup shelf before it goes to someone else.
  pickup_days: PickupDays,
  pass_limit: PassLimit,
  // How long before its meeting a club joins the line.
  gathering_days: GatheringDays,
  // The most copies from outside the county at once. A plan that was saved without it has none.
  borrowing_limit: BorrowingLimit = 0,
}

pub Plan is Json

// What the county has always done, which leaves room to do better.
pub const usual_plan = Plan {
  schedule: Schedule {
    hill: [:monday, :thursday],
    coast: [:monday, :tuesday],
    vale: [:tuesday, :friday],
  },
  pickup_days: 10,
  pass_limit: 2,
  gathering_days: 18,
  borrowing_limit: 0,
}

// Adds a day to a van's week, or takes it away. This is none if it would leave the van no days.
pub fn Plan.toggled(self, route: Route, day: Weekday) -> Plan? {
  was = @schedule.days(route)
  days = Weekday.all.filter(other => was.has(other) != (other == day))
  if days.is_empty() { return none }

  var plan = copy self
  plan.schedule.days(route) = days
  plan
}

test "a van's days stay in order, and it can't lose its last one" {
  more = usual_plan.toggled(:hill, :tuesday) else panic("a day can always be added")
  expect more.schedule == Schedule { ..usual_plan.schedule, hill: [:monday, :tuesday, :thursday] }
  expect more.toggled(:hill, :tuesday) == usual_plan

  fewer = usual_plan.toggled(:vale, :friday) else panic("Tuesday is left")
  expect fewer.toggled(:vale, :tuesday) is none
}

test "a saved plan is read just if its van has days, each later than the one before" (
  days: List<Weekday>,
) {
  route = each(Route.all)
  usual = json.encode(usual_plan.schedule.days(route).map(day => "{day.name}"))
  saved = json.encode(usual_plan).replace(usual, json.encode(days.map(day => "{day.name}")))
  is_a_week = not days.is_empty() and every at in 1..days.size { Int(days[at - 1]) < Int(days[at]) }
  expect json.try_decode<Plan>(saved).map(plan => plan.schedule.days(route))
    == if is_a_week { some(days) } else { none }
}

test "every week that the buttons can make is read back as it was saved" {
  (route, bits) = (each(Route.all), each(1..128))
  var plan = copy usual_plan
  plan.schedule.days(route) = Weekday.all.filter(day => (bits >> Int(day)) & 1 == 1)
  expect json.try_decode<Plan>(json.encode(plan)) == plan
}
