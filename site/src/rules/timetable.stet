// When the vans run, and so when a copy could reach a branch.
import ./calendar { Day, Hour, Weekday, at, day_of, hour_of_day }
import ./network { Branch, Route, Stop, call_time, last_stop }

// The days on which one van runs. There's always at least one, so no copy is ever stranded. Each
// comes once, in order, so there's only one way to write a week.
pub type VanDays = List<Weekday>
  where not it.is_empty() and it == Weekday.all.filter(day => it.has(day))

pub data Schedule { hill: VanDays, coast: VanDays, vale: VanDays }

pub fn Schedule.days(self, route: Route) -> edit VanDays {
  match route {
    :hill => @hill
    :coast => @coast
    :vale => @vale
  }
}

pub fn Schedule.runs_a_week(self) -> Int {
  // A van goes out once on each of its days.
  claim result == Route.all.sum(route => Weekday.all.count(day => @days(route).has(day)))

  prove every route: Route {
    @days(route).size == Weekday.all.count(day => @days(route).has(day))
  }

  Route.all.sum(route => @days(route).size)
}

fn Schedule.routes_on(self, day: Day) -> List<Route> {
  Route.all.filter(route => @days(route).has(calendar.weekday_of(day)))
}

// The time, and the van runs that lie ahead. Today's runs are kept apart from the schedule, so that
// changing it never stops a van halfway around its loop, or starts one there.
pub type Timetable { pub readonly now: Hour, schedule: Schedule, out_today: List<Route> }
  claim calendar.opening_hour <= hour_of_day(@now) <= calendar.closing_hour

// Starts at opening time on `day`.
pub fn Timetable.new(schedule: Schedule, day: Day) -> Timetable {
  Timetable { now: at(day, calendar.opening_hour), schedule, out_today: schedule.routes_on(day) }
}

pub fn Timetable.advance(edit self) {
  @now = calendar.next_open_hour(@now)
  @assign_todays_vans()
}

pub fn Timetable.reschedule(edit self, schedule: Schedule) {
  @schedule = schedule
  @assign_todays_vans()
}

fn Timetable.assign_todays_vans(edit self) {
  if hour_of_day(@now) < call_time(0) { @out_today = @schedule.routes_on(day_of(@now)) }
}

pub fn Timetable.runs(self, route: Route, day: Day) -> Bool {
  if day == day_of(@now) { return @out_today.has(route) }
  @schedule.days(route).has(calendar.weekday_of(day))
}

// The stop at which the van is loading and unloading just now, if it's at one.
pub fn Timetable.calling_at(self, route: Route) -> Stop? {
  if not @out_today.has(route) { return none }
  for stop in 0..=last_stop {
    if call_time(stop) == hour_of_day(@now) { return stop }
  }

  none
}

// The first hour later than `after` at which the van calls at `stop`.
pub fn Timetable.next_call(self, route: Route, stop: Stop, after: Hour) -> Hour {
  claim result > after and hour_of_day(result) == call_time(stop) and @runs(route, day_of(result))
  claim every day in day_of(after)..day_of(result) {
    at(day, call_time(stop)) <= after or not @runs(route, day)
  }

  claim terminates

  // At the latest, the van calls on its first day of next week.
  spec latest =
    (max(day_of(after), day_of(@now)).floor_div(7) + 1) * 7 + Int(@schedule.days(route)[0])
  var hour = at(day_of(after), call_time(stop))
  while hour <= after or not @runs(route, day_of(hour)) {
    invariant day_of(hour) <= latest
    decreases latest - day_of(hour)

    hour += 24
  }

  hour
}

// When a copy that's at the branch `from` could be at `to`.
pub fn Timetable.arrival_from_branch(self, from: Branch, to: Branch) -> Hour {
  if from == to { return @now }
  route = (from.route else to.route) else panic("only Central has no route")
  stop = if from == :central { 0 } else { route.stop_for(from) }
  @arrival_if_aboard(route, to, @next_call(route, stop, @now))
}

// When a copy that's on a van could be at `to`.
pub fn Timetable.arrival_from_van(self, route: Route, to: Branch) -> Hour {
  @arrival_if_aboard(route, to, @now)
}

// A copy that's ordered from outside the county takes this long to come.
pub const delivery_days = 3

// When a copy that's ordered on `day` is delivered to Central.
pub fn delivery_for(day: Day) -> Hour { at(day + delivery_days, calendar.opening_hour) }

// When a copy that's at Central from the hour of its delivery could be at `to`.
pub fn Timetable.arrival_from_outside(self, delivery: Hour, to: Branch) -> Hour {
  at_central = max(delivery, @now)
  route = to.route else return at_central
  @arrival_if_aboard(route, to, @next_call(route, 0, at_central))
}

// The last day on which an order would reach `to` by `meets_at`. It's none if that day has gone.
pub fn Timetable.last_day_to_borrow(self, to: Branch, meets_at: Hour) -> Day? {
  claim if result is some(day) {
    day_of(@now) <= day <= day_of(meets_at)
      and @arrival_from_outside(delivery_for(day), to) <= meets_at
  }

  claim every day in day_of(@now)..=day_of(meets_at) {
    if @arrival_from_outside(delivery_for(day), to) <= meets_at {
      result is some(last) and day <= last
    }
  }

  for day in reverse day_of(@now)..=day_of(meets_at) {
    if @arrival_from_outside(delivery_for(day), to) <= meets_at { return day }
  }

  none
}

fn Timetable.arrival_if_aboard(self, route: Route, to: Branch, aboard: Hour) -> Hour {
  dropped_off = at(day_of(aboard), call_time(route.stop_for(to)))
  onward = to.route else return dropped_off
  if onward == route and dropped_off > aboard { return dropped_off }

  sets_out = @next_call(onward, 0, at(day_of(aboard), call_time(last_stop)))
  at(day_of(sets_out), call_time(onward.stop_for(to)))
}
