// An auditor, who keeps their own books from the county's events and holds it to README.md's rules.
// On purpose, this shares no code with the ledger, the dispatcher or `would_gain`.
import random
import ../rules/calendar { Hour, Weekday }
import ../rules/dispatch { Decision, Reason }
import ../rules/ledger { Ledger, PassLimit }
import ../rules/network { Branch, Route }
import ../rules/requests { Place, Request }
import ./audit/manager { Change, Meddling, borrowing, carry_out, everyday, meddle, rushing }
import ./catalog { Title }
import ./clubs { Booking }
import ./county { County }
import ./events { Event }
import ./line_rows
import ./plan { Plan, usual_plan }
import ./readers
import ./status { Status, status_of }

data Waiting {
  request: Request,
  booking: Booking? = none,
  item: Int? = none,
  // When that copy is to reach their branch, or when it did.
  due: Hour = 0,
  // The date that a reader's hold was given, in the hour that it began.
  held_until: Hour? = none,
  // A club's members each carry the count for the whole club.
  passes: Int = 0,
  is_rushed: Bool = false,
}

fn Waiting.meets_this_week(self, county: County) -> Bool {
  @booking is some(booking) and booking.meeting_day * 24 + 17 - county.now() <= 7 * 24
}

fn Waiting.is_with(self, other: Waiting) -> Bool {
  @request.id == other.request.id or (@booking is not none and @booking == other.booking)
}

// Each reader, and the first member of each club.
fn parties(line: [Waiting]) -> List<Waiting> {
  line.filter(it => not line.any(other => other.is_with(it) and other.request.id < it.request.id))
}

// What was at stake in a pass.
type Loss = first_copy | quicker_copy | clubs_first_copy | clubs_quicker_copy

// Where an outside copy was when its member had no more use for it.
type Release = on_order | at_central | on_van | at_branch | returned_at_central | returned_elsewhere

// What became of a free copy that a rushed reader was waiting for.
type Contest =
  | jumped
  | kept_turn
  | lost_to_club
  | lost_to_earlier_rush
  | stopped_by_limit
  | swapped
  | set_aside

data Books {
  title: Title,
  // Each copy, by its number. One from outside is here from its order until it's gone.
  places: Map<Int, Place>,
  // The request that each outside copy was ordered for, even if it has gone.
  ordered_for: Map<Int, Int> = Map(),
  // When each outside copy that nobody needs is to leave the county.
  leaves_at: Map<Int, Hour> = Map(),
  line: List<Waiting> = [],
  last_id: Int = 0,
  // Whether the marks may have been set aside in the change that's being entered.
  is_set_aside: Bool = false,
  losses: Set<Loss> = Set(),
  releases: Set<Release> = Set(),
  contests: Set<Contest> = Set(),
}

fn Books.is_borrowed(self, item: Int?) -> Bool { item is some(it) and @ordered_for.has(it) }

fn Books.position_of(self, request: Request) -> Int {
  @line.find_where(it => it.request.id == request.id) else panic("they aren't in line")
}

fn Books.is_free(self, item: Int) -> Bool {
  not @is_borrowed(item) and @places[item] is not :on_loan(_) and @line.all(it => it.item != item)
}

fn Books.reaches(self, item: Int, waiting: Waiting, county: County) -> Hour {
  match @places[item] {
    :branch(from) => county.timetable.arrival_from_branch(from, waiting.request.branch)
    :van(route) => county.timetable.arrival_from_van(route, waiting.request.branch)
    :on_order(delivery) => by_first_van(delivery, waiting.request.branch, county.plan)
    :on_loan(_) => panic("a copy that's on loan was offered")
  }
}

// When a copy that's delivered to Central at 8 am gets to a branch.
fn by_first_van(delivery: Hour, branch: Branch, plan: Plan) -> Hour {
  route = branch.route else return delivery
  var day = delivery / 24
  while not plan.schedule.days(route).has(Weekday.all[day % 7]) { day += 1 }
  day * 24 + 9 + 2 * (route.stops.find(branch) else panic("its van calls there"))
}

// An order today would be in time for the meeting, and one tomorrow wouldn't.
fn is_last_day(booking: Booking, county: County) -> Bool {
  [3, 4].map(days => {
    by_first_van((county.today() + days) * 24 + 8, booking.branch, county.plan)
      <= booking.meeting_day * 24 + 17
  }) == [true, false]
}

fn Books.helps(self, item: Int, waiting: Waiting, county: County) -> Bool {
  hour = @reaches(item, waiting, county)
  is_in_time = waiting.booking.map(booking => hour <= booking.meeting_day * 24 + 17) else true
  is_in_time and not @is_borrowed(waiting.item) and (waiting.item is none or hour < waiting.due)
}

// Where each copy is, and the request that it's promised to.
fn Books.standings(self) -> Map<Int, (Place, Int?)> {
  Map.of(
    @places.keys(),
    item => (item, (@places[item], @line.first_where(it => it.item == item)?.request.id)),
  )
}

fn Books.enter(edit self, event: Event, county: County) {
  match event.what {
    :asked(request) => @join(Waiting { request })
    :club_gathering(booking) => {
      newcomers = county.ledger(@title).line.filter(request => request.id > @last_id)
      for request in newcomers[..booking.size] { @join(Waiting { request, booking }) }
    }
    :promised(decision) => @promise(decision, county)
    :loaded(item, route, _) => @places[item] = :van(route)
    :unloaded(item, branch) => {
      @places[item] = :branch(branch)
      expect @line.all(
        it => it.item != item or (it.request.branch == branch) == (it.due == event.at)
      )
    }
    :returned(item, loan) => {
      @places[item] = :branch(loan.back_to)
      if not @is_borrowed(item) { return }
      @releases.add(
        if loan.back_to == :central { :returned_at_central } else { :returned_elsewhere }
      )
      @leaves_at[item] = @back_at_central(item, county)
    }
    :ordered(item, request, due) => @order(item, request, due, county)
    :delivered(item) => {
      expect @places[item] == :on_order(event.at)
      @places[item] = :branch(:central)
    }
    :order_canceled(item) => {
      expect @places.swap_remove(item) is some(:on_order(_))
      expect @leaves_at.swap_remove(item) == event.at
    }
    :left(item) => {
      expect @places.swap_remove(item) == :branch(:central)
      expect @leaves_at.swap_remove(item) == event.at
    }
    :lent(item, request) => {
      waiting = @line.remove(@position_of(request))
      expect waiting.item == item and @places[item] == :branch(request.branch)
      expect waiting.booking.map(booking => event.at == booking.meeting_day * 24 + 17) else true
      expect waiting.held_until.map(until => event.at <= until) else true
      expect (@ordered_for.get(item) else request.id) == request.id
      @places[item] = county.ledger(@title).item(item).place
    }
    :uncollected(item, request) => {
      waiting = @line.remove(@position_of(request))
      expect waiting.item == item and waiting.booking is none
      expect waiting.held_until == event.at
    }
    :too_late(item, request) => {
      edit waiting = @line[@position_of(request)]
      expect waiting.item == item
      expect waiting.booking is some(booking) and waiting.due > booking.meeting_day * 24 + 17
      waiting.item = none
      @release(item, county)
    }
    :gave_up(request) => {
      waiting = @line.remove(@position_of(request))
      expect waiting.item is none and event.at >= request.asked_at + 60 * 24
    }
    :canceled(request) => expect @line.remove(@position_of(request)).booking is none
    :rushed(request) | :unrushed(request) => {
      edit waiting = @line[@position_of(request)]
      expect waiting.item is none and waiting.booking is none
      expect waiting.is_rushed == (event.what is :unrushed(_))
      waiting.is_rushed = not waiting.is_rushed
    }
    :club_met(booking, copies) => {
      left_out = @line.filter(it => it.booking == booking)
      expect event.at == booking.meeting_day * 24 + 17 and copies + left_out.size == booking.size
      expect left_out.all(it => it.item is none)
      @line.retain(it => it.booking != booking)
    }
    :club_called_off(booking, _) => {
      freed = @line.filter(it => it.booking == booking).filter_map(it => it.item)
      @line.retain(it => it.booking != booking)
      for item in freed { @release(item, county) }
    }
    :club_booked(_) => return
  }
}

fn Books.join(edit self, waiting: Waiting) {
  @last_id = waiting.request.id
  @line.push(waiting)
}

fn Books.order(edit self, item: Int, request: Request, due: Hour, county: County) {
  position = @position_of(request)
  member = copy @line[position]
  expect member.item is none and member.booking is some(booking) and is_last_day(booking, county)
  expect @line[..position].all(it => not it.is_with(member) or it.item is not none)
  expect not @places.has(item) and not @is_borrowed(item)

  @ordered_for[item] = request.id
  @places[item] = :on_order((county.today() + 3) * 24 + 8)
  @line[position].item = item
  @line[position].due = @reaches(item, member, county)
  expect due == @line[position].due
}

fn Books.release(edit self, item: Int, county: County) {
  if not @is_borrowed(item) { return }
  @leaves_at[item] = @back_at_central(item, county)
  @releases.add(match @places[item] {
    :on_order(_) => :on_order
    :van(_) => :on_van
    :branch(:central) => :at_central
    else => :at_branch
  })
}

fn Books.back_at_central(self, item: Int, county: County) -> Hour {
  match @places[item] {
    :on_order(_) => county.now()
    :van(_) => county.today() * 24 + 17
    :branch(from) => county.timetable.arrival_from_branch(from, :central)
    :on_loan(_) => panic("a copy that's on loan was sent home")
  }
}

fn Books.promise(edit self, decision: Decision, county: County) {
  (item, position) = (decision.item, @position_of(decision.request))
  taker = copy @line[position]
  expect @is_free(item) and @helps(item, taker, county)

  passed = @line[..position].filter(it => not it.is_with(taker) and @helps(item, it, county))
  expect decision.passed == parties(passed).map(it => it.request.reader)
  is_nearby = @places[item] == :branch(taker.request.branch)
  is_last_week = taker.meets_this_week(county)
  expect passed.is_empty() or is_nearby or (is_last_week and taker.item is none) or taker.is_rushed
  if is_last_week and taker.item is not none {
    expect @line.all(it => not it.is_with(taker) or it.item is not none)
  }

  @check_rush(decision, county)

  for edit waiting in @line {
    if not passed.any(it => it.is_with(waiting)) { continue }
    waiting.passes += 1
    expect waiting.passes <= county.plan.pass_limit
  }

  for waiting in passed {
    @losses.add(loss(waiting.booking is not none, waiting.item is not none))
  }

  @line[position].item = item
  @line[position].is_rushed = false
  @line[position].due = @reaches(item, taker, county)
  expect decision.arrives == @line[position].due
}

// The copy would help them, and nobody ahead who would lose by that is at the limit.
fn Books.could_have(self, item: Int, position: Int, county: County) -> Bool {
  taker = @line[position]
  @is_free(item) and @helps(item, taker, county) and @line[..position].all(it => {
    it.is_with(taker) or not @helps(item, it, county) or it.passes < county.plan.pass_limit
  })
}

fn Books.check_rush(edit self, decision: Decision, county: County) {
  (item, position) = (decision.item, @position_of(decision.request))
  taker = copy @line[position]
  expect taker.is_rushed or decision.reason != :rushed
  first = @line.find_where(it => it.is_rushed) else return
  free = @places.keys().filter(it => @is_free(it))

  if @is_set_aside {
    expect decision.reason != :rushed
    @contests.add(:set_aside)
  } else if taker.is_rushed {
    // They asked before any other rushed reader, and leave no quicker copy that they could have.
    expect position == first
    if @line.count(it => it.is_rushed) > 1 { @contests.add(:lost_to_earlier_rush) }
    for other in free.filter(it => @could_have(it, position, county)) {
      expect @reaches(item, taker, county) <= @reaches(other, taker, county)
    }

    if decision.reason == :rushed {
      @contests.add(if decision.passed.is_empty() { :kept_turn } else { :jumped })
    }

    // With only one copy to be had, they don't take it from a club that's short in its last week.
    for other, it in @line {
      if free.size > 1 or it.item is not none or not it.meets_this_week(county) { continue }
      expect not @could_have(item, other, county)
    }
  } else if not @could_have(item, first, county) {
    @contests.add(:stopped_by_limit)
  } else if taker.meets_this_week(county) {
    @contests.add(:lost_to_club)
  } else {
    // Anyone else is served in their turn, and only if that leaves a copy to be had.
    expect decision.passed.is_empty() and (taker.item is not none or free.size > 1)
    if taker.item is not none { @contests.add(:swapped) }
  }
}

table loss(is_club: Bool, has_copy: Bool) -> Loss {
  false | false => :first_copy
  false | true  => :quicker_copy
  true  | false => :clubs_first_copy
  true  | true  => :clubs_quicker_copy
}

// New van days are the only excuse for a copy to come at another hour than was predicted.
fn Books.predict_again(edit self, county: County) {
  for position in 0..@line.size {
    waiting = copy @line[position]
    item = waiting.item else continue
    if @places[item] == :branch(waiting.request.branch) { continue }
    @line[position].due = @reaches(item, waiting, county)
  }

  for item in @leaves_at.keys() { @leaves_at[item] = @back_at_central(item, county) }
}

// A hold is dated once, by the plan that's in force when its copy is first on the shelf.
fn Books.date_new_holds(edit self, county: County) {
  for edit waiting in @line {
    if waiting.booking is not none or waiting.held_until is not none { continue }
    if waiting.item is some(item) and @places[item] == :branch(waiting.request.branch) {
      waiting.held_until = county.now() + 24 * county.plan.pickup_days
    }
  }
}

fn Books.reconcile(self, county: County) {
  ledger = county.ledger(@title)
  expect places_in(ledger) == @places
  expect ledger.line.map(it => (it.id, it.promise?.item, it.passed_over, it.is_rushed))
    == @line.map(it => (it.request.id, it.item, it.passes, it.is_rushed))

  // The page has one row for each reader or club.
  (rows, waiting_parties) = (line_rows.rows(county, @title), parties(@line))
  expect rows.map(row => (row.id, row.seats, row.request.passed_over))
    == waiting_parties.map(it => (it.request.id, it.booking?.size else 1, it.passes))

  // A rushed row names the first ahead who lacks a copy and is at the limit.
  blocker = @line.first_where(it => it.item is none and it.passes >= county.plan.pass_limit)
  for index, waiting in waiting_parties {
    is_held_up = waiting.is_rushed and blocker is some(it) and it.request.id < waiting.request.id
    expect rows[index].held_up_by == if is_held_up { blocker?.request.reader } else { none }
  }

  // A hold shows the date that it was given, and doesn't outlast it.
  for index, waiting in waiting_parties {
    until = waiting.held_until else continue
    expect rows[index].progress.ends_with("held until {calendar.date_text(until / 24)}")
    expect county.now() < until
  }

  for item in @places.keys() {
    if @is_free(item) {
      expect not @line.any(waiting => @helps(item, waiting, county))
    }
  }

  // An outside copy that nobody needs is on its way home, and hasn't missed a van.
  for item, hour in @leaves_at {
    expect hour > county.now()
    expect status_of(ledger, item)
      == if @places[item] is :van(_) { Status.on_van } else { :awaiting_van }
  }

  for waiting in @line {
    item = waiting.item else continue
    expect @reaches(item, waiting, county) == max(waiting.due, county.now())
    expect waiting.booking.map(booking => waiting.due <= booking.meeting_day * 24 + 17) else true
    if @places[item] is :on_order(delivery) {
      expect delivery > county.now() and not ledger.in_county().has(item)
      continue
    }

    expect status_of(ledger, item) == match @places[item] {
      :van(_) => Status.on_van
      _ if waiting.due > county.now() => :awaiting_van
      _ if waiting.booking is none => :pickup_shelf
      else => :club_shelf
    }
  }
}

fn places_in(ledger: Ledger) -> Map<Int, Place> {
  var places = Map<Int, Place>()
  for number, item in ledger.items { places[number] = item.place }
  for number, borrowed in ledger.outside { places[number] = borrowed.item.place }
  places
}

// `borrowed` counts every title's outside copies.
data Audit { county: County, books: Books, borrowed: Int = 0 }

fn Audit.new(title: Title) -> Audit {
  county = County(usual_plan)
  Audit { books: Books { title, places: places_in(county.ledger(title)) }, county }
}

fn promises_in(events: [Event], title: Title) -> List<(Int, Int, Reason)> {
  events.filter_map(event => match event.what {
    :promised(it) if event.title == title => some((it.request.id, it.item, it.reason))
    else => none
  })
}

// The marks are set aside only if the copies then go just as they do with none, and one of them to
// a rushed reader or a club in its last week. A lone promise is never better for that.
fn Books.could_set_aside(self, change: Change, events: [Event], take before: County) -> Bool {
  promises = promises_in(events, @title)
  if promises.size < 2 { return false }

  var twin = before
  for it in @line { _ = twin.set_rushed(@title, it.request.id, false) }
  promises == promises_in(carry_out(change, @title, edit twin), @title) and @line.any(it => {
    (it.is_rushed or it.meets_this_week(twin)) and promises.any(((id, _, _)) => id == it.request.id)
  })
}

fn Audit.make(edit self, change: Change) {
  title = copy @books.title
  marked: County? = if @books.line.any(it => it.is_rushed) { copy @county } else { none }
  events = carry_out(change, title, edit @county)
  @books.is_set_aside = marked is some(county) and @books.could_set_aside(change, events, county)

  // A mark changes just when it can, and brings nothing else about.
  if change is :rush(id, is_rushed) {
    expect events.size == @books.line.count(it => {
      it.request.id == id and it.booking is none and it.item is none and it.is_rushed != is_rushed
    })
  }

  if change is :plan(_) { @books.predict_again(@county) }
  for event in events.filter(event => event.title == title) {
    before = @books.standings()
    @books.enter(event, @county)

    // A copy's own log has just the events that move it, or change who it's for.
    after = @books.standings()
    for item in before.keys() + after.keys() {
      expect event.affects(item) == (after.get(item) != before.get(item))
    }
  }

  @books.date_new_holds(@county)
  @books.reconcile(@county)
  @check_orders(events)

  // Every plan gets the same readers, and none of them is turned away.
  if change == :hour {
    wishes = readers.wishes_on(@county.today()).filter(wish => wish.at == @county.now())
    asked = events.filter_map(event => if event.what is :asked(it) {
      some((event.title, it.reader, it.branch, it.habits))
    } else {
      none
    })

    expect asked == wishes.map(it => (it.title, it.reader, it.branch, it.habits))
  }

  // Neither a club's place in line nor its meeting is overdue.
  now = @county.now()
  for set in @county.sets {
    expect set.stage != :booked or set.booking.meeting_day - now / 24 > @county.plan.gathering_days
    expect (set.stage is :met(_)) == (now >= set.booking.meeting_day * 24 + 17)
  }
}

// Orders come after all else, for the earliest meeting first, and stop only when the limit is full.
fn Audit.check_orders(edit self, events: [Event]) {
  limit = @county.plan.borrowing_limit
  var served = List<(Hour, Int)>()
  for event in events {
    expect served.is_empty() or event.what is :ordered(_, _, _)
    if event.what is :order_canceled(_) | :left(_) { @borrowed -= 1 }
    :ordered(_, request, _) = event.what else continue
    seat = request.seat else panic("only a club borrows")
    served.push((seat.meets_at, seat.set_id))
    @borrowed += 1
    expect @borrowed <= limit
  }

  expect served.is_sorted() and @borrowed == @county.outside_copies()
  for set in @county.sets {
    line = @county.ledger(set.booking.title).line
    is_short = line.any(it => it.seat?.set_id == set.id and it.promise is none)
    if not is_short or not is_last_day(set.booking, @county) { continue }
    expect @borrowed >= limit and served.all(it => it <= (set.booking.meets_at(), set.id))
  }
}

fn audited(title: Title, seed: Int, days: Int, kinds: [Meddling]) -> Audit {
  var audit = Audit(title), rng = random.new(seed)
  while audit.county.today() < days { audit.make(meddle(edit rng, kinds, title, audit.county)) }
  audit
}

test "the county keeps its rules whatever the manager does" (title: Title, seed: u32) {
  set_time_limit(120s)
  _ = audited(title, seed, 90, everyday)
}

test "a year of meddling with each title brings every kind of pass before the auditor" {
  set_time_limit(120s)
  var losses = Set<Loss>()
  for title in Title.all {
    for seen in audited(title, Int(title), 364, everyday).books.losses { losses.add(seen) }
  }

  expect losses.size == Loss.all.size
}

test "the county keeps its rules while it borrows" (title: Title, seed: u32) {
  set_time_limit(120s)
  _ = audited(title, seed, 90, everyday + borrowing)
}

test "a year of borrowing each title sends outside copies home from every kind of place" {
  set_time_limit(120s)
  var releases = Set<Release>()
  for title in Title.all {
    for seen in audited(title, Int(title), 364, everyday + borrowing).books.releases {
      releases.add(seen)
    }
  }

  expect releases.size == Release.all.size
}

test "the county keeps its rules while readers are rushed" (title: Title, seed: u32) {
  set_time_limit(120s)
  _ = audited(title, seed, 90, everyday + borrowing + rushing)
}

test "a year of rushing each title's readers brings every kind of contest before the auditor" {
  set_time_limit(120s)
  var contests = Set<Contest>()
  for title in Title.all {
    for seen in audited(title, Int(title), 364, everyday + rushing).books.contests {
      contests.add(seen)
    }
  }

  expect contests.size == Contest.all.size
}
