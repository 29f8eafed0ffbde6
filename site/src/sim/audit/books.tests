// The auditor's own books for one title, kept from the county's events. This checks nothing.
import ../../rules/calendar { Hour, Weekday }
import ../../rules/dispatch { Decision }
import ../../rules/ledger { Ledger }
import ../../rules/network { Branch }
import ../../rules/requests { Place, Request }
import ../catalog { Title }
import ../clubs { Booking }
import ../county { County }
import ../events { Event }
import ../plan { Plan }

pub data Waiting {
  request: Request,
  booking: Booking? = none,
  item: Int? = none,
  // When that copy is to reach their branch, or when it did.
  due: Hour = 0,
  // The date that a reader's hold was given, in the hour that it began.
  held_until: Hour? = none,
  // A club's members each carry the count for the whole club.
  passes: Int = 0,
  is_rushed: Bool = false,
}

pub fn meeting_hour(booking: Booking) -> Hour { booking.meeting_day * 24 + 17 }

pub fn Waiting.meets_this_week(self, county: County) -> Bool {
  @booking is some(booking) and meeting_hour(booking) - county.now() <= 7 * 24
}

pub fn Waiting.is_with(self, other: Waiting) -> Bool {
  @request.id == other.request.id or (@booking is not none and @booking == other.booking)
}

// Each reader, and the first member of each club.
pub fn parties(line: [Waiting]) -> List<Waiting> {
  line.filter(it => not line.any(other => other.is_with(it) and other.request.id < it.request.id))
}

pub data Books {
  title: Title,
  // Each copy, by its number. One from outside is here from its order until it's gone.
  places: Map<Int, Place>,
  // The request that each outside copy was ordered for, even if it has gone.
  ordered_for: Map<Int, Int> = Map(),
  // When each outside copy that nobody needs is to leave the county.
  leaves_at: Map<Int, Hour> = Map(),
  line: List<Waiting> = [],
  last_id: Int = 0,
}

pub fn places_in(ledger: Ledger) -> Map<Int, Place> {
  var places = Map<Int, Place>()
  for number, item in ledger.items { places[number] = item.place }
  for number, borrowed in ledger.outside { places[number] = borrowed.item.place }
  places
}

pub fn Books.is_borrowed(self, item: Int?) -> Bool { item is some(it) and @ordered_for.has(it) }

pub fn Books.position_of(self, request: Request) -> Int {
  @line.find_where(it => it.request.id == request.id) else panic("they aren't in line")
}

pub fn Books.waiting(self, request: Request) -> read Waiting { @line[@position_of(request)] }

// The copies that this club's members have been promised.
pub fn Books.promised_to(self, booking: Booking) -> List<Int> {
  @line.filter(it => it.booking == booking).filter_map(it => it.item)
}

pub fn Books.is_free(self, item: Int) -> Bool {
  not @is_borrowed(item) and @places[item] is not :on_loan(_) and @line.all(it => it.item != item)
}

pub fn Books.reaches(self, item: Int, waiting: Waiting, county: County) -> Hour {
  match @places[item] {
    :branch(from) => county.timetable.arrival_from_branch(from, waiting.request.branch)
    :van(route) => county.timetable.arrival_from_van(route, waiting.request.branch)
    :on_order(delivery) => by_first_van(delivery, waiting.request.branch, county.plan)
    :on_loan(_) => panic("a copy that's on loan was offered")
  }
}

// When a copy that's delivered to Central at 8 am gets to a branch.
pub fn by_first_van(delivery: Hour, branch: Branch, plan: Plan) -> Hour {
  route = branch.route else return delivery
  var day = delivery / 24
  while not plan.schedule.days(route).has(Weekday.all[day % 7]) { day += 1 }
  day * 24 + 9 + 2 * (route.stops.find(branch) else panic("its van calls there"))
}

// When a copy that's ordered on `day` is delivered to Central.
pub fn delivery_hour(day: Int) -> Hour { (day + 3) * 24 + 8 }

pub fn Books.helps(self, item: Int, waiting: Waiting, county: County) -> Bool {
  hour = @reaches(item, waiting, county)
  is_in_time = waiting.booking.map(booking => hour <= meeting_hour(booking)) else true
  is_in_time and not @is_borrowed(waiting.item) and (waiting.item is none or hour < waiting.due)
}

// Those ahead whom this promise passes over.
pub fn Books.passed_by(self, decision: Decision, county: County) -> List<Waiting> {
  position = @position_of(decision.request)
  @line[..position].filter(
    it => not it.is_with(@line[position]) and @helps(decision.item, it, county)
  )
}

pub fn Books.enter(edit self, event: Event, county: County) {
  match event.what {
    :asked(request) => @join(Waiting { request })
    :club_gathering(booking) => {
      newcomers = county.ledger(@title).line.filter(request => request.id > @last_id)
      for request in newcomers[..booking.size] { @join(Waiting { request, booking }) }
    }
    :promised(decision) => @promise(decision, county)
    :loaded(item, route, _) => @places[item] = :van(route)
    :unloaded(item, branch) => @places[item] = :branch(branch)
    :returned(item, loan) => {
      @places[item] = :branch(loan.back_to)
      @release(item, county)
    }
    :ordered(item, request, _) => {
      @ordered_for[item] = request.id
      @places[item] = :on_order(delivery_hour(county.today()))
      @give(item, @position_of(request), county)
    }
    :delivered(item) => @places[item] = :branch(:central)
    :order_canceled(item) | :left(item) => {
      _ = @places.swap_remove(item)
      _ = @leaves_at.swap_remove(item)
    }
    :lent(item, request) => {
      _ = @line.remove(@position_of(request))
      @places[item] = county.ledger(@title).item(item).place
    }
    :uncollected(_, request) | :gave_up(request) | :canceled(request) =>
      _ = @line.remove(@position_of(request))
    :too_late(item, request) => {
      @line[@position_of(request)].item = none
      @release(item, county)
    }
    :rushed(request) => @line[@position_of(request)].is_rushed = true
    :unrushed(request) => @line[@position_of(request)].is_rushed = false
    :club_met(booking, _) => @line.retain(it => it.booking != booking)
    :club_called_off(booking, _) => {
      for item in @promised_to(booking) { @release(item, county) }
      @line.retain(it => it.booking != booking)
    }
    :club_booked(_) => return
  }
}

fn Books.join(edit self, waiting: Waiting) {
  @last_id = waiting.request.id
  @line.push(waiting)
}

fn Books.promise(edit self, decision: Decision, county: County) {
  passed = @passed_by(decision, county)
  for edit waiting in @line {
    if passed.any(it => it.is_with(waiting)) { waiting.passes += 1 }
  }

  @give(decision.item, @position_of(decision.request), county)
}

fn Books.give(edit self, item: Int, position: Int, county: County) {
  @line[position].due = @reaches(item, @line[position], county)
  @line[position].item = item
  @line[position].is_rushed = false
}

// An outside copy goes home once its member has no more use for it.
fn Books.release(edit self, item: Int, county: County) {
  if @is_borrowed(item) { @leaves_at[item] = @back_at_central(item, county) }
}

fn Books.back_at_central(self, item: Int, county: County) -> Hour {
  match @places[item] {
    :on_order(_) => county.now()
    :van(_) => county.today() * 24 + 17
    :branch(from) => county.timetable.arrival_from_branch(from, :central)
    :on_loan(_) => panic("a copy that's on loan was sent home")
  }
}

// New van days are the only excuse for a copy to come at another hour than was predicted.
pub fn Books.predict_again(edit self, county: County) {
  for position in 0..@line.size {
    waiting = copy @line[position]
    item = waiting.item else continue
    if @places[item] == :branch(waiting.request.branch) { continue }
    @line[position].due = @reaches(item, waiting, county)
  }

  for item in @leaves_at.keys() { @leaves_at[item] = @back_at_central(item, county) }
}

// A hold is dated once, by the plan that's in force when its copy is first on the shelf.
pub fn Books.date_new_holds(edit self, county: County) {
  for edit waiting in @line {
    if waiting.booking is not none or waiting.held_until is not none { continue }
    if waiting.item is some(item) and @places[item] == :branch(waiting.request.branch) {
      waiting.held_until = county.now() + 24 * county.plan.pickup_days
    }
  }
}
