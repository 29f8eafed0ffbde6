// The whole library system, an hour at a time. Each change returns what happened.
import ../rules/calendar { Day, Hour }
import ../rules/dispatch
import ../rules/ledger { Ledger }
import ../rules/network { Branch }
import ../rules/requests { Habits, Item, Request, Seat }
import ../rules/timetable { Timetable }
import ./borrowing { Member }
import ./catalog { Title }
import ./clubs { Booking, ClubSet }
import ./desk
import ./events { Event, Happening }
import ./plan { Plan }
import ./readers { Wish }
import ./vans

// A set is forgotten this many days after its meeting.
const days_remembered = 35

pub type County {
  pub readonly plan: Plan,
  pub readonly timetable: Timetable,
  // There's one for each title, in the catalog's order.
  ledgers: List<Ledger>,
  // These are in the order of their meetings.
  pub readonly sets: List<ClubSet> = [],
  todays_wishes: List<Wish>,
  next_id: Int = 0,
}
  // The limit and the period that each ledger keeps are those that the manager chose.
  claim every ledger in @ledgers { ledger.pass_limit == @plan.pass_limit }
  claim every ledger in @ledgers { ledger.pickup_days == @plan.pickup_days }
  // Each title always has just the copies that the catalog gives it.
  claim @ledgers.size == Title.all.size
  claim every title: Title { @ledgers[Int(title)].items.size == title.copies }
  // The dispatcher runs after every change. A new county is settled, and so it stays.
  claim every pub method {
    if old @is_settled() { @is_settled() }
  }

// By the vans as they run now, no free copy of any title would help anyone in its line, and every
// copy that's promised to a club will be there for its meeting. No outside copy is kept for nobody,
// and no member goes without one on their last day to borrow, unless the limit is full.
pub spec fn County.is_settled(self) -> Bool {
  @has_settled_first(@ledgers.size) and @has_borrowed_all_it_may()
}

spec fn County.has_borrowed_all_it_may(self) -> Bool {
  @outside_copies() >= @plan.borrowing_limit or every title: Title {
    borrowing.has_nothing_to_order(@ledgers[Int(title)], @timetable)
  }
}

spec fn County.has_settled_first(self, titles: Int) -> Bool {
  every index, ledger in @ledgers {
    if index < titles { has_no_idle_or_late_copy(ledger, @timetable) }
  }
}

spec fn has_no_idle_or_late_copy(ledger: Ledger, timetable: Timetable) -> Bool {
  dispatch.is_settled(ledger, timetable)
    and ledger.is_in_time(timetable)
    and borrowing.keeps_none_idle(ledger)
}

// Work on one title can't unsettle another.
spec fn changes_only(title: Title, before: County, after: County) -> Bool {
  identical(after.timetable, before.timetable) and every index, ledger in after.ledgers {
    index == Int(title) or identical(ledger, before.ledgers[index])
  }
}

// On the first morning, the copies are dealt out among the branches and nobody is waiting.
pub fn County.new(plan: Plan, first_day: Day = 0) -> County {
  claim result.is_settled()

  ledgers =
    Title.all.map(title => Ledger(dealt_out(title, first_day), plan.pass_limit, plan.pickup_days))
  County {
    plan,
    timetable: Timetable(plan.schedule, first_day),
    ledgers,
    todays_wishes: readers.wishes_on(first_day),
  }
}

fn dealt_out(title: Title, day: Day) -> List<Item> {
  since = calendar.at(day, 0)
  List.filled_by(title.copies, item => {
    Item { place: :branch(Branch.all[(item + 3 * Int(title)) % Branch.all.size]), since }
  })
}

pub fn County.now(self) -> Hour { @timetable.now }

pub fn County.today(self) -> Day { calendar.day_of(@now()) }

pub fn County.ledger(self, title: Title) -> read Ledger { @ledgers[Int(title)] }

// These count against the borrowing limit, whether they're on order or in the county.
pub fn County.outside_copies(self) -> Int { @ledgers.sum(ledger => ledger.outside.size) }

// Moves on to the next hour at which the branches are open.
pub fn County.advance(edit self) -> List<Event> {
  @timetable.advance()
  var events = List<Event>()
  if calendar.hour_of_day(@now()) == calendar.opening_hour { events.append(@begin_day()) }
  for done, title in Title.all {
    invariant @has_settled_first(done)

    events.append(@run_hour(title))
  }

  events + @borrow()
}

fn County.begin_day(edit self) -> List<Event> {
  today = @today()
  @todays_wishes = readers.wishes_on(today)
  @sets.retain(set => today - set.booking.meeting_day <= days_remembered)
  booking = clubs.booking_for(today + clubs.notice_days) else return []

  // Nothing is borrowed yet, since this hour's copies are still to be handed out.
  @add_set(booking)
}

fn County.run_hour(edit self, title: Title) -> List<Event> {
  claim has_no_idle_or_late_copy(@ledger(title), @timetable) and changes_only(title, old self, self)

  now = @now()
  var news = List<Happening>()
  edit ledger = @ledgers[Int(title)]
  borrowing.take_deliveries(edit ledger, now, edit news)
  vans.make_calls(edit ledger, @timetable, edit news)
  desk.take_returns(edit ledger, now, edit news)
  desk.serve_readers(edit ledger, now, edit news)

  for wish in @todays_wishes.filter(wish => wish.title == title and wish.at == now) {
    news.push(:asked(@join(title, wish.reader, wish.branch, wish.habits)))
  }

  // A copy that was returned just now can still make a meeting, so that comes afterward.
  @settle(title, edit news)
  if @hold_meetings(title, edit news) { @settle(title, edit news) }
  @stamped(title, news)
}

fn County.join(
  edit self,
  title: Title,
  reader: Str,
  branch: Branch,
  habits: Habits,
  seat: Seat? = none,
) -> Request {
  claim changes_only(title, old self, self)

  request = Request { id: @new_id(), reader, branch, asked_at: @now(), habits, seat }
  @ledgers[Int(title)].join(request)
  request
}

fn County.new_id(edit self) -> Int {
  @next_id += 1
  @next_id
}

// Lines up any club whose time has come, frees any copy that would miss its meeting, lets go of the
// outside copies that are done with, and then hands out the free copies.
fn County.settle(edit self, title: Title, edit news: List<Happening>) {
  claim has_no_idle_or_late_copy(@ledger(title), @timetable) and changes_only(title, old self, self)

  @start_gathering(title, edit news)
  for (item, request) in dispatch.take_back_late(edit @ledgers[Int(title)], @timetable) {
    news.push(:too_late(item, request))
  }

  borrowing.send_home(edit @ledgers[Int(title)], edit news)
  for decision in dispatch.settle(edit @ledgers[Int(title)], @timetable) {
    news.push(:promised(decision))
  }
}

// Orders outside copies while the limit has room. All the titles share it, so this comes last in
// every hour and every change.
fn County.borrow(edit self) -> List<Event> {
  claim if old @has_settled_first(@ledgers.size) { @is_settled() }
  claim @plan == old @plan

  // No order takes the outside copies past the limit, and none is recalled to make room.
  claim @outside_copies() == old @outside_copies() + result.size
  claim result.is_empty() or @outside_copies() <= @plan.borrowing_limit

  var events = List<Event>()
  while @outside_copies() < @plan.borrowing_limit {
    invariant @plan == old @plan and @outside_copies() == old @outside_copies() + events.size
    invariant events.is_empty() or @outside_copies() <= @plan.borrowing_limit
    invariant if old @has_settled_first(@ledgers.size) { @has_settled_first(@ledgers.size) }

    Member { title, position } = borrowing.next_member(@ledgers, @timetable) else break
    edit ledger = @ledgers[Int(title)]
    (item, due) = ledger.order(position, @timetable)
    what = Happening.ordered(item, ledger.line[position], due)
    events.push(Event { at: @now(), title, what })
  }

  events
}

fn County.stamped(self, title: Title, take news: List<Happening>) -> List<Event> {
  news.map(what => Event { at: @now(), title, what })
}

fn County.start_gathering(edit self, title: Title, edit news: List<Happening>) {
  claim changes_only(title, old self, self)

  for index in 0..@sets.size {
    if @sets[index].booking.title != title or @sets[index].stage != :booked { continue }
    ClubSet { id, booking, .. } = copy @sets[index]
    if booking.meeting_day - @today() > @plan.gathering_days { continue }

    seat = Seat { set_id: id, meets_at: booking.meets_at() }
    for habits in readers.members_habits(booking.meeting_day, booking.branch, booking.size) {
      _ = @join(title, booking.club, booking.branch, habits, seat: seat)
    }

    @sets[index].stage = :gathering
    news.push(:club_gathering(booking))
  }
}

// Returns whether any club met.
fn County.hold_meetings(edit self, title: Title, edit news: List<Happening>) -> Bool {
  claim changes_only(title, old self, self)
  claim result or identical(@ledgers, old @ledgers)

  now = @now()
  var has_met = false
  for edit set in @sets {
    if set.booking.title != title or set.stage != :gathering or set.booking.meets_at() > now {
      continue
    }

    set.copies_borrowed =
      @ledgers[Int(title)].line.count(it => it.seat?.set_id == set.id and it.has_outside_copy())
    copies = desk.hand_out_set(edit @ledgers[Int(title)], set.id, now, edit news)
    set.stage = :met(copies)
    news.push(:club_met(set.booking, copies))
    has_met = true
  }

  has_met
}

// Adds a reader of the manager's own, who collects in two days and reads for two weeks.
pub fn County.request(edit self, title: Title, reader: Str, branch: Branch) -> List<Event> {
  habits = Habits { days_to_collect: 2, minds_deadline: true, days_to_read: 14, returns_to: branch }
  var news: List<Happening> = [:asked(@join(title, reader, branch, habits))]
  @settle(title, edit news)
  @stamped(title, news) + @borrow()
}

// This does nothing if the request has already ended.
pub fn County.cancel_request(edit self, title: Title, id: Int) -> List<Event> {
  position = @ledger(title).line.find_where(it => it.id == id and it.seat is none) else return []
  var news: List<Happening> = [:canceled(@ledgers[Int(title)].withdraw(position))]
  @settle(title, edit news)
  @stamped(title, news) + @borrow()
}

// Puts the mark on a request, or takes it off. This does nothing if the request has ended, or has a
// copy promised, or is a club's. No free copy would help the reader, so there's none to hand out.
pub fn County.set_rushed(edit self, title: Title, id: Int, is_rushed: Bool) -> List<Event> {
  // No promise changes, and nor does anyone's place or count.
  claim changes_only(title, old self, self)
  claim @ledger(title).line.size == old @ledger(title).line.size
  claim every position, was in old @ledger(title).line {
    identical(@ledger(title).line[position], Request {
      ..was,
      is_rushed: @ledger(title).line[position].is_rushed,
    })
  }

  edit ledger = @ledgers[Int(title)]
  position = ledger.line.find_where(it => it.id == id and it.may_be_rushed()) else return []
  if ledger.line[position].is_rushed == is_rushed { return [] }
  ledger.set_rushed(position, is_rushed)
  request = copy ledger.line[position]
  @stamped(title, [if is_rushed { :rushed(request) } else { :unrushed(request) }])
}

pub fn County.book_set(edit self, booking: Booking) -> List<Event> {
  require booking.meeting_day > @today()

  @add_set(booking) + @borrow()
}

fn County.add_set(edit self, booking: Booking) -> List<Event> {
  claim has_no_idle_or_late_copy(@ledger(booking.title), @timetable)
    and changes_only(booking.title, old self, self)

  position = @sets.partition_point(set => set.booking.meeting_day <= booking.meeting_day)
  @sets.insert(position, ClubSet { id: @new_id(), booking })
  var news: List<Happening> = [:club_booked(booking)]
  @settle(booking.title, edit news)
  @stamped(booking.title, news)
}

// This does nothing if the club has already met.
pub fn County.call_off(edit self, set_id: Int) -> List<Event> {
  index = @sets.find_where(set => set.id == set_id and set.stage is not :met(_)) else return []
  booking = @sets.remove(index).booking
  freed = desk.release_set(edit @ledgers[Int(booking.title)], set_id)
  var news: List<Happening> = [:club_called_off(booking, freed)]
  @settle(booking.title, edit news)
  prove changes_only(booking.title, old self, self)
  prove if old @is_settled() { @has_settled_first(@ledgers.size) }
  @stamped(booking.title, news) + @borrow()
}

// A new plan applies at once, to the requests that are already in line as well. Only a hold that
// has begun keeps its date.
pub fn County.adopt(edit self, plan: Plan) -> List<Event> {
  claim @plan == plan

  @plan = plan
  @timetable.reschedule(plan.schedule)
  for edit ledger in @ledgers {
    ledger.set_pass_limit(plan.pass_limit)
    ledger.set_pickup_days(plan.pickup_days)
  }

  var events = List<Event>()
  for done, title in Title.all {
    invariant @has_settled_first(done)

    var news = List<Happening>()
    @settle(title, edit news)
    events.append(@stamped(title, news))
  }

  events + @borrow()
}
