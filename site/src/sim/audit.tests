// An auditor, who keeps their own books from the county's events and holds it to README.md's rules.
// On purpose, this shares no code with the ledger, the dispatcher or `would_gain`.
import random { Rng }
import ../rules/calendar { Hour, Weekday }
import ../rules/dispatch { Decision }
import ../rules/ledger { PassLimit }
import ../rules/network { Branch, Route }
import ../rules/requests { Place, Request }
import ./catalog { Title }
import ./clubs { Order }
import ./county { County }
import ./events { Event }
import ./line_rows
import ./plan { Plan, usual_plan }
import ./readers
import ./status { Status, status_of }

data Waiting {
  request: Request,
  order: Order? = none,
  item: Int? = none,
  // When that copy is to reach their branch, or when it did.
  due: Hour = 0,
  // A club's members each carry the count for the whole club.
  passes: Int = 0,
}

fn Waiting.is_with(self, other: Waiting) -> Bool {
  @request.id == other.request.id or (@order is not none and @order == other.order)
}

// Each reader, and the first member of each club.
fn parties(line: [Waiting]) -> List<Waiting> {
  line.filter(it => not line.any(other => other.is_with(it) and other.request.id < it.request.id))
}

// What was at stake in a pass.
type Loss = first_copy | quicker_copy | clubs_first_copy | clubs_quicker_copy

data Books {
  title: Title,
  places: List<Place>,
  line: List<Waiting> = [],
  last_id: Int = 0,
  losses: Set<Loss> = Set(),
}

fn Books.position_of(self, request: Request) -> Int {
  @line.find_where(it => it.request.id == request.id) else panic("they aren't in line")
}

fn Books.is_free(self, item: Int) -> Bool {
  @places[item] is not :on_loan(_) and @line.all(it => it.item != item)
}

fn Books.reaches(self, item: Int, waiting: Waiting, county: County) -> Hour {
  match @places[item] {
    :branch(from) => county.timetable.arrival_from_branch(from, waiting.request.branch)
    :van(route) => county.timetable.arrival_from_van(route, waiting.request.branch)
    :on_loan(_) | :on_order(_) => panic("a copy that's on loan or on order was offered")
  }
}

fn Books.helps(self, item: Int, waiting: Waiting, county: County) -> Bool {
  hour = @reaches(item, waiting, county)
  is_in_time = waiting.order.map(order => hour <= order.meeting_day * 24 + 17) else true
  is_in_time and (waiting.item is none or hour < waiting.due)
}

// Where each copy is, and the request that it's promised to.
fn Books.standings(self) -> List<(Place, Int?)> {
  List.filled_by(
    @places.size,
    item => (@places[item], @line.first_where(it => it.item == item)?.request.id),
  )
}

fn Books.enter(edit self, event: Event, county: County) {
  match event.what {
    :asked(request) => @join(Waiting { request })
    :club_gathering(order) => {
      newcomers = county.ledger(@title).line.filter(request => request.id > @last_id)
      for request in newcomers[..order.size] { @join(Waiting { request, order }) }
    }
    :promised(decision) => @promise(decision, county)
    :loaded(item, route, _) => @places[item] = :van(route)
    :unloaded(item, branch) => {
      @places[item] = :branch(branch)
      expect @line.all(
        it => it.item != item or (it.request.branch == branch) == (it.due == event.at)
      )
    }
    :returned(item, loan) => @places[item] = :branch(loan.back_to)
    :borrowed(item, request) => {
      waiting = @line.remove(@position_of(request))
      expect waiting.item == item and @places[item] == :branch(request.branch)
      expect waiting.order.map(order => event.at == order.meeting_day * 24 + 17) else true
      @places[item] = county.ledger(@title).items[item].place
    }
    :uncollected(item, request) => {
      waiting = @line.remove(@position_of(request))
      expect waiting.item == item and waiting.order is none
      expect event.at >= waiting.due + 24 * county.plan.pickup_days
    }
    :too_late(item, request) => {
      edit waiting = @line[@position_of(request)]
      expect waiting.item == item
      expect waiting.order is some(order) and waiting.due > order.meeting_day * 24 + 17
      waiting.item = none
    }
    :gave_up(request) => {
      waiting = @line.remove(@position_of(request))
      expect waiting.item is none and event.at >= request.asked_at + 60 * 24
    }
    :canceled(request) => expect @line.remove(@position_of(request)).order is none
    :club_met(order, copies) => {
      left_out = @line.filter(it => it.order == order)
      expect event.at == order.meeting_day * 24 + 17 and copies + left_out.size == order.size
      expect left_out.all(it => it.item is none)
      @line.retain(it => it.order != order)
    }
    :club_called_off(order, _) => @line.retain(it => it.order != order)
    :club_booked(_) => return
  }
}

fn Books.join(edit self, waiting: Waiting) {
  @last_id = waiting.request.id
  @line.push(waiting)
}

fn Books.promise(edit self, decision: Decision, county: County) {
  (item, position) = (decision.item, @position_of(decision.request))
  taker = copy @line[position]
  expect @is_free(item) and @helps(item, taker, county)

  passed = @line[..position].filter(it => not it.is_with(taker) and @helps(item, it, county))
  expect decision.passed == parties(passed).map(it => it.request.reader)
  is_nearby = @places[item] == :branch(taker.request.branch)
  is_urgent = taker.order is some(order) and order.meeting_day * 24 + 17 - county.now() <= 7 * 24
  expect passed.is_empty() or is_nearby or (is_urgent and taker.item is none)

  for edit waiting in @line {
    if not passed.any(it => it.is_with(waiting)) { continue }
    waiting.passes += 1
    expect waiting.passes <= county.plan.pass_limit
  }

  for waiting in passed {
    @losses.add(loss(waiting.order is not none, waiting.item is not none))
  }

  @line[position].item = item
  @line[position].due = @reaches(item, taker, county)
  expect decision.arrives == @line[position].due
}

table loss(is_club: Bool, has_copy: Bool) -> Loss {
  false | false => :first_copy
  false | true  => :quicker_copy
  true  | false => :clubs_first_copy
  true  | true  => :clubs_quicker_copy
}

// New van days are the only excuse for a copy to come at another hour than was predicted.
fn Books.predict_again(edit self, county: County) {
  for position in 0..@line.size {
    waiting = copy @line[position]
    item = waiting.item else continue
    if @places[item] == :branch(waiting.request.branch) { continue }
    @line[position].due = @reaches(item, waiting, county)
  }
}

fn Books.reconcile(self, county: County) {
  ledger = county.ledger(@title)
  expect ledger.items.map(item => item.place) == @places
  expect ledger.line.map(it => (it.id, it.promise?.item, it.passed_over))
    == @line.map(it => (it.request.id, it.item, it.passes))

  // The page has one row for each reader or club.
  expect line_rows.rows(county, @title).map(row => (row.id, row.seats, row.request.passed_over))
    == parties(@line).map(it => (it.request.id, it.order?.size else 1, it.passes))

  for item in 0..@places.size {
    if @is_free(item) {
      expect not @line.any(waiting => @helps(item, waiting, county))
    }
  }

  for waiting in @line {
    item = waiting.item else continue
    expect @reaches(item, waiting, county) == max(waiting.due, county.now())
    expect waiting.order.map(order => waiting.due <= order.meeting_day * 24 + 17) else true
    expect status_of(ledger, item) == match @places[item] {
      :van(_) => Status.on_van
      _ if waiting.due > county.now() => :awaiting_van
      _ if waiting.order is none => :pickup_shelf
      else => :club_shelf
    }
  }
}

// Between them, these are all the ways to change a county.
type Change = hour | plan(Plan) | request(Branch) | cancel(Int) | book(Order) | call_off(Int)

data Audit { county: County, books: Books }

fn Audit.new(title: Title) -> Audit {
  county = County(usual_plan)
  Audit { books: Books { title, places: county.ledger(title).items.map(it => it.place) }, county }
}

fn Audit.make(edit self, change: Change) {
  title = copy @books.title
  events = match change {
    :hour => @county.advance()
    :plan(chosen) => @county.adopt(chosen)
    :request(branch) => @county.request(title, "Ada", branch)
    :cancel(id) => @county.cancel_request(title, id)
    :book(order) => @county.book_set(order)
    :call_off(id) => @county.call_off(id)
  }

  if change is :plan(_) { @books.predict_again(@county) }
  for event in events.filter(event => event.title == title) {
    before = @books.standings()
    @books.enter(event, @county)

    // A copy's own log has just the events that move it, or change who it's for.
    for item, after in @books.standings() { expect event.affects(item) == (after != before[item]) }
  }

  @books.reconcile(@county)

  // Every plan gets the same readers, and none of them is turned away.
  if change == :hour {
    wishes = readers.wishes_on(@county.today()).filter(wish => wish.at == @county.now())
    asked = events.filter_map(event => if event.what is :asked(it) {
      some((event.title, it.reader, it.branch, it.habits))
    } else {
      none
    })

    expect asked == wishes.map(it => (it.title, it.reader, it.branch, it.habits))
  }

  // Nothing is overdue: a club's place in line, its meeting, or the clearing of a pickup shelf.
  now = @county.now()
  for set in @county.sets {
    expect set.stage != :booked or set.order.meeting_day - now / 24 > @county.plan.gathering_days
    expect (set.stage is :met(_)) == (now >= set.order.meeting_day * 24 + 17)
  }

  held = @books.line.filter(it => it.order is none and it.item is not none)
  expect change != :hour or held.all(it => now < it.due + 24 * @county.plan.pickup_days)
}

// A manager who meddles about once a day, and crowds one title with readers and small clubs.
fn meddle(edit rng: Rng, audit: Audit) -> Change {
  (county, title) = (audit.county, audit.books.title)
  current = county.plan
  branch = Branch.all[rng.below(Branch.all.size)]
  match rng.below(150) {
    0..=3 => :plan(current.toggled(Route.all[rng.below(3)], Weekday.all[rng.below(7)]) else current)
    4 => :plan(Plan { ..current, pass_limit: rng.below(7) })
    5 => :plan(Plan { ..current, pickup_days: 1 + rng.below(14) })
    6 => :plan(Plan { ..current, gathering_days: 3 + rng.below(26) })
    7..=9 => :request(branch)
    10..=12 => :cancel(one_of(edit rng, county.ledger(title).line.map(request => request.id)))
    13..=14 => {
      (size, meeting_day) = (2 + rng.below(5), county.today() + 1 + rng.below(20))
      :book(Order { club: "Club {rng.below(1_000_000)}", title, branch, size, meeting_day })
    }
    15 => :call_off(one_of(edit rng, county.sets.map(set => set.id)))
    else => :hour
  }
}

// This is sometimes an id that nothing has.
fn one_of(edit rng: Rng, ids: [Int]) -> Int { ids.get(rng.below(ids.size + 1)) else 0 }

fn audited(title: Title, seed: Int, days: Int) -> Audit {
  var audit = Audit(title), rng = random.new(seed)
  while audit.county.today() < days { audit.make(meddle(edit rng, audit)) }
  audit
}

test "the county keeps its rules whatever the manager does" (title: Title, seed: u32) {
  set_time_limit(120s)
  _ = audited(title, seed, 90)
}

test "a year of meddling with each title brings every kind of pass before the auditor" {
  set_time_limit(120s)
  var losses = Set<Loss>()
  for title in Title.all {
    for seen in audited(title, Int(title), 364).books.losses { losses.add(seen) }
  }

  expect losses.size == Loss.all.size
}
