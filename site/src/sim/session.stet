// The county that the manager is watching, with a record of its recent past.
import ../rules/calendar { Day, Hour }
import ../rules/network { Branch }
import ./catalog { Title }
import ./clubs { Booking }
import ./county { County }
import ./events { Event }
import ./plan { Plan }
import ./tally { Tally }
import ./trial

pub const days_kept = 63

pub data Entry { key id: Int, event: Event }

// A day runs from one opening time to the next.
pub data DayRecord { key day: Day, tally: Tally = Tally {}, is_plan_changed: Bool = false }

pub type Session {
  pub readonly county: County,
  // These two are oldest first, and go back `days_kept` days.
  pub readonly log: List<Entry> = [],
  pub readonly days: List<DayRecord> = [],
  today: DayRecord,
}

// The county has settled down, and then run for long enough to fill the record.
pub fn Session.new(plan: Plan) -> Session {
  day = -trial.settling_days
  var session = Session { county: County(plan, first_day: day), today: DayRecord { day } }
  session.skip_days(trial.settling_days + days_kept)
  session
}

pub fn Session.advance(edit self) {
  @note(@today.tally.watch_hour(edit @county))
  if @county.today() == @today.day { return }

  @days.push(replace(edit @today, DayRecord { day: @county.today() }))
  oldest = @county.today() - days_kept
  @days.retain(record => record.day >= oldest)
  @log.remove_range(0, @log.partition_point(entry => calendar.day_of(entry.event.at) < oldest))
}

// Runs on to the same hour of a later day.
pub fn Session.skip_days(edit self, days: Int) {
  until = @county.now() + 24 * days
  while @county.now() < until { @advance() }
}

pub fn Session.adopt(edit self, plan: Plan) {
  claim @today.is_plan_changed == (old @today.is_plan_changed or @county.plan != old @county.plan)

  if plan != @county.plan { @today.is_plan_changed = true }
  @note(@county.adopt(plan))
}

pub fn Session.request(edit self, title: Title, reader: Str, branch: Branch) {
  @note(@county.request(title, reader, branch))
}

pub fn Session.cancel_request(edit self, title: Title, id: Int) {
  @note(@county.cancel_request(title, id))
}

pub fn Session.set_rushed(edit self, title: Title, id: Int, is_rushed: Bool) {
  @note(@county.set_rushed(title, id, is_rushed))
}

pub fn Session.book_set(edit self, booking: Booking) { @note(@county.book_set(booking)) }

// Returns false if the club has already met.
pub fn Session.call_off(edit self, set_id: Int) -> Bool {
  events = @county.call_off(set_id)
  is_done = not events.is_empty()
  @note(events)
  is_done
}

pub fn Session.since(self, hour: Hour) -> [Entry] {
  @log[@log.partition_point(entry => entry.event.at < hour)..]
}

pub data Excerpt { entries: List<Entry>, has_older: Bool }

// The newest `count` entries that pass a test, newest first, and as many more as it takes to reach
// the one whose id is `back_to`.
pub fn Session.latest(self, count: Int, back_to: Int?, is_wanted: fn(Event) -> Bool) -> Excerpt {
  var entries = List<Entry>()
  for entry in reverse @log {
    if not is_wanted(entry.event) { continue }
    is_reached = back_to is some(id) and entry.id >= id
    if entries.size >= count and not is_reached { return Excerpt { entries, has_older: true } }
    entries.push(entry)
  }

  Excerpt { entries, has_older: false }
}

fn Session.note(edit self, take events: List<Event>) {
  for event in take events { @log.push(Entry { id: (@log.last()?.id else 0) + 1, event }) }
}

test "a session opens on January 4, and keeps only its last nine weeks" {
  var session = Session(plan.usual_plan)
  expect calendar.date_text(session.county.today()) == "Mon, Jan 4"
  session.skip_days(10)
  expect session.days.size == 63 and session.days[0].day == 10
  expect session.days.all(record => record.tally.hours.sum() == 150 * 24)
  expect calendar.day_of(session.log[0].event.at) == 10
}

test "all that each of the manager's changes brings about is in the log" {
  var session = Session(plan.usual_plan)
  var twin = copy session.county
  (logged, last_set) = (session.log.size, copy twin.sets[twin.sets.size - 1].id)
  booking = Booking {
    club: "Owls",
    title: :emma,
    branch: :central,
    size: 2,
    meeting_day: twin.today() + 25,
  }

  early = Plan { ..plan.usual_plan, gathering_days: 28 }

  session.request(:emma, "Ada", :central)
  var events = twin.request(:emma, "Ada", :central)
  id = twin.ledger(:emma).line.last()?.id else panic("Ada is in line")
  session.cancel_request(:emma, id)
  events += twin.cancel_request(:emma, id)
  session.book_set(booking)
  events += twin.book_set(booking)
  session.adopt(early)
  events += twin.adopt(early)
  expect session.call_off(last_set)
  events += twin.call_off(last_set)

  expect events.any(event => event.what == :club_gathering(booking))
  expect session.log[logged..].map(entry => entry.event) == events
}
