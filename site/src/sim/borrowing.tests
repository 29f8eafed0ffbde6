import ../rules/calendar { Weekday, at }
import ../rules/network { Branch }
import ../rules/requests { is_outside }
import ../rules/timetable { Schedule }
import ./clubs { Booking, SetSize }
import ./county { County }
import ./events { Event }
import ./plan { BorrowingLimit, Plan, usual_plan }
import ./running { run_until }
import ./story

const january_4 = 63
const february_1 = 91

fn limit_of(borrowing_limit: BorrowingLimit) -> Plan { Plan { ..usual_plan, borrowing_limit } }

// The county as the page has it on the usual plan, at 8 am on a day.
fn county_on(day: Int) -> County {
  var county = County(usual_plan, first_day: -63)
  _ = run_until(edit county, at(day, 8))
  county
}

// What the log says of one title's outside copies.
fn told(events: [Event], title: Title) -> List<Text> {
  events
    .filter(event => event.title == title and event.item() is some(item) and is_outside(item))
    .map(event => {
      when = "{calendar.date_text(calendar.day_of(event.at))}, {calendar.time_text(event.at)}"
      "{when}: {story.sentence(event)}"
    })
}

fn ordered_for(events: [Event]) -> List<Text> {
  events.filter_map(event => if event.what is :ordered(_, it, _) { some(it.reader) } else { none })
}

fn handed_to(club: Str, events: [Event]) -> List<Int> {
  events.filter_map(event => match event.what {
    :club_met(booking, copies) if booking.club == club => some(copies)
    else => none
  })
}

fn set_id_of(club: Str, county: County) -> Int {
  county.sets.first_where(set => set.booking.club == club and set.stage is not :met(_))?.id
    else panic("the club has a set coming")
}

// The Lamplighters meet at Highmoor on Thursday, and have one Walden still to find.
fn with_walden_ordered() -> County {
  var county = county_on(february_1)
  expect told(county.adopt(limit_of(6)), :walden) == [
    "Mon, Feb 1, 8 am: Walden (outside #1) is ordered for The Lamplighters, and is due at Highmoor on Feb 4.",
  ]
  expect county.outside_copies() == 1
  county
}

test "an outside copy comes by Central, is read, and goes home by Central" {
  var county = with_walden_ordered()
  events = run_until(edit county, at(february_1 + 22, 8))
  expect handed_to("The Lamplighters", events) == [12]
  expect told(events, :walden) == [
    "Thu, Feb 4, 8 am: Walden (outside #1) arrives at Central.",
    "Thu, Feb 4, 9 am: The Hill van picks up Walden (outside #1) at Central.",
    "Thu, Feb 4, 1 pm: Walden (outside #1) comes off the van at Highmoor.",
    "Thu, Feb 4, 5 pm: Walden (outside #1) is lent to The Lamplighters at Highmoor.",
    "Sat, Feb 20, 5 pm: Walden (outside #1), borrowed at Highmoor, is returned at Old Quay.",
    "Mon, Feb 22, 3 pm: The Coast van picks up Walden (outside #1) at Old Quay.",
    "Mon, Feb 22, 5 pm: Walden (outside #1) comes off the van at Central.",
    "Mon, Feb 22, 5 pm: Walden (outside #1) leaves the county from Central.",
  ]
}

fn with_hill_on(days: List<Weekday>) -> Plan {
  Plan { ..limit_of(6), schedule: Schedule { ..usual_plan.schedule, hill: days } }
}

test "an order that new van days make too late is canceled" {
  var county = with_walden_ordered()
  expect told(county.adopt(with_hill_on([:monday, :wednesday])), :walden) == [
    "Mon, Feb 1, 8 am: Walden (outside #1) can't reach Highmoor in time for The Lamplighters, so it's no longer theirs.",
    "Mon, Feb 1, 8 am: The order for Walden (outside #1) is canceled.",
  ]
  expect county.outside_copies() == 0
  expect handed_to("The Lamplighters", run_until(edit county, at(february_1 + 4, 8))) == [11]
}

test "a copy at Central that new van days make too late leaves at once" {
  var county = with_walden_ordered()
  _ = run_until(edit county, at(february_1 + 3, 8))
  expect told(county.adopt(with_hill_on([:monday])), :walden)[1..]
    == ["Thu, Feb 4, 8 am: Walden (outside #1) leaves the county from Central."]
}

test "lowering the limit recalls nothing" {
  var county = with_walden_ordered()
  expect county.adopt(usual_plan).is_empty() and county.outside_copies() == 1
  expect handed_to("The Lamplighters", run_until(edit county, at(february_1 + 4, 8))) == [12]
}

test "a copy that's aboard when its set is called off rides on to Central, and goes to nobody" {
  var county = with_walden_ordered()
  _ = run_until(edit county, at(february_1 + 3, 10))
  expect told(county.call_off(set_id_of("The Lamplighters", county)), :walden).is_empty()
  ledger = copy county.ledger(:walden)
  expect ledger.item(-1).place == :van(:hill) and ledger.promised_to(-1) is none
  expect ledger.line.size == 4
  expect ledger.line.all(it => it.promise is some(promise) and not is_outside(promise.item))
  expect told(run_until(edit county, at(february_1 + 4, 8)), :walden) == [
    "Thu, Feb 4, 5 pm: Walden (outside #1) comes off the van at Central.",
    "Thu, Feb 4, 5 pm: Walden (outside #1) leaves the county from Central.",
  ]
}

fn set_for(club: Str, title: Title, branch: Branch, size: SetSize, days_ahead: Int) -> Booking {
  Booking { club, title, branch, size, meeting_day: january_4 + days_ahead }
}

test "nothing is ordered before a set's last day to borrow, or after it" {
  var county = county_on(january_4)
  expect ordered_for(county.adopt(limit_of(5))).is_empty()
  expect ordered_for(county.book_set(set_for("Late", :emma, :central, 12, 2))).is_empty()
  expect ordered_for(county.book_set(set_for("Early", :emma, :central, 12, 4))).is_empty()
  expect ordered_for(run_until(edit county, at(january_4, 17))).is_empty()
  expect ordered_for(county.advance()) == List<Text>.filled(5, "Early")
}

test "the room that a canceled order leaves goes to the next set at once" {
  var county = county_on(january_4)
  _ = county.adopt(limit_of(5))
  expect ordered_for(county.book_set(set_for("Owls", :emma, :stonegate, 12, 3))).size == 5
  expect ordered_for(county.book_set(set_for("Larks", :jane_eyre, :fernhill, 4, 3))).is_empty()

  events = county.call_off(set_id_of("Owls", county))
  expect events.count(event => event.what is :order_canceled(_)) == 5
  expect ordered_for(events) == List<Text>.filled(4, "Larks")
  expect handed_to("Larks", run_until(edit county, at(january_4 + 4, 8))) == [4]
}

test "the earliest meeting borrows first, and then the set that was booked first" {
  var county = county_on(january_4)

  // Thursday's van is the last for all three. The catalog has Emma before Jane Eyre.
  _ = county.book_set(set_for("Friday", :emma, :fernhill, 2, 4))
  _ = county.book_set(set_for("First", :jane_eyre, :fernhill, 2, 3))
  _ = county.book_set(set_for("Second", :emma, :stonegate, 2, 3))
  expect ordered_for(county.adopt(limit_of(5))) == ["First", "First", "Second", "Second", "Friday"]
}

test "a set that isn't being gathered on its last day borrows nothing" {
  var county = county_on(january_4)
  _ = county.adopt(Plan { ..limit_of(24), gathering_days: 3 })
  _ = county.book_set(set_for("Owls", :emma, :fernhill, 12, 4))
  events = run_until(edit county, at(january_4 + 5, 8))
  expect not ordered_for(events).has("Owls") and handed_to("Owls", events)[0] < 12
}
