// Totals over a stretch of time, and the figures that a manager judges a plan by.
import ../rules/calendar
import ./catalog { Title }
import ./county { County }
import ./events { Event }
import ./status { Status, awaiting_loan, status_of }

pub data Tally {
  // The hours that copies have spent in each Status, nights included.
  hours: [Int; 6] = [0; 6],
  reader_loans: Int = 0,
  club_loans: Int = 0,
  // From request to loan, for the readers' loans.
  hours_waited: Int = 0,
  uncollected: Int = 0,
  gave_up: Int = 0,
  // Each is one copy on one van.
  van_rides: Int = 0,
  sets_met: Int = 0,
  sets_complete: Int = 0,
  // Outside copies, as each reaches Central.
  copies_borrowed: Int = 0,
}

// Runs the county for an hour, or a night, and counts it.
pub fn Tally.watch_hour(edit self, edit county: County) -> List<Event> {
  hours = calendar.next_open_hour(county.now()) - county.now()
  for title in Title.all {
    ledger = county.ledger(title)
    for item in ledger.in_county() { @hours[Int(status_of(ledger, item))] += hours }
  }

  events = county.advance()
  for event in events { @count(event) }
  events
}

fn Tally.count(edit self, event: Event) {
  match event.what {
    :lent(_, request) if request.seat is none => {
      @reader_loans += 1
      @hours_waited += event.at - request.asked_at
    }
    :lent(_, _) => @club_loans += 1
    :uncollected(_, _) => @uncollected += 1
    :gave_up(_) => @gave_up += 1
    :loaded(_, _, _) => @van_rides += 1
    :delivered(_) => @copies_borrowed += 1
    :club_met(booking, copies) => {
      @sets_met += 1
      if copies == booking.size { @sets_complete += 1 }
    }
    else => return
  }
}

pub fn total(tallies: [Tally]) -> Tally {
  var hours = [0; 6]
  for status in Status.all { hours[Int(status)] = tallies.sum(it => it.hours_in(status)) }
  Tally {
    hours,
    reader_loans: tallies.sum(it => it.reader_loans),
    club_loans: tallies.sum(it => it.club_loans),
    hours_waited: tallies.sum(it => it.hours_waited),
    uncollected: tallies.sum(it => it.uncollected),
    gave_up: tallies.sum(it => it.gave_up),
    van_rides: tallies.sum(it => it.van_rides),
    sets_met: tallies.sum(it => it.sets_met),
    sets_complete: tallies.sum(it => it.sets_complete),
    copies_borrowed: tallies.sum(it => it.copies_borrowed),
  }
}

pub fn Tally.hours_in(self, status: Status) -> Int { @hours[Int(status)] }

pub fn Tally.loans(self) -> Int { @reader_loans + @club_loans }

// The part of all the copies' time that went on `status`, from 0 to 1.
pub fn Tally.share(self, status: Status) -> F64 { ratio(@hours_in(status), @hours.sum()) }

pub fn Tally.days_per_loan(self, status: Status) -> F64 { ratio(@hours_in(status), 24 * @loans()) }

// The headline figure: the days that copies spend awaiting a loan, for each loan that comes of it.
pub fn Tally.unread_days(self) -> F64 {
  ratio(awaiting_loan.sum(status => @hours_in(status)), 24 * @loans())
}

pub fn Tally.days_waited(self) -> F64 { ratio(@hours_waited, 24 * @reader_loans) }

// Of the readers whose requests have ended, the percentage who never got the book.
pub fn Tally.percent_unserved(self) -> F64 {
  unserved = @uncollected + @gave_up
  100.0 * ratio(unserved, unserved + @reader_loans)
}

pub fn Tally.rides_per_loan(self) -> F64 { ratio(@van_rides, @loans()) }

// This is 0 if there's nothing to divide by yet.
fn ratio(part: Int, whole: Int) -> F64 {
  if whole == 0 { 0.0 } else { F64(part) / F64(whole) }
}
