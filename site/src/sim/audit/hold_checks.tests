// The auditor's checks of a reader's copy on the pickup shelf.
import ../../rules/calendar
import ../county { County }
import ../events { Event }
import ../line_rows { Row }
import ./books { Books, parties }

pub fn check_event(event: Event, books: Books) {
  match event.what {
    // A hold is collected by its date, or else is cleared in just that hour.
    :lent(_, request) =>
      expect books.waiting(request).held_until.map(until => event.at <= until) else true
    :uncollected(item, request) => {
      waiting = books.waiting(request)
      expect waiting.item == item and waiting.booking is none and waiting.held_until == event.at
    }
    else => return
  }
}

// A hold shows the date that it was given, and doesn't outlast it.
pub fn check_dates(rows: [Row], books: Books, county: County) {
  for index, waiting in parties(books.line) {
    until = waiting.held_until else continue
    expect rows[index].progress.ends_with("held until {calendar.date_text(until / 24)}")
    expect county.now() < until
  }
}
