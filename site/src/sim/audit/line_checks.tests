// The auditor's checks of who joins the line and leaves it, who may jump, and who is passed over.
import ../../rules/dispatch { Decision }
import ../county { County }
import ../events { Event }
import ../line_rows { Row }
import ../readers
import ./books { Books, parties }

// What was at stake in a pass.
pub type Loss = first_copy | quicker_copy | clubs_first_copy | clubs_quicker_copy

table loss(is_club: Bool, has_copy: Bool) -> Loss {
  false | false => :first_copy
  false | true  => :quicker_copy
  true  | false => :clubs_first_copy
  true  | true  => :clubs_quicker_copy
}

pub fn check_event(event: Event, books: Books, county: County, edit seen: Set<Loss>) {
  match event.what {
    :promised(decision) => check_jump(decision, books, county, edit seen)

    // A reader gives up only after 60 days with no copy.
    :gave_up(request) =>
      expect books.waiting(request).item is none and event.at >= request.asked_at + 60 * 24

    // A club's members can't be canceled one by one.
    :canceled(request) => expect books.waiting(request).booking is none
    else => return
  }
}

// A jump has one of the three reasons, names those it passes over, and keeps each within the limit.
fn check_jump(decision: Decision, books: Books, county: County, edit seen: Set<Loss>) {
  (taker, passed) = (books.waiting(decision.request), books.passed_by(decision, county))
  is_nearby = books.places[decision.item] == :branch(taker.request.branch)
  is_short = taker.meets_this_week(county) and taker.item is none
  expect passed.is_empty() or is_nearby or is_short or taker.is_rushed
  expect decision.passed == parties(passed).map(it => it.request.reader)
  for waiting in books.line {
    if passed.any(it => it.is_with(waiting)) { expect waiting.passes < county.plan.pass_limit }
  }

  for waiting in passed {
    seen.add(loss(waiting.booking is not none, waiting.item is not none))
  }
}

// The county has the same requests in the same order, with the same promises, passes and marks.
pub fn check_line(books: Books, county: County) {
  line = county.ledger(books.title).line
  expect line.map(it => (it.id, it.promise?.item, it.passed_over, it.is_rushed))
    == books.line.map(it => (it.request.id, it.item, it.passes, it.is_rushed))
}

// The page has one row for each reader or club, with their count of passes.
pub fn check_rows(rows: [Row], books: Books) {
  expect rows.map(row => (row.id, row.seats, row.request.passed_over))
    == parties(books.line).map(it => (it.request.id, it.booking?.size else 1, it.passes))
}

// Every plan gets the same readers each hour, and none of them is turned away.
pub fn check_same_readers(events: [Event], county: County) {
  wishes = readers.wishes_on(county.today()).filter(wish => wish.at == county.now())
  asked = events.filter_map(event => if event.what is :asked(it) {
    some((event.title, it.reader, it.branch, it.habits))
  } else {
    none
  })

  expect asked == wishes.map(it => (it.title, it.reader, it.branch, it.habits))
}
