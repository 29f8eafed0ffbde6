// The auditor's checks of how outside copies are ordered, delivered and sent home.
import ../../rules/calendar { Hour }
import ../../rules/requests { Request }
import ../clubs { Booking }
import ../county { County }
import ../events { Event }
import ../status { Status, status_of }
import ./books { Books, by_first_van, delivery_hour, meeting_hour }

// Where an outside copy was when its member had no more use for it.
pub type Release =
  | on_order
  | at_central
  | on_van
  | at_branch
  | returned_at_central
  | returned_elsewhere

// These are the outside copies that this event sends home.
pub fn releases_in(event: Event, books: Books) -> List<Release> {
  freed: List<Int> = match event.what {
    :returned(item, loan) if books.is_borrowed(item) =>
      return [if loan.back_to == :central { :returned_at_central } else { :returned_elsewhere }]
    :too_late(item, _) => [item]
    :club_called_off(booking, _) => books.promised_to(booking)
    else => []
  }

  freed.filter(item => books.is_borrowed(item)).map(item => match books.places[item] {
    :on_order(_) => Release.on_order
    :van(_) => :on_van
    :branch(:central) => :at_central
    else => :at_branch
  })
}

pub fn check_event(event: Event, books: Books, county: County) {
  match event.what {
    :ordered(item, request, due) => check_order(item, request, due, books, county)
    :delivered(item) => expect books.places[item] == :on_order(event.at)

    // It's lent only to the member that it was ordered for.
    :lent(item, request) => expect (books.ordered_for.get(item) else request.id) == request.id

    // It goes home as soon as it can: at once if it's on order, and otherwise from Central.
    :order_canceled(item) =>
      expect books.places[item] is :on_order(_) and books.leaves_at.get(item) == event.at
    :left(item) =>
      expect books.places[item] == :branch(:central) and books.leaves_at.get(item) == event.at
    else => return
  }
}

// An order is for the first member with no copy, on the last day, and has a number of its own.
fn check_order(item: Int, request: Request, due: Hour, books: Books, county: County) {
  position = books.position_of(request)
  member = books.line[position]
  expect member.item is none and member.booking is some(booking) and is_last_day(booking, county)
  expect books.line[..position].all(it => not it.is_with(member) or it.item is not none)
  expect not books.places.has(item) and not books.is_borrowed(item)
  expect due == by_first_van(delivery_hour(county.today()), member.request.branch, county.plan)
}

// An order today would be in time for the meeting, and one tomorrow wouldn't.
fn is_last_day(booking: Booking, county: County) -> Bool {
  [county.today(), county.today() + 1].map(day => {
    by_first_van(delivery_hour(day), booking.branch, county.plan) <= meeting_hour(booking)
  }) == [true, false]
}

// No order takes the outside copies past the limit. `borrowed` is the auditor's count of them.
pub fn check_limit(events: [Event], edit borrowed: Int, county: County) {
  for event in events {
    if event.what is :order_canceled(_) | :left(_) { borrowed -= 1 }
    if event.what is not :ordered(_, _, _) { continue }
    borrowed += 1
    expect borrowed <= county.plan.borrowing_limit
  }

  expect borrowed == county.outside_copies()
}

// Orders come after all else, for the earliest meeting first, and stop only when the limit is full.
pub fn check_turns(events: [Event], borrowed: Int, county: County) {
  var served = List<(Hour, Int)>()
  for event in events {
    expect served.is_empty() or event.what is :ordered(_, _, _)
    :ordered(_, request, _) = event.what else continue
    seat = request.seat else panic("only a club borrows")
    served.push((seat.meets_at, seat.set_id))
  }

  expect served.is_sorted()
  for set in county.sets {
    line = county.ledger(set.booking.title).line
    is_short = line.any(it => it.seat?.set_id == set.id and it.promise is none)
    if not is_short or not is_last_day(set.booking, county) { continue }
    expect borrowed >= county.plan.borrowing_limit
    expect served.all(it => it <= (meeting_hour(set.booking), set.id))
  }
}

// A copy that's on order isn't overdue, and isn't counted as being in the county.
pub fn check_on_order(books: Books, county: County) {
  for item, place in books.places {
    :on_order(delivery) = place else continue
    expect delivery > county.now() and not county.ledger(books.title).in_county().has(item)
  }
}

// An outside copy that nobody needs is on its way home, and hasn't missed a van.
pub fn check_going_home(books: Books, county: County) {
  for item, hour in books.leaves_at {
    expect hour > county.now()
    expect status_of(county.ledger(books.title), item)
      == if books.places[item] is :van(_) { Status.on_van } else { :awaiting_van }
  }
}
