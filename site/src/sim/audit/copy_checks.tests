// The auditor's checks of where each copy is, who it's for, and when it arrives.
import ../../rules/requests { Place }
import ../county { County }
import ../events { Event }
import ../status { Status, status_of }
import ./books { Books, places_in }

pub fn check_event(event: Event, books: Books, county: County) {
  match event.what {
    // Only a free copy is promised, to someone it would help, and for the hour that it can be
    // there.
    :promised(decision) => {
      taker = books.waiting(decision.request)
      expect books.is_free(decision.item) and books.helps(decision.item, taker, county)
      expect decision.arrives == books.reaches(decision.item, taker, county)
    }

    // A copy comes off at its reader's branch in just the hour that was predicted.
    :unloaded(item, branch) => expect books.line.all(
      it => it.item != item or (it.request.branch == branch) == (it.due == event.at)
    )

    // A loan is of the copy that was promised, from the reader's own branch.
    :lent(item, request) =>
      expect books.waiting(request).item == item and books.places[item] == :branch(request.branch)
    else => return
  }
}

// Where each copy is, and the request that it's promised to.
pub type Standings = Map<Int, (Place, Int?)>

pub fn standings(books: Books) -> Standings {
  Map.of(
    books.places.keys(),
    item => (item, (books.places[item], books.line.first_where(it => it.item == item)?.request.id)),
  )
}

// A copy's own log has just the events that move it, or change who it's for.
pub fn check_own_logs(event: Event, before: Standings, after: Standings) {
  for item in before.keys() + after.keys() {
    expect event.affects(item) == (after.get(item) != before.get(item))
  }
}

pub fn check_places(books: Books, county: County) {
  expect places_in(county.ledger(books.title)) == books.places
}

pub fn check_none_is_idle(books: Books, county: County) {
  for item in books.places.keys().filter(it => books.is_free(it)) {
    expect not books.line.any(waiting => books.helps(item, waiting, county))
  }
}

// Each promised copy is still due at the hour that was predicted.
pub fn check_predictions(books: Books, county: County) {
  for waiting in books.line {
    item = waiting.item else continue
    expect books.reaches(item, waiting, county) == max(waiting.due, county.now())
  }
}

// A promised copy that's in the county is shown as what it's doing.
pub fn check_statuses(books: Books, county: County) {
  for waiting in books.line {
    item = waiting.item else continue
    if books.places[item] is :on_order(_) { continue }
    expect status_of(county.ledger(books.title), item) == match books.places[item] {
      :van(_) => Status.on_van
      _ if waiting.due > county.now() => :awaiting_van
      _ if waiting.booking is none => :pickup_shelf
      else => :club_shelf
    }
  }
}
