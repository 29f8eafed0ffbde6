// The auditor's checks of marks, and of who is served while a reader is rushed.
import ../../rules/dispatch { Decision, Reason }
import ../catalog { Title }
import ../county { County }
import ../events { Event }
import ../line_rows { Row }
import ./books { Books, parties }
import ./manager { Change, carry_out }

// What became of a free copy that a rushed reader was waiting for.
pub type Contest =
  | jumped
  | kept_turn
  | lost_to_club
  | lost_to_earlier_rush
  | stopped_by_limit
  | swapped
  | set_aside

// How the dispatcher may have treated the marks in one change. Each way has a check of its own.
pub type Marks = heeded | set_aside

// The same county with no marks on this title. It's none if there are none to take off.
pub fn unmarked_twin(county: County, books: Books) -> County? {
  if not books.line.any(it => it.is_rushed) { return none }
  var twin = copy county
  for it in books.line { _ = twin.set_rushed(books.title, it.request.id, false) }
  twin
}

// The marks are set aside only if the copies then go just as they do with none, and one of them to
// a rushed reader or a club in its last week. A lone promise is never better for that. `unmarked`
// and `books` are from before the change.
pub fn marks_in(change: Change, events: [Event], take unmarked: County?, books: Books) -> Marks {
  var twin = unmarked else return :heeded
  promises = promises_in(events, books.title)
  if promises.size < 2 { return :heeded }

  is_same = promises == promises_in(carry_out(change, books.title, edit twin), books.title)
  is_for_their_sake = books.line.any(it => {
    (it.is_rushed or it.meets_this_week(twin)) and promises.any(((id, _, _)) => id == it.request.id)
  })

  if is_same and is_for_their_sake { :set_aside } else { :heeded }
}

fn promises_in(events: [Event], title: Title) -> List<(Int, Int, Reason)> {
  events.filter_map(event => match event.what {
    :promised(it) if event.title == title => some((it.request.id, it.item, it.reason))
    else => none
  })
}

// Rush and Unrush change a mark just when they can, and bring nothing else about.
pub fn check_command(id: Int, is_rushed: Bool, events: [Event], books: Books) {
  expect events.size == books.line.count(it => {
    it.request.id == id and it.booking is none and it.item is none and it.is_rushed != is_rushed
  })
}

pub fn check_event(
  event: Event,
  marks: Marks,
  books: Books,
  county: County,
  edit seen: Set<Contest>,
) {
  match event.what {
    // Only a reader with no copy has a mark put on or taken off.
    :rushed(request) | :unrushed(request) => {
      waiting = books.waiting(request)
      expect waiting.item is none and waiting.booking is none
      expect waiting.is_rushed == (event.what is :unrushed(_))
    }
    :promised(decision) => match marks {
      :heeded => check_heeded(decision, books, county, edit seen)
      :set_aside => check_set_aside(decision, books, edit seen)
    }
    else => return
  }
}

// `marks_in` has compared these promises with the twin's. None is put down to a rush.
fn check_set_aside(decision: Decision, books: Books, edit seen: Set<Contest>) {
  expect decision.reason != :rushed
  if books.line.any(it => it.is_rushed) { seen.add(:set_aside) }
}

// A copy that the first rushed reader could have goes to them, or to a club in its last week.
fn check_heeded(decision: Decision, books: Books, county: County, edit seen: Set<Contest>) {
  taker = books.waiting(decision.request)
  if taker.is_rushed {
    return check_rushed_reader(decision, books, county, edit seen)
  }

  expect decision.reason != :rushed

  first = books.line.find_where(it => it.is_rushed) else return
  if not could_have(decision.item, first, books, county) {
    seen.add(:stopped_by_limit)
  } else if taker.meets_this_week(county) {
    seen.add(:lost_to_club)
  } else {
    // Anyone else is served in their turn, and only if that leaves a copy to be had.
    expect decision.passed.is_empty() and (taker.item is not none or free_in(books).size > 1)
    if taker.item is not none { seen.add(:swapped) }
  }
}

fn check_rushed_reader(decision: Decision, books: Books, county: County, edit seen: Set<Contest>) {
  (item, position, free) = (decision.item, books.position_of(decision.request), free_in(books))
  taker = books.line[position]

  // They asked before any other rushed reader, and leave no quicker copy that they could have.
  expect books.line.find_where(it => it.is_rushed) == position
  for other in free.filter(it => could_have(it, position, books, county)) {
    expect books.reaches(item, taker, county) <= books.reaches(other, taker, county)
  }

  // With only one copy to be had, they don't take it from a club that's short in its last week.
  for other, it in books.line {
    if free.size > 1 or it.item is not none or not it.meets_this_week(county) { continue }
    expect not could_have(item, other, books, county)
  }

  if books.line.count(it => it.is_rushed) > 1 { seen.add(:lost_to_earlier_rush) }
  if decision.reason == :rushed {
    seen.add(if decision.passed.is_empty() { :kept_turn } else { :jumped })
  }
}

fn free_in(books: Books) -> List<Int> { books.places.keys().filter(it => books.is_free(it)) }

// The copy would help them, and nobody ahead who would lose by that is at the limit.
fn could_have(item: Int, position: Int, books: Books, county: County) -> Bool {
  taker = books.line[position]
  books.is_free(item) and books.helps(item, taker, county) and books.line[..position].all(it => {
    it.is_with(taker) or not books.helps(item, it, county) or it.passes < county.plan.pass_limit
  })
}

// A rushed row names the first ahead who lacks a copy and is at the limit.
pub fn check_held_up(rows: [Row], books: Books, county: County) {
  blocker = books.line.first_where(it => it.item is none and it.passes >= county.plan.pass_limit)
  for index, waiting in parties(books.line) {
    is_held_up = waiting.is_rushed and blocker is some(it) and it.request.id < waiting.request.id
    expect rows[index].held_up_by == if is_held_up { blocker?.request.reader } else { none }
  }
}
