// Copies of a title, and the requests for them.
import ./calendar { Hour }
import ./network { Branch, Route }
import ./timetable { Timetable }

// A club is in its *last week*, and may jump the line, once its meeting is this close.
pub const last_week_days = 7

// Where a copy is. It has one of these, so it can't be in two places, or in none. Only a copy from
// outside the county is ever on order.
pub type Place = branch(Branch) | van(Route) | on_loan(Loan) | on_order(delivery: Hour)

pub data Loan { reader: Text, from: Branch, back_at: Hour, back_to: Branch }

// One physical copy. Librarians call it an item, and `copy` is a reserved word.
pub data Item { place: Place, since: Hour }

// A title's own copies are numbered from 0 up, and those that it borrows from -1 down.
pub fn is_outside(item: Int) -> Bool { item < 0 }

// A copy that's borrowed from another library. `ordered_for` is the id of one member's request.
pub data OutsideCopy { item: Item, ordered_for: Int }

// `item` is the copy's number among those of its title.
pub data Promise { item: Int, made_at: Hour }

// A copy's stay on the pickup shelf. It's dated as it begins, and keeps that date.
pub data Hold { since: Hour, until: Hour }

// What a simulated reader is going to do. The dispatcher never looks at this.
pub data Habits {
  // This is none for someone who never comes.
  days_to_collect: Int?,
  // Whether they'll come on the last day, if the pickup period is shorter than they'd like.
  minds_deadline: Bool = false,
  days_to_read: Int,
  returns_to: Branch,
}

// A book club asks for its set as one request for each member.
pub data Seat { set_id: Int, meets_at: Hour }

pub data Request {
  key id: Int,
  reader: Text,
  branch: Branch,
  asked_at: Hour,
  habits: Habits,
  seat: Seat? = none,
  promise: Promise? = none,
  // The manager's mark on a reader who needs a copy soon.
  is_rushed: Bool = false,
  // For a club's member, this is the count for the whole club.
  passed_over: Int = 0,
  // Lowering the limit can't undo a pass, so this is the count when the limit was last changed.
  passed_before_change: Int = 0,
  // A reader has this just while their copy is on the pickup shelf. A club's member never does,
  // since their copy waits for the meeting.
  hold: Hold? = none,
}

pub fn Request.is_promised(self, item: Int) -> Bool {
  claim result == (@promise?.item == item)

  @promise is some(promise) and promise.item == item
}

pub fn Request.has_outside_copy(self) -> Bool {
  @promise is some(promise) and is_outside(promise.item)
}

pub fn Request.may_be_rushed(self) -> Bool { @seat is none and @promise is none }

pub fn Request.is_in_club_with(self, other: Request) -> Bool {
  claim result == (@seat is not none and @seat?.set_id == other.seat?.set_id)

  @seat is some(mine) and other.seat is some(theirs) and mine.set_id == theirs.set_id
}

pub fn Request.meets_soon(self, timetable: Timetable) -> Bool {
  claim result == (@seat is some(seat) and seat.meets_at <= timetable.now + 7 * 24)

  @seat is some(seat) and seat.meets_at - timetable.now <= last_week_days * 24
}

// When a copy could be at a branch. Nobody knows that of one that's on loan.
pub fn arrival(place: Place, to: Branch, timetable: Timetable) -> Hour? {
  claim (result is none) == (place is :on_loan(_))
  claim if result is some(hour) { hour >= timetable.now }
  claim if place == :branch(to) { result == timetable.now }

  match place {
    :branch(from) => timetable.arrival_from_branch(from, to)
    :van(route) => timetable.arrival_from_van(route, to)
    :on_order(delivery) => timetable.arrival_from_outside(delivery, to)
    :on_loan(_) => none
  }
}

// Whether this reader would be better off with `item`: they've been promised nothing, or it would
// reach them sooner than what they have. A copy that would miss a club's meeting is no use to it.
pub fn would_gain(request: Request, item: Int, items: [Item], timetable: Timetable) -> Bool {
  // The claims about passing over and idle copies all rest on this function, so these pin it down.
  claim result
    == (is_usable(request, items[item], timetable)
      and is_quicker(request, items[item], items, timetable))

  // A copy that's on a reader's pickup shelf is never swapped for another.
  claim if request.promise is some(promise)
      and items.get(promise.item)?.place == :branch(request.branch) {
    not result
  }

  // Nor is one that has been borrowed for them.
  claim if request.promise is some(promise) and is_outside(promise.item) { not result }

  arrives = arrival(items[item].place, request.branch, timetable) else return false
  if request.seat is some(seat) and arrives > seat.meets_at { return false }
  promise = request.promise else return true
  if is_outside(promise.item) { return false }
  arrival(items[promise.item].place, request.branch, timetable) is some(due) and arrives < due
}

// A club hands out whatever has come by the hour of its meeting, even in that very hour.
spec fn is_usable(request: Request, offered: Item, timetable: Timetable) -> Bool {
  arrival(offered.place, request.branch, timetable) is some(hour)
    and if request.seat is some(seat) { hour <= seat.meets_at }
}

// In a tie, a reader keeps the copy that they have.
spec fn is_quicker(request: Request, offered: Item, items: [Item], timetable: Timetable) -> Bool {
  if request.promise is some(promise) {
    not is_outside(promise.item)
      and arrival(offered.place, request.branch, timetable) is some(hour)
      and arrival(items[promise.item].place, request.branch, timetable) is some(due)
      and due > hour
  } else {
    true
  }
}
