import random
import ../sim/plan { usual_plan }
import ./examples { club_at, ledger_of, monday, passes, promised, reader_at, reasons }
import ./ledger { PassLimit }
import ./network { Branch }
import ./random_lines { OneOfFour, drawn_ledger, rush_some, standing }

test "the first in line gets the copy that would reach them soonest" {
  var ledger = ledger_of([:millbrook, :central, :saltmarsh], [reader_at(:highmoor)])
  [decision] = settle(edit ledger, monday()) else panic("there's one reader")
  expect (decision.item, decision.reason, decision.arrives) == (1, :in_turn, 13)
}

test "a nearby reader jumps the line to save a van trip" {
  line = [reader_at(:highmoor), reader_at(:millbrook), reader_at(:saltmarsh), reader_at(:old_quay)]
  var ledger = ledger_of([:saltmarsh], line)
  expect reasons(edit ledger) == [:nearby]
  expect promised(ledger) == [none, none, 0, none] and passes(ledger) == [1, 1, 0, 0]
}

test "at the limit, the copy takes the van after all" {
  nearby = reader_at(:saltmarsh)
  var ledger = ledger_of([:saltmarsh], [reader_at(:highmoor), nearby, nearby], limit: 1, on_loan: 1)
  expect reasons(edit ledger) == [:nearby]
  ledger.check_in(1, :saltmarsh, 8)
  expect reasons(edit ledger) == [:limit_reached]
  expect promised(ledger) == [1, 0, none]
}

test "nobody is passed over when an equally quick copy is to spare" {
  var ledger = ledger_of([:saltmarsh, :old_quay], [reader_at(:highmoor), reader_at(:saltmarsh)])
  expect reasons(edit ledger) == [:in_turn, :in_turn]
  expect promised(ledger) == [1, 0] and passes(ledger) == [0, 0]
}

test "a closer copy replaces a farther one, which goes to the next in line" {
  line = [reader_at(:fernhill), reader_at(:highmoor), reader_at(:old_quay)]
  var ledger = ledger_of([:fernhill, :millbrook], line)
  _ = settle(edit ledger, monday())
  expect promised(ledger) == [0, 1, none]

  _ = ledger.withdraw(0)
  [swap, _] = settle(edit ledger, monday()) else panic("both readers get a copy")
  expect promised(ledger) == [0, 1] and passes(ledger) == [0, 0]
  expect (swap.arrives, swap.would_have_arrived) == (13, 7 * 24 + 13)
}

test "a club jumps the line only in its last week" {
  meeting_day = each(6, 7)
  var ledger = ledger_of([:central], [reader_at(:highmoor), club_at(:old_quay, meeting_day)])
  expect reasons(edit ledger) == [if meeting_day == 6 { Reason.club_meeting } else { :in_turn }]
}

test "a nearby reader doesn't jump a club in its last week" {
  var ledger = ledger_of([:central], [club_at(:old_quay, 3), reader_at(:central)])
  expect reasons(edit ledger) == [:in_turn] and promised(ledger) == [0, none]
}

test "a club in its last week jumps ahead of a nearby reader too" {
  line = [reader_at(:highmoor), reader_at(:central), club_at(:old_quay, 3)]
  var ledger = ledger_of([:central], line)
  expect reasons(edit ledger) == [:club_meeting] and passes(ledger) == [1, 1, 0]
}

test "as many readers are served as there are copies" (
  shelves: List<Branch>,
  readers: List<Branch>,
  limit: PassLimit,
) {
  var ledger = ledger_of(shelves, readers.map(reader_at), limit: limit)
  _ = settle(edit ledger, monday())
  expect promised(ledger).count(item => item is not none) == min(shelves.size, readers.size)
  expect passes(ledger).all(count => count <= limit)
}

test "a club in its last week doesn't use up a pass on its own first member" {
  seat = club_at(:highmoor, 6)
  var ledger = ledger_of([:fernhill, :central], [reader_at(:fernhill)])
  _ = settle(edit ledger, monday())
  ledger.lend(0, 8)
  for _ in 0..3 { ledger.join(seat) }
  _ = settle(edit ledger, monday())
  ledger.check_in(0, :highmoor, 8)

  // The first member keeps the copy that's on the way, and the second gets the one that's back.
  expect reasons(edit ledger) == [:in_turn]
  expect promised(ledger) == [1, 0, none] and passes(ledger) == [0, 0, 0]
}

test "a club's member swaps before its last week, or once every member has a copy" {
  (meeting_day, members, expected) = each((7, 2, [1, 0]), (6, 2, [0, 1]), (6, 1, [1]))
  line = List.filled(members, club_at(:highmoor, meeting_day))
  var ledger = ledger_of([:central], line, on_loan: 1)
  _ = settle(edit ledger, monday())
  ledger.check_in(1, :highmoor, 8)
  _ = settle(edit ledger, monday())
  expect promised(ledger) == expected.map(item => some(item))
}

test "of two copies that come back together, one fills the set and the other is then a swap" {
  var ledger = ledger_of([:central], List.filled(2, club_at(:highmoor, 6)), on_loan: 2)
  _ = settle(edit ledger, monday())
  for item in [1, 2] { ledger.check_in(item, :highmoor, 8) }
  expect settle(edit ledger, monday()).map(it => (it.item, it.request.promise?.item))
    == [(1, none), (2, some(0))]
}

// A club's member has the copy at Millbrook, and the reader ahead has none. Then another comes
// back.
fn after_return_at(branch: Branch) -> Ledger {
  var ledger = ledger_of([:millbrook], [reader_at(:highmoor), club_at(:central, 6)], on_loan: 1)
  expect reasons(edit ledger) == [:club_meeting] and promised(ledger) == [none, 0]
  ledger.check_in(1, branch, 8)
  ledger
}

test "a club's member who already has a copy doesn't jump the line for a quicker one" {
  var ledger = after_return_at(:fernhill)
  expect would_gain(ledger.line[1], 1, ledger.items, monday())
  expect reasons(edit ledger) == [:in_turn]
  expect promised(ledger) == [1, 0] and passes(ledger) == [1, 0]
}

test "a club's member may still jump to save a van trip, like any nearby reader" {
  var ledger = after_return_at(:central)
  expect reasons(edit ledger) == [:nearby, :in_turn]
  expect promised(ledger) == [0, 1] and passes(ledger) == [2, 0]
}

test "a nearby reader may still jump when the limit stops a club farther back" {
  line = [reader_at(:highmoor), reader_at(:fernhill)]
  var ledger = ledger_of([:millbrook], line, limit: 1, on_loan: 2)
  _ = settle(edit ledger, monday())
  ledger.join(reader_at(:willowford))
  ledger.check_in(1, :willowford, 8)
  expect reasons(edit ledger) == [:nearby] and passes(ledger) == [0, 1, 0]

  // The reader at Fernhill is at the limit, which stops the club but not their own jump.
  ledger.join(club_at(:stonegate, 6))
  ledger.check_in(2, :fernhill, 8)
  expect reasons(edit ledger) == [:nearby]
  expect promised(ledger) == [0, 2, 1, none] and passes(ledger) == [1, 1, 0, 0]
}

test "a club can't be passed over beyond the limit by way of different members" {
  member = club_at(:central, 20)
  var ledger = ledger_of([:fernhill, :millbrook], [member, member], limit: 1, on_loan: 2)
  _ = settle(edit ledger, monday())

  // Tuesday's van would beat only the second member's copy, which is due on Friday.
  ledger.join(reader_at(:saltmarsh))
  ledger.check_in(2, :saltmarsh, 8)
  expect reasons(edit ledger) == [:nearby]

  // On new van days, it would beat only the first member's.
  swapped = Timetable(timetable.Schedule { hill: [:friday], coast: [:tuesday], vale: [:monday] }, 0)
  ledger.join(reader_at(:old_quay))
  ledger.check_in(3, :old_quay, 8)
  expect settle(edit ledger, swapped).map(it => it.reason) == [:limit_reached, :in_turn]
  expect promised(ledger) == [3, 1, 2, 0] and passes(ledger) == [1, 1, 0, 0]
}

test "a club whose copy has become too late gives it up to the next in line" {
  var ledger = ledger_of([:fernhill], [club_at(:central, 3), reader_at(:highmoor)])
  _ = settle(edit ledger, monday())
  expect take_back_late(edit ledger, monday()).is_empty()

  slower = Timetable(timetable.Schedule { hill: [:friday], coast: [:tuesday], vale: [:monday] }, 0)
  expect take_back_late(edit ledger, slower).map(((item, _)) => item) == [0]
  _ = settle(edit ledger, slower)
  expect promised(ledger) == [none, 0] and passes(ledger) == [0, 0]
}

test "the limit that protects a club doesn't stop its own jump" {
  member = club_at(:central, 10)
  line = [reader_at(:highmoor), member, member, reader_at(:old_quay)]
  var ledger = ledger_of([:millbrook], line, limit: 1, on_loan: 3)
  _ = settle(edit ledger, monday())
  for (item, branch) in [(1, Branch.saltmarsh), (2, :old_quay)] {
    ledger.check_in(item, branch, 8)
    _ = settle(edit ledger, monday())
  }

  expect promised(ledger) == [0, 1, none, 2] and passes(ledger) == [0, 1, 1, 0]

  // In its last week, only this copy can complete the set. It would be quicker for the first member
  // too, and for the reader ahead, who has a pass to spare.
  var next_monday = monday()
  while next_monday.now < 7 * 24 { next_monday.advance() }
  ledger.check_in(3, :fernhill, next_monday.now)
  expect settle(edit ledger, next_monday).map(it => it.reason) == [:club_meeting]
  expect promised(ledger) == [0, 1, 3, 2] and passes(ledger) == [1, 1, 1, 0]
}

test "nobody is passed over when the branch has a copy for them too" {
  var ledger = ledger_of([:saltmarsh; 2], [reader_at(:highmoor), reader_at(:saltmarsh)])
  expect reasons(edit ledger) == [:in_turn, :in_turn]
  expect promised(ledger) == [1, 0] and passes(ledger) == [0, 0]
}

test "nearby readers still take every copy at their branch, if the limit lets them all jump" {
  (limit, nearby) = (each(1, 2), reader_at(:saltmarsh))
  var ledger = ledger_of([:saltmarsh; 2], [reader_at(:highmoor), nearby, nearby], limit: limit)
  _ = settle(edit ledger, monday())
  expect promised(ledger)
    == if limit == 2 { [none, some(0), some(1)] } else { [some(1), some(0), none] }
  expect passes(ledger) == [if limit == 2 { 2 } else { 0 }, 0, 0]
}

test "a club doesn't jump for a copy that it would only swap for one at its own branch" {
  var ledger = ledger_of([:millbrook], [reader_at(:highmoor)], on_loan: 2)
  _ = settle(edit ledger, monday())
  ledger.check_in(1, :highmoor, 8)
  ledger.check_in(2, :saltmarsh, 8)
  ledger.join(club_at(:saltmarsh, 6))
  expect reasons(edit ledger) == [:in_turn, :in_turn]
  expect promised(ledger) == [1, 2] and passes(ledger) == [0, 0]
}

test "an open jump is taken when the other free copy would be slower for the first in line" {
  var ledger = ledger_of([:fernhill, :saltmarsh], [reader_at(:highmoor), reader_at(:fernhill)])
  decisions = settle(edit ledger, Timetable(usual_plan.schedule, 0))
  expect decisions.map(it => (it.reason, it.arrives))
    == [(:nearby, calendar.at(0, 8)), (:in_turn, calendar.at(3, 13))]
  expect promised(ledger) == [1, 0] and passes(ledger) == [1, 0]
}

test "five nearby readers take all five copies at their branch, if the limit is six" {
  line = [reader_at(:highmoor)] + List.filled(5, reader_at(:saltmarsh))
  var ledger = ledger_of([:saltmarsh; 5], line, limit: 6)
  _ = settle(edit ledger, Timetable(usual_plan.schedule, 0))
  expect promised(ledger) == [none, 0, 1, 2, 3, 4] and passes(ledger) == [5, 0, 0, 0, 0, 0]
}

test "a jump never passes the reader whose turn it is, if they get as quick a copy anyway" (
  shelves: [OneOfFour; 4],
  readers: [(OneOfFour, Bool); 6],
  limit: PassLimit,
) {
  var line = List<Request>()
  for id, (index, is_club) in readers {
    seat = if is_club { some(requests.Seat { set_id: id, meets_at: 6 * 24 + 17 }) } else { none }
    line.push(Request { ..reader_at(Branch.all[index]), reader: "{id}", seat })
  }

  var ledger = ledger_of(shelves.map(index => Branch.all[index]), line, limit: limit)
  decisions = settle(edit ledger, monday())
  for jump in decisions {
    name = jump.passed.first() else continue
    served = decisions.first_where(it => it.request.reader == name) else continue

    // A copy that a swap has freed wasn't there to be had.
    if decisions.any(it => it.request.promise?.item == served.item) { continue }
    expect served.arrives != arrival(jump.from, served.request.branch, monday())
  }
}

// The exception to taking an open jump saves a pass, and never changes who is served.
test "copies that come back together go to the same readers as they would one by one" (
  shelf: OneOfFour,
  readers: [OneOfFour; 7],
  limit: PassLimit,
) {
  line = readers.map(index => reader_at(Branch.all[index]))
  var together = ledger_of([Branch.all[shelf]; 4], line, limit: limit)
  _ = settle(edit together, monday())

  var apart = ledger_of([], line, limit: limit, on_loan: 4)
  for item in 0..4 {
    apart.check_in(item, Branch.all[shelf], 8)
    _ = settle(edit apart, monday())
  }

  expect promised(together).map(item => item is none) == promised(apart).map(item => item is none)
}

test "a club whose copies are on order keeps them, and isn't passed over for a nearer one" {
  timetable = Timetable(usual_plan.schedule, 0)
  member = club_at(:highmoor, 3)
  var ledger = ledger_of([], [member, member, reader_at(:saltmarsh)], limit: 0, on_loan: 1)
  for position in 0..2 {
    if ledger.may_order(position, timetable) { _ = ledger.order(position, timetable) }
  }

  var later = copy timetable
  for _ in 0..2 { later.advance() }
  ledger.check_in(0, :highmoor, later.now)
  expect settle(edit ledger, later).map(it => (it.request.branch, it.reason, it.arrives))
    == [(:saltmarsh, :in_turn, calendar.at(1, 11))]
  expect promised(ledger) == [-1, -2, 0] and passes(ledger) == [0, 0, 0]
}

test "the copies go just as with nobody rushed if that's better, and otherwise as the marks say" {
  set_time_limit(120s)
  var rng = random.new(1), times_set_aside = 0
  for _ in 0..20_000 {
    var ledger = drawn_ledger(edit rng)
    var unrushed = copy ledger
    rushed = rush_some(edit ledger, edit rng)
    var heeded = copy ledger
    _ = hand_out(edit heeded, monday())
    usual = reasons(edit unrushed)
    given = reasons(edit ledger)

    is_set_aside = standing(unrushed, rushed) < standing(heeded, rushed)
    expected = if is_set_aside { unrushed } else { heeded }
    expect promised(ledger) == promised(expected) and passes(ledger) == passes(expected)
    expect not is_set_aside or given == usual
    if is_set_aside { times_set_aside += 1 }
  }

  expect times_set_aside >= 5
}
