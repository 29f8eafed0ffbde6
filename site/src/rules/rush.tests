// How the dispatcher treats a rushed reader. From Monday at 8 am, a copy at Central reaches the
// hill today, the coast tomorrow and the vale on Friday.
import random
import ./dispatch { settle }
import ./examples {
  club_at, fingerprint, ledger_of, marks, monday, passes, promised, reader_at, reasons, rush,
}
import ./ledger { Ledger, PassLimit }
import ./network { Branch }
import ./random_lines { OneOfSix, drawn_ledger, rush_some, standing }
import ./requests { Request, Seat, arrival }

fn rushed_ledger(shelved_at: [Branch], line: [Request], rushed: [Int], limit: Int = 2) -> Ledger {
  var ledger = ledger_of(shelved_at, line, limit: limit)
  rush(edit ledger, rushed)
  ledger
}

test "a rushed reader comes before a reader and a club who asked first, and a nearby reader" {
  line = [reader_at(:highmoor), club_at(:old_quay, 20), reader_at(:central), reader_at(:millbrook)]
  var ledger = rushed_ledger([:central], line, [3])
  expect reasons(edit ledger) == [:rushed]
  expect promised(ledger) == [none, none, none, 0] and passes(ledger) == [1, 1, 1, 0]
  expect not marks(ledger).has(true)
}

test "a nearby reader doesn't jump a rushed reader whose turn it is" {
  var ledger = rushed_ledger([:central], [reader_at(:highmoor), reader_at(:central)], [0])
  expect reasons(edit ledger) == [:rushed]
  expect promised(ledger) == [0, none] and passes(ledger) == [0, 0]
}

test "the rush isn't the reason for a copy that the reader would have had anyway" {
  (far, nearby) = (reader_at(:highmoor), reader_at(:central))
  var in_turn = rushed_ledger([:central], [far, far], [0])
  expect reasons(edit in_turn) == [:in_turn]
  var saves_a_trip = rushed_ledger([:central], [far, nearby], [1])
  expect reasons(edit saves_a_trip) == [:nearby]
  var enough_for_all = rushed_ledger([:central; 3], [far, far, nearby], [each(0, 1, 2)])
  expect reasons(edit enough_for_all) == [:in_turn, :in_turn, :in_turn]
}

test "the rush is the reason if it keeps one nearby reader from jumping ahead of another" {
  nearby = reader_at(:central)
  var ledger = rushed_ledger([:central], [reader_at(:highmoor), nearby, nearby], [2])
  expect reasons(edit ledger) == [:rushed] and promised(ledger) == [none, none, 0]
}

test "of two rushed readers the first to ask comes first, even if the other is nearby" {
  line = [reader_at(:fernhill), reader_at(:highmoor), reader_at(:central)]
  var ledger = rushed_ledger([:central], line, each([1, 2], [2, 1]))
  _ = settle(edit ledger, monday())
  expect promised(ledger) == [none, 0, none] and marks(ledger) == [false, false, true]
}

test "a club in its last week comes before a rushed reader, wherever each stands" {
  (club, rushed) = each((0, 1), (0, 2), (1, 0), (1, 2), (2, 0), (2, 1))
  line =
    List.filled_by(3, at => if at == club { club_at(:old_quay, 3) } else { reader_at(:central) })
  var ledger = rushed_ledger([:central], line, [rushed])
  _ = settle(edit ledger, monday())
  expect ledger.line[club].is_promised(0) and ledger.line[rushed].is_rushed
}

test "a club in its last week gets the last pass, even if the rush is for a copy it can't use" {
  // The copy at Millbrook is best for the first two, and too late for the club.
  vale = reader_at(:willowford)
  line = [vale, vale, reader_at(:millbrook), club_at(:old_quay, 3)]
  var ledger = rushed_ledger([:millbrook, :saltmarsh], line, [2], limit: 1)
  _ = settle(edit ledger, monday())
  expect promised(ledger) == [0, none, none, 1] and ledger.line[2].is_rushed
}

test "the limit stops a rush, and the reader stays marked" {
  var ledger = rushed_ledger([:central], [reader_at(:highmoor), reader_at(:central)], [1], limit: 0)
  expect reasons(edit ledger) == [:limit_reached]
  expect promised(ledger) == [0, none] and marks(ledger) == [false, true]
}

test "a rushed reader gets the copy that's quickest for them, and not the first in line's" {
  line = [reader_at(:highmoor), reader_at(:fernhill), reader_at(:gull_point)]
  var ledger = rushed_ledger([:highmoor, :saltmarsh], line, [2])
  _ = settle(edit ledger, monday())
  expect promised(ledger) == [0, none, 1]

  // The first in line had their best copy anyway, so only the second was passed over.
  expect passes(ledger) == [0, 1, 0]
}

// The first in line has been promised #1, and #2 has just come back to their own branch.
fn with_a_swap_open(promised_from: Branch, behind: [Request]) -> Ledger {
  var ledger = ledger_of([promised_from], [reader_at(:highmoor)], on_loan: 1)
  _ = settle(edit ledger, monday())
  for request in behind { ledger.join(request) }
  ledger.check_in(1, :highmoor, 8)
  ledger
}

test "a swap goes ahead of a rush just if it frees a quicker copy for the rushed reader" {
  // A copy from Highmoor would reach Gull Point tomorrow, as one from Saltmarsh would.
  (from, is_quicker) =
    each((Branch.gull_point, true), (Branch.saltmarsh, false), (Branch.millbrook, false))
  var ledger = with_a_swap_open(from, [reader_at(:fernhill), reader_at(:gull_point)])
  rush(edit ledger, [2])
  _ = settle(edit ledger, monday())
  expect promised(ledger)
    == if is_quicker { [some(1), none, some(0)] } else { [some(0), none, some(1)] }
  expect passes(ledger) == [if is_quicker { 0 } else { 1 }, 1, 0]
}

test "a rush doesn't stop a swap that frees the only copy that a club could use" {
  var ledger = with_a_swap_open(:old_quay, [reader_at(:stonegate), club_at(:old_quay, 0)])
  rush(edit ledger, [1])
  _ = settle(edit ledger, monday())
  expect promised(ledger) == [1, none, 0]
}

test "a club in its last week still swaps for a copy at its branch, which frees its other one" {
  var ledger = ledger_of([:fernhill], [reader_at(:highmoor), club_at(:old_quay, 3)], on_loan: 1)
  _ = settle(edit ledger, monday())
  rush(edit ledger, [0])
  ledger.check_in(1, :old_quay, 8)
  _ = settle(edit ledger, monday())
  expect promised(ledger) == [0, 1]
}

test "a rush waits for a chain of swaps, even one with a copy that the limit keeps from it" {
  line = [reader_at(:saltmarsh), reader_at(:highmoor), reader_at(:fernhill)]
  var ledger = ledger_of(
    [:gull_point, :fernhill, :fernhill],
    line + [reader_at(:gull_point)],
    limit: 1,
    on_loan: 1,
  )
  _ = settle(edit ledger, monday())
  expect promised(ledger) == [2, 0, 1, none] and passes(ledger) == [0, 1, 0, 0]
  rush(edit ledger, [3])
  ledger.check_in(3, :saltmarsh, 8)
  _ = settle(edit ledger, monday())
  expect promised(ledger) == [3, 2, 1, 0]
}

type Shelves = List<OneOfSix> where it.size <= 3

table Kind       | meeting_day: Int? {
  reader         | none
  later_club     | 20
  club_this_week | 3
}

// The copies on the shelves have been handed out, and then those in `returns` come back together.
fn crowded(
  shelves: [OneOfSix],
  returns: [OneOfSix],
  parties: [(OneOfSix, Kind)],
  limit: PassLimit,
) -> Ledger {
  var line = List<Request>()
  for id, (branch, kind) in parties {
    seat = kind.meeting_day.map(day => Seat { set_id: id, meets_at: day * 24 + 17 })
    line.push(Request { ..reader_at(Branch.all[branch]), id, reader: "{id}", seat })
  }

  var ledger =
    ledger_of(shelves.map(branch => Branch.all[branch]), line, limit: limit, on_loan: returns.size)
  _ = settle(edit ledger, monday())
  for index, branch in returns { ledger.check_in(shelves.size + index, Branch.all[branch], 8) }
  ledger
}

fn clubs_served(ledger: Ledger) -> Int {
  ledger.line.count(request => request.meets_soon(monday()) and request.promise is not none)
}

test "when a copy comes back, a rush costs neither its reader nor a club in its last week" (
  shelves: Shelves,
  returned: OneOfSix,
  parties: [(OneOfSix, Kind); 7],
  limit: PassLimit,
) {
  start = crowded(shelves, [returned], parties, limit)
  var unrushed = copy start
  _ = settle(edit unrushed, monday())
  for position, request in start.line {
    if not request.may_be_rushed() { continue }
    var rushed = copy start
    rush(edit rushed, [position])
    _ = settle(edit rushed, monday())
    expect clubs_served(rushed) >= clubs_served(unrushed)
    usual = unrushed.due_at(position, monday()) else continue
    if clubs_served(rushed) > clubs_served(unrushed) { continue }
    expect rushed.due_at(position, monday()) is some(due) and due <= usual
  }
}

test "a rush never passes the reader whose turn it is, if they get as quick a copy anyway" (
  returns: [OneOfSix; 4],
  readers: [(OneOfSix, Bool); 6],
  limit: PassLimit,
) {
  var ledger = crowded([], returns, readers.map(((branch, _)) => (branch, Kind.reader)), limit)
  for position, (_, is_rushed) in readers {
    if is_rushed { rush(edit ledger, [position]) }
  }

  soonest = returns
    .filter_map(branch => {
      arrival(:branch(Branch.all[branch]), ledger.line[0].branch, monday())
    })
    .min()
  _ = settle(edit ledger, monday())
  if ledger.due_at(0, monday()) == soonest { expect ledger.line[0].passed_over == 0 }
}

test "however many are rushed, the first for whom that makes a difference is better off" (
  seed: u32,
) {
  set_time_limit(120s)
  var rng = random.new(seed)
  for _ in 0..100 {
    var ledger = drawn_ledger(edit rng)
    var unrushed = copy ledger
    rushed = rush_some(edit ledger, edit rng)
    _ = settle(edit ledger, monday())
    _ = settle(edit unrushed, monday())
    expect standing(ledger, rushed) <= standing(unrushed, rushed)
    for position, request in ledger.line {
      expect request.is_rushed == (rushed.has(position) and request.promise is none)
    }
  }
}

// This was recorded from the program, so a change to who gets a copy, or to the reason, moves it.
test "on many lines with rushed readers, every decision is what it was" {
  set_time_limit(120s)
  var rng = random.new(2), count = 0, hash: u64 = 0
  for _ in 0..20_000 {
    var ledger = drawn_ledger(edit rng)
    _ = rush_some(edit ledger, edit rng)
    for it in settle(edit ledger, monday()) {
      count += 1
      hash =
        fingerprint(hash, "{it.request.reader} {it.item} {it.reason.name} {it.passed.join(" ")}")
    }
  }

  expect (count, hash) == (46764, u64(6563478372839220665))
}
