// How the dispatcher treats a rushed reader. From Monday at 8 am, a copy at Central reaches the
// hill today, the coast tomorrow and the vale on Friday.
import ./dispatch { Reason, settle }
import ./examples { club_at, ledger_of, marks, monday, passes, promised, reader_at, rush }
import ./ledger { Ledger }
import ./network { Branch }
import ./requests { Request }

fn reasons(edit ledger: Ledger) -> List<Reason> {
  settle(edit ledger, monday()).map(decision => decision.reason)
}

fn rushed_ledger(shelved_at: [Branch], line: [Request], rushed: [Int], limit: Int = 2) -> Ledger {
  var ledger = ledger_of(shelved_at, line, limit: limit)
  rush(edit ledger, rushed)
  ledger
}

test "a rushed reader comes before a reader and a club who asked first, and a nearby reader" {
  line = [reader_at(:highmoor), club_at(:old_quay, 20), reader_at(:central), reader_at(:millbrook)]
  var ledger = rushed_ledger([:central], line, [3])
  expect reasons(edit ledger) == [:rushed]
  expect promised(ledger) == [none, none, none, 0] and passes(ledger) == [1, 1, 1, 0]
  expect not marks(ledger).has(true)
}

test "a nearby reader doesn't jump a rushed reader whose turn it is" {
  var ledger = rushed_ledger([:central], [reader_at(:highmoor), reader_at(:central)], [0])
  _ = settle(edit ledger, monday())
  expect promised(ledger) == [0, none] and passes(ledger) == [0, 0]
}

test "of two rushed readers the first to ask comes first, even if the other is nearby" {
  line = [reader_at(:fernhill), reader_at(:highmoor), reader_at(:central)]
  var ledger = rushed_ledger([:central], line, each([1, 2], [2, 1]))
  _ = settle(edit ledger, monday())
  expect promised(ledger) == [none, 0, none] and marks(ledger) == [false, false, true]
}

test "a club in its last week comes before a rushed reader, wherever each stands" {
  (club, rushed) = each((0, 1), (0, 2), (1, 0), (1, 2), (2, 0), (2, 1))
  line =
    List.filled_by(3, at => if at == club { club_at(:old_quay, 3) } else { reader_at(:central) })
  var ledger = rushed_ledger([:central], line, [rushed])
  _ = settle(edit ledger, monday())
  expect ledger.line[club].holds(0) and ledger.line[rushed].is_rushed
}

test "a club in its last week gets the last pass, even if the rush is for a copy it can't use" {
  // The copy at Millbrook is best for the first two, and too late for the club.
  vale = reader_at(:willowford)
  line = [vale, vale, reader_at(:millbrook), club_at(:old_quay, 3)]
  var ledger = rushed_ledger([:millbrook, :saltmarsh], line, [2], limit: 1)
  _ = settle(edit ledger, monday())
  expect promised(ledger) == [0, none, none, 1] and ledger.line[2].is_rushed
}

test "the limit stops a rush, and the reader stays marked" {
  var ledger = rushed_ledger([:central], [reader_at(:highmoor), reader_at(:central)], [1], limit: 0)
  expect reasons(edit ledger) == [:limit_reached]
  expect promised(ledger) == [0, none] and marks(ledger) == [false, true]
}

test "a rushed reader gets the copy that's quickest for them, and not the first in line's" {
  line = [reader_at(:highmoor), reader_at(:fernhill), reader_at(:gull_point)]
  var ledger = rushed_ledger([:highmoor, :saltmarsh], line, [2])
  _ = settle(edit ledger, monday())
  expect promised(ledger) == [0, none, 1]

  // The first in line had their best copy anyway, so only the second was passed over.
  expect passes(ledger) == [0, 1, 0]
}
