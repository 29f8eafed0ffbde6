// Small made-up ledgers, for the tests of the rules.
import ./calendar { at }
import ./dispatch { Reason, settle }
import ./ledger { Ledger, PassLimit }
import ./network { Branch }
import ./requests { Habits, Item, Loan, Place, Request, Seat }
import ./timetable { Schedule, Timetable }

// It's 8 am on Monday. The hill van runs today, the coast van tomorrow, and the vale van on Friday.
pub fn monday() -> Timetable {
  Timetable(Schedule { hill: [:monday], coast: [:tuesday], vale: [:friday] }, 0)
}

pub fn reader_at(branch: Branch) -> Request {
  habits = Habits { days_to_collect: 1, days_to_read: 10, returns_to: :old_quay }
  Request { id: 0, reader: "Ada", branch, asked_at: 0, habits }
}

pub fn club_at(branch: Branch, meeting_day: Int, set_id: Int = 0) -> Request {
  Request { ..reader_at(branch), seat: Seat { set_id, meets_at: at(meeting_day, 17) } }
}

// The copies that are on loan are numbered after those on the shelves. A hold lasts three days.
pub fn ledger_of(
  shelved_at: [Branch],
  line: [Request],
  limit: PassLimit = 2,
  on_loan: Size = 0,
) -> Ledger {
  loan = Loan { reader: "Bea", from: :central, back_at: 8, back_to: :central }
  places =
    shelved_at.map(branch => Place.branch(branch)) + List.filled(on_loan, Place.on_loan(loan))
  var ledger = Ledger(places.map(place => Item { place, since: 0 }), limit, 3)
  for request in line { ledger.join(request) }
  ledger
}

// Marks these places in line as rushed, in this order.
pub fn rush(edit ledger: Ledger, positions: [Int]) {
  for position in positions {
    if not ledger.line[position].may_be_rushed() {
      panic("only a reader with no copy can be rushed")
    }

    ledger.set_rushed(position, true)
  }
}

// Hands out the free copies on Monday, and returns the reason for each promise.
pub fn reasons(edit ledger: Ledger) -> List<Reason> {
  settle(edit ledger, monday()).map(decision => decision.reason)
}

pub fn marks(ledger: Ledger) -> List<Bool> { ledger.line.map(request => request.is_rushed) }

// The copy that each reader has been promised.
pub fn promised(ledger: Ledger) -> List<Int?> { ledger.line.map(request => request.promise?.item) }

pub fn passes(ledger: Ledger) -> List<Int> { ledger.line.map(request => request.passed_over) }

// Adds some words to a hash, by which a long run is compared with one that was recorded.
pub fn fingerprint(so_far: u64, words: Str) -> u64 {
  var hash = so_far
  for byte in words.bytes { hash = (hash *% 31) +% u64(byte) }
  hash
}
