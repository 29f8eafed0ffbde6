// Lines that are drawn at random, for the tests of the dispatcher.
import random { Rng }
import ./dispatch { settle }
import ./examples { ledger_of, monday, reader_at, rush }
import ./ledger { Ledger }
import ./network { Branch }
import ./requests { Request, Seat }

// Places in `Branch.all`, on the hill and the coast. With few branches, copies often stand
// together, and at a reader's own branch. Four make the most ties, and six are both of those loops
// in full.
pub type OneOfFour = Int where 2 <= it <= 5
pub type OneOfSix = Int where 1 <= it <= 6

// Readers and clubs of up to three, some with copies on the way, as up to three more come back.
pub fn drawn_ledger(edit rng: Rng) -> Ledger {
  var line = List<Request>()
  for id in 0..7 {
    reader = Request { ..reader_at(Branch.all[1 + rng.below(6)]), id, reader: "{id}" }
    if rng.below(3) > 0 {
      line.push(reader)
    } else {
      seat = Seat { set_id: id, meets_at: [0, 1, 3, 20][rng.below(4)] * 24 + 17 }
      line += List.filled(1 + rng.below(3), Request { ..reader, seat })
    }
  }

  shelves = List.filled_by(rng.below(5), _ => Branch.all[rng.below(Branch.all.size)])
  returns = 1 + rng.below(3)
  var ledger = ledger_of(shelves, line, limit: rng.below(4), on_loan: returns)
  _ = settle(edit ledger, monday())
  for index in 0..returns {
    ledger.check_in(shelves.size + index, Branch.all[1 + rng.below(6)], 8)
  }

  ledger
}

// Returns the places in line that it has marked.
pub fn rush_some(edit ledger: Ledger, edit rng: Rng) -> List<Int> {
  rushed = List
    .filled_by(ledger.line.size, position => position)
    .filter(position => ledger.line[position].may_be_rushed() and rng.below(2) == 0)
  rush(edit ledger, rushed)
  rushed
}

// The copies that each club in its last week lacks, and then when each of `rushed` has theirs.
// Less is better, and the first that differs decides.
pub fn standing(ledger: Ledger, rushed: [Int]) -> List<Int> {
  clubs = ledger.line.chunks_by(it => it.id).filter(members => members[0].meets_soon(monday()))
  clubs.map(members => members.count(it => it.promise is none))
    + rushed.map(position => ledger.due_at(position, monday()) else Int.max_value())
}
