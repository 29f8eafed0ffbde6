// Decides which free copy should fill which request. It only chooses: the ledger keeps the rules.
// This file hands the copies out, one choice at a time. For the order in which clubs, rushes and
// nearby readers come, read `choose` in dispatch/choosing.stet.
import ./calendar { Hour }
import ./ledger { Ledger }
import ./network { Branch }
import ./requests { Item, Place, Request, arrival, would_gain }
import ./timetable { Timetable }
import ./waiting { hours_left, without_copy }

part dispatch/choosing, dispatch/looking_ahead, dispatch/weighing, dispatch/explaining
part dispatch/specs/choices, dispatch/specs/outcomes, dispatch/specs/rounds

// Frees every copy that would miss its club's meeting. Returns each, with the request that had it.
pub fn take_back_late(edit ledger: Ledger, timetable: Timetable) -> List<(Int, Request)> {
  claim ledger.is_in_time(timetable)

  var taken = List<(Int, Request)>()
  for position in 0..ledger.line.size {
    invariant ledger.line.size == old ledger.line.size

    if not ledger.is_too_late(position, timetable) { continue }
    request = copy ledger.line[position]
    ledger.take_back(position, timetable)
    taken.push((request.promise?.item else panic("a late copy was promised"), request))
  }

  taken
}

// Hands out copies until no free one would help anybody. If the rushes would do harm, the copies go
// just as they would with nobody rushed.
pub fn settle(edit ledger: Ledger, timetable: Timetable) -> List<Decision> {
  claim terminates

  // No copy sits idle while someone waits for it, or waits for a slower one.
  claim is_settled(ledger, timetable)
  claim only_hands_out(old ledger, ledger, timetable)

  // No rush does harm on the spot.
  claim if (old ledger.line).any(request => request.is_rushed) {
    is_harmless(old ledger, ledger, outcome_without_marks(old ledger, timetable).ledger, timetable)
  }

  if not ledger.line.any(request => request.is_rushed) { return hand_out(edit ledger, timetable) }

  start = copy ledger
  unrushed = outcome_without_marks(start, timetable)
  var decisions = hand_out(edit ledger, timetable)
  if does_harm(start, ledger, unrushed.ledger, timetable) {
    ledger = unrushed.ledger
    return unrushed.decisions
  }

  for edit it in decisions { it.reason = reason_to_log(it, unrushed.ledger, timetable) }
  decisions
}

fn hand_out(edit ledger: Ledger, timetable: Timetable) -> List<Decision> {
  claim is_settled(ledger, timetable) and only_hands_out(old ledger, ledger, timetable)

  // Each choice is carried out.
  claim after next_choice(_, _) returned some(choice) {
    Ledger.promise(position: choice.position, item: choice.item) called
  }

  var decisions = List<Decision>()
  loop {
    invariant only_hands_out(old ledger, ledger, timetable)
    decreases (without_copy(ledger.line), hours_left(ledger.line, ledger.items, timetable))

    choice = next_choice(ledger, timetable) else return decisions
    decisions.push(describe(choice, ledger, timetable))
    ledger.promise(choice.position, choice.item, timetable)
  }
}
