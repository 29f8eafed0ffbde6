// Weighs what the rushes bring about against what would happen with nobody rushed.
part of dispatch

data Outcome { ledger: Ledger, decisions: List<Decision> }

// How the copies would be handed out with nobody rushed. A rushed reader who gets none that way
// keeps the mark.
fn outcome_without_marks(ledger: Ledger, timetable: Timetable) -> Outcome {
  claim is_settled(result.ledger, timetable) and only_hands_out(ledger, result.ledger, timetable)
  claim before hand_out(given, _) {
    differs_only_in_marks(ledger, given) and every request in given.line { not request.is_rushed }
  }

  var trial = copy ledger
  for position in 0..ledger.line.size {
    invariant differs_only_in_marks(ledger, trial)

    trial.set_rushed(position, false)
  }

  decisions = hand_out(edit trial, timetable)
  spec unmarked = trial
  for position, was in ledger.line {
    invariant differs_only_in_marks(unmarked, trial)
    invariant every seen in 0..position {
      trial.line[seen].is_rushed
        == (ledger.line[seen].is_rushed and trial.line[seen].promise is none)
    }

    trial.set_rushed(position, was.is_rushed and trial.line[position].may_be_rushed())
  }

  Outcome { ledger: trial, decisions }
}

// Takes the clubs in their last week, and then the rushed readers, each in line order. The
// first for whom the two outcomes differ decides.
fn does_harm(start: Ledger, rushed: Ledger, unrushed: Ledger, timetable: Timetable) -> Bool {
  claim result == not is_harmless(start, rushed, unrushed, timetable)

  for request in start.line {
    if not request.meets_soon(timetable) { continue }
    (has, would_have) = (copies_for(request, rushed), copies_for(request, unrushed))
    if has != would_have { return has < would_have }
  }

  for position, request in start.line {
    if not request.is_rushed { continue }
    match (rushed.due_at(position, timetable), unrushed.due_at(position, timetable)) {
      (none, some(_)) => return true
      (some(_), none) => return false
      (some(due), some(usual)) if due != usual => return usual < due
      else => continue
    }
  }

  false
}

fn copies_for(member: Request, ledger: Ledger) -> Int {
  ledger.line.count(other => other.is_in_club_with(member) and other.promise is not none)
}
