// Records each choice as a Decision, from which the log explains it.
part of dispatch

pub data Decision {
  // The request as it was beforehand, so it has any promise that this one replaces.
  request: Request,
  // Its place in line, from 0.
  position: Int,
  item: Int,
  from: Place,
  reason: Reason,
  // The name of each reader or other club that was passed over, in the order of the line.
  passed: List<Text>,
  arrives: Hour?,
  would_have_arrived: Hour?,
}

fn describe(choice: Choice, ledger: Ledger, timetable: Timetable) -> Decision {
  claim (result.position, result.item, result.reason)
    == (choice.position, choice.item, choice.reason)

  request = ledger.line[choice.position]
  from = ledger.items[choice.item].place
  var passed = List<Request>()
  for ahead, other in ledger.line[..choice.position] {
    if passed.any(it => it.is_in_club_with(other)) { continue }
    if ledger.is_rival(ahead, choice.position, choice.item, timetable) { passed.push(other) }
  }

  Decision {
    request,
    position: choice.position,
    item: choice.item,
    from,
    reason: choice.reason,
    passed: passed.map(other => other.reader),
    arrives: arrival(from, request.branch, timetable),
    would_have_arrived: ledger.due_at(choice.position, timetable),
  }
}

// A rushed reader's reason depends on how they'd have done with nobody rushed. A rush can win a
// copy without a jump, and isn't the reason for one that would have come anyway.
fn reason_to_log(decision: Decision, unrushed: Ledger, timetable: Timetable) -> Reason {
  // Everyone else's is the reason for the choice, and no jump is ever logged as being in turn.
  claim decision.request.is_rushed or result == decision.reason
  claim result == decision.reason
    or result == :rushed
    or (result == :in_turn and decision.passed.is_empty())

  if not decision.request.is_rushed { return decision.reason }
  is_served_anyway = unrushed.due_at(decision.position, timetable) is some(usual)
    and decision.arrives is some(due)
    and usual <= due
  if not is_served_anyway { return :rushed }
  if decision.reason == :rushed and decision.passed.is_empty() { :in_turn } else { decision.reason }
}
