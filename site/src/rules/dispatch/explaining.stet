// Records each choice as a Decision, from which the log explains it.
part of dispatch

pub data Decision {
  // The request as it was beforehand, so it has any promise that this one replaces.
  request: Request,
  item: Int,
  from: Place,
  reason: Reason,
  // The name of each reader or other club that was passed over, in the order of the line.
  passed: List<Text>,
  arrives: Hour?,
  would_have_arrived: Hour?,
}

fn describe(choice: Choice, ledger: Ledger, unrushed: Ledger?, timetable: Timetable) -> Decision {
  request = ledger.line[choice.position]
  from = ledger.items[choice.item].place
  var passed = List<Request>()
  for ahead, other in ledger.line[..choice.position] {
    if passed.any(it => it.is_in_club_with(other)) { continue }
    if ledger.is_rival(ahead, choice.position, choice.item, timetable) { passed.push(other) }
  }

  // A rush can win a copy without a jump, and isn't the reason for one that would have come anyway.
  var reason = choice.reason
  if request.is_rushed and unrushed is some(outcome) {
    is_served_anyway = outcome.due_at(choice.position, timetable) is some(due)
      and due <= due_from(choice.item, request.branch, ledger, timetable)
    if not is_served_anyway {
      reason = :rushed
    } else if reason == :rushed and passed.is_empty() {
      reason = :in_turn
    }
  }

  Decision {
    request,
    item: choice.item,
    from,
    reason,
    passed: passed.map(other => other.reader),
    arrives: arrival(from, request.branch, timetable),
    would_have_arrived: ledger.due_at(choice.position, timetable),
  }
}
