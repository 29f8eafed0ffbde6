// Two choices depend on what would come next, so these hand out copies on a trial ledger to see.
part of dispatch

// The copy that the reader at `first` would get in their turn, if every open jump were made.
fn left_for(first: Int, ledger: Ledger, timetable: Timetable) -> Int? {
  claim if result is some(item) {
    0 <= item < ledger.items.size and gets_anyway(first, item, ledger, timetable)
  }

  var trial = copy ledger
  spec var round = Round { steps: [], end: ledger }
  loop {
    invariant trial.items.size == ledger.items.size
    invariant identical(round.end, trial)
    invariant takes_every_jump(round, ledger, timetable)
    decreases (without_copy(trial.line), hours_left(trial.line, trial.items, timetable))

    (turn, item) = try whose_turn(trial, timetable)
    choice = choose(turn, item, trial, timetable)
    if choice.position == first and turn == first {
      prove keeps_turn(first, item, trial, timetable)
      prove is_turn(first, item, round.end, timetable)
      prove keeps_turn(first, item, round.end, timetable)
      prove ends_in_turn(round, first, item, ledger, timetable)
      return item
    }

    spec step = Step { before: trial, turn, item, choice }
    prove takes_open_jump(step, timetable)

    // The claim that each choice is carried out looks inside this loop, and needs this fact.
    prove trial.allows(choice.position, choice.item, timetable)
    trial.promise(choice.position, choice.item, timetable)
    prove is_carried_out(step, trial, timetable)
    proof one_more(round, step, trial, ledger, timetable)
    spec round = Round { steps: round.steps + [step], end: trial }
  }
}

// Whether letting those ahead swap would free a quicker copy for the rushed reader, or one that a
// club in its last week needs.
fn is_worth_waiting(rush: Choice, ledger: Ledger, timetable: Timetable) -> Bool {
  claim terminates

  branch = ledger.line[rush.position].branch
  offered = due_from(rush.item, branch, ledger, timetable)
  var trial = copy ledger
  loop {
    decreases (without_copy(trial.line), hours_left(trial.line, trial.items, timetable))

    (turn, item) = whose_turn(trial, timetable) else return false
    club = last_week_club(turn, item, trial, timetable)
    offer = open_rush(trial, timetable)
    if offer is some(next) {
      if short_club(trial, timetable) is not none { return true }
      if club is none and due_from(next.item, branch, trial, timetable) < offered { return true }
    }

    // This is who `choose` would serve while the rushed reader waits. A nearby reader may jump only
    // while the rush isn't open. If that's anyone's first copy, the swaps have come to an end.
    nearby = if offer is none { first_jump(:nearby, turn, item, trial, timetable) } else { none }
    swapper = club?.position else nearby?.position else turn
    if trial.line[swapper].promise is none { return false }
    prove trial.allows(swapper, item, timetable)
    trial.promise(swapper, item, timetable)
  }
}

fn due_from(item: Int, branch: Branch, ledger: Ledger, timetable: Timetable) -> Hour {
  arrival(ledger.items[item].place, branch, timetable) else panic("a free copy is in stock")
}
