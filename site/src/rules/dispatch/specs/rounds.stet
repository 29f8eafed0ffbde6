// What it means to get a copy *anyway*, and the lemmas by which `left_for` is proved to find it.
part of dispatch

// If copies were handed out one by one, and every open jump were taken, the reader at `first` would
// come to have `item` in their turn.
spec fn gets_anyway(first: Int, item: Int, ledger: Ledger, timetable: Timetable) -> Bool {
  opaque

  any round: Round { ends_in_turn(round, first, item, ledger, timetable) }
}

// One copy is handed out, when it's the turn of the reader at `turn`, and `item` is best for them.
spec data Step { before: Ledger, turn: Int, item: Int, choice: Choice }

// Some steps, one after another, and the ledger that they leave.
spec data Round { steps: List<Step>, end: Ledger }

spec fn Round.ledger_at(self, index: Int) -> Ledger {
  if index < @steps.size { @steps[index].before } else { @end }
}

spec fn ends_in_turn(
  round: Round,
  first: Int,
  item: Int,
  ledger: Ledger,
  timetable: Timetable,
) -> Bool {
  takes_every_jump(round, ledger, timetable)
    and is_turn(first, item, round.end, timetable)
    and keeps_turn(first, item, round.end, timetable)
}

spec fn takes_every_jump(round: Round, start: Ledger, timetable: Timetable) -> Bool {
  opaque

  identical(round.ledger_at(0), start) and every index, step in round.steps {
    takes_open_jump(step, timetable) and is_carried_out(step, round.ledger_at(index + 1), timetable)
  }
}

// The copy goes to someone who may jump the line for it, and in turn only if no jump comes first.
spec fn takes_open_jump(step: Step, timetable: Timetable) -> Bool {
  opaque

  Step { before, turn, item, choice } = step
  is_turn(turn, item, before, timetable) and keeps_precedence(choice, turn, item, before, timetable)
}

// The promise is made, its passes are counted, and nothing else changes.
spec fn is_carried_out(step: Step, after: Ledger, timetable: Timetable) -> Bool {
  opaque

  Step { before, choice, .. } = step
  identical(after.items, before.items)
    and after.pass_limit == before.pass_limit
    and after.line.size == before.line.size
    and every other, was in before.line {
      identical(after.line[other], Request {
        ..was,
        promise: if other == choice.position {
          some(requests.Promise { item: choice.item, made_at: timetable.now })
        } else {
          was.promise
        },
        hold: if other == choice.position { after.line[other].hold } else { was.hold },
        is_rushed: was.is_rushed and other != choice.position,
        passed_over: was.passed_over
          + if before.is_passed(other, choice.position, choice.item, timetable) { 1 } else { 0 },
      })
    }
}

proof fn one_more(round: Round, step: Step, after: Ledger, start: Ledger, timetable: Timetable) {
  require takes_every_jump(round, start, timetable) and identical(step.before, round.end)
  require takes_open_jump(step, timetable) and is_carried_out(step, after, timetable)

  spec longer = Round { steps: round.steps + [step], end: after }
  claim takes_every_jump(longer, start, timetable)

  prove every index, earlier in round.steps {
    takes_open_jump(earlier, timetable)
      and is_carried_out(earlier, longer.ledger_at(index + 1), timetable)
  }

  prove every index, taken in longer.steps {
    takes_open_jump(taken, timetable)
      and is_carried_out(taken, longer.ledger_at(index + 1), timetable)
  } by {
    same_step(taken, if index < round.steps.size { round.steps[index] } else { step }, timetable)
  }
}

proof fn same_step(one: Step, other: Step, timetable: Timetable) {
  require identical(one, other) and takes_open_jump(other, timetable)
  claim takes_open_jump(one, timetable)
}
