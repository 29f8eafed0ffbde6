// What's claimed of a ledger once its copies have been handed out. None of this runs, and it
// repeats some of the code on purpose, so that one slip can't change both.
part of dispatch

pub spec fn is_settled(ledger: Ledger, timetable: Timetable) -> Bool {
  every request in ledger.line {
    every item in 0..ledger.items.size {
      not (ledger.is_free(item) and would_gain(request, item, ledger.items, timetable))
    }
  }
}

spec fn only_hands_out(before: Ledger, after: Ledger, timetable: Timetable) -> Bool {
  identical(after.items, before.items)
    and identical(after.outside, before.outside)
    and (after.pass_limit, after.pickup_days) == (before.pass_limit, before.pickup_days)
    and (not before.is_in_time(timetable) or after.is_in_time(timetable))
    and after.line.size == before.line.size
    and every position, was in before.line {
      loses_nothing(was, after.line[position], before.items, timetable)
    }
}

// They keep their place, no pass is forgotten, and a mark comes off only for a copy. No copy is
// taken away but for a quicker one, for a rush or for anything else, and an outside one never is.
spec fn loses_nothing(was: Request, now: Request, items: [Item], timetable: Timetable) -> Bool {
  identical(now, Request {
    ..was,
    promise: now.promise,
    hold: was.hold else now.hold,
    passed_over: now.passed_over,
    is_rushed: was.is_rushed and now.promise is none,
  })
    and now.passed_over >= was.passed_over
    and if was.promise is not none {
      identical(now.promise, was.promise)
        or (now.promise is some(has)
          and has.item >= 0
          and would_gain(was, has.item, items, timetable))
    }
}

spec fn differs_only_in_marks(one: Ledger, other: Ledger) -> Bool {
  identical(other.items, one.items)
    and identical(other.outside, one.outside)
    and (other.pass_limit, other.pickup_days) == (one.pass_limit, one.pickup_days)
    and other.line.size == one.line.size
    and every position, request in one.line {
      identical(other.line[position], Request {
        ..request,
        is_rushed: other.line[position].is_rushed,
      })
    }
}

// A club in its last week, or a rushed reader, is worse off than with nobody rushed only for the
// sake of one who comes before them.
spec fn is_harmless(start: Ledger, rushed: Ledger, unrushed: Ledger, timetable: Timetable) -> Bool {
  every loser, losing in start.line {
    if is_better_off(loser, losing, unrushed, rushed, timetable) {
      any winner, winning in start.line {
        is_better_off(winner, winning, rushed, unrushed, timetable)
          and if winning.is_rushed == losing.is_rushed { winner < loser } else { losing.is_rushed }
      }
    }
  }
}

spec fn is_better_off(
  position: Int,
  request: Request,
  one: Ledger,
  other: Ledger,
  timetable: Timetable,
) -> Bool {
  if request.is_rushed {
    one.due_at(position, timetable) is some(due)
      and if other.due_at(position, timetable) is some(later) { due < later }
  } else {
    request.meets_soon(timetable)
      and one.line.count(it => it.is_in_club_with(request) and it.promise is not none)
        > other.line.count(it => it.is_in_club_with(request) and it.promise is not none)
  }
}
