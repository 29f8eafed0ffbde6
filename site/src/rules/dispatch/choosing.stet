// Chooses the next promise: who gets a free copy, and which.
part of dispatch

pub type Reason =
  | in_turn
  // The reader was at the copy's own branch, which saved a van trip.
  | nearby
  | club_meeting
  | rushed
  // A jump was wanted, but it would have passed someone over once too often.
  | limit_reached

data Choice { position: Int, item: Int, reason: Reason }

fn next_choice(ledger: Ledger, timetable: Timetable) -> Choice? {
  claim if result is some(choice) {
    ledger.allows(choice.position, choice.item, timetable)
  } else {
    is_settled(ledger, timetable)
  }

  claim if result is some(choice) { has_true_reason(choice, ledger, timetable) }

  // While a rushed reader could have a copy, nobody else jumps but a club in its last week.
  claim if result is some(choice) and choice.reason is not :in_turn | :limit_reached {
    heeds_rush(choice, ledger, timetable)
  }

  // A copy that goes in turn is the quickest for that reader. It goes in turn only if no jump comes
  // first, or if several copies are free and the jumps would leave them this one anyway.
  claim if result is some(choice) and choice.reason is :in_turn | :limit_reached {
    (keeps_turn(choice.position, choice.item, ledger, timetable)
        or (ledger.free_items().size > 1
          and gets_anyway(choice.position, choice.item, ledger, timetable)))
      and is_quickest(
        choice.item,
        ledger.line[choice.position],
        ledger.free_items(),
        ledger,
        timetable,
      )
  }

  (first, item) = try whose_turn(ledger, timetable)
  prove every other in ledger.line[..first] { not ledger.would_take(other, item, timetable) }
  choice = choose(first, item, ledger, timetable)
  if choice.position == first or ledger.free_items().size <= 1 { return choice }

  // A jump saves nothing if it leaves the first in line a copy that they could as well have now.
  left = left_for(first, ledger, timetable) else return choice
  branch = ledger.line[first].branch
  is_as_good = ledger.is_free(left)
    and arrival(ledger.items[left].place, branch, timetable)
      == arrival(ledger.items[item].place, branch, timetable)
  if is_as_good { Choice { position: first, item: left, reason: :in_turn } } else { choice }
}

// The first in line who would take any free copy, and the best one for them.
fn whose_turn(ledger: Ledger, timetable: Timetable) -> (Int, Int)? {
  claim if result is some((first, item)) {
    is_turn(first, item, ledger, timetable)
  } else {
    is_settled(ledger, timetable)
  }

  free = ledger.free_items()
  for position, request in ledger.line {
    invariant every other in 0..position {
      every item in free { not ledger.would_take(ledger.line[other], item, timetable) }
    }

    item = best_item(request, free, ledger, timetable) else continue
    if ledger.would_take(request, item, timetable) { return (position, item) }
  }

  none
}

// What's promised next, when it's the turn of the reader at `first` and `item` is best for them.
fn choose(first: Int, item: Int, ledger: Ledger, timetable: Timetable) -> Choice {
  proved require ledger.allows(first, item, timetable)
  proved require every other in ledger.line[..first] {
    not ledger.would_take(other, item, timetable)
  }

  claim keeps_precedence(result, first, item, ledger, timetable)
  claim has_true_reason(result, ledger, timetable)

  usual = choose_reader(first, item, ledger, timetable)
  prove has_true_reason(usual, ledger, timetable)

  // Whatever would go to a club in its last week still does.
  if ledger.line[usual.position].meets_soon(timetable) { return usual }
  rushed = ledger.line.find_where(request => request.is_rushed) else return usual
  prove is_first_rushed(rushed, ledger)
  prove every position in 0..ledger.line.size {
    position == rushed or not is_first_rushed(position, ledger)
  }

  urgent = most_urgent(rushed, ledger, timetable) else {
    prove not has_open_rush(ledger, timetable)
    prove usual.position != first or keeps_turn(first, item, ledger, timetable)
    prove heeds_rush(usual, ledger, timetable)

    // The limit keeps every free copy from the rushed reader, and the log should say so.
    is_stopped =
      usual.position == first and would_gain(ledger.line[rushed], item, ledger.items, timetable)
    if not is_stopped { return usual }
    prove not ledger.allows(rushed, item, timetable)
    prove rushed > first
    prove ledger.may_jump(rushed, item, timetable)
    prove has_stopped_jump(first, item, ledger, timetable)
    return Choice { ..usual, reason: :limit_reached }
  }

  prove serves_open_rush(urgent, ledger, timetable)
  prove heeds_rush(urgent, ledger, timetable)
  prove not ledger.line[first].meets_soon(timetable)
  prove urgent.position != first or keeps_turn(first, item, ledger, timetable)
  if (urgent.position, urgent.item) == (usual.position, item) { return usual }
  if urgent.reason == :rushed
      and ledger.line[first].promise is not none
      and is_worth_waiting(urgent, ledger, timetable) {
    return Choice { position: first, item, reason: :in_turn }
  }

  urgent
}

// The reader at `rushed` and their quickest copy, if the limit allows them one. A club in its last
// week is served before that, since the rush could take its copy, or use up a pass that it needs.
fn most_urgent(rushed: Int, ledger: Ledger, timetable: Timetable) -> Choice? {
  claim (result is not none) == could_be_served(rushed, ledger, timetable)
  claim if result is some(choice) and is_first_rushed(rushed, ledger) {
    serves_open_rush(choice, ledger, timetable)
  }

  wanted = try quickest_allowed(rushed, ledger, timetable)
  for position, request in ledger.line {
    invariant every seen in 0..position {
      if ledger.line[seen].promise is none and ledger.line[seen].meets_soon(timetable) {
        not could_be_served(seen, ledger, timetable)
      }
    }

    if request.promise is not none or not request.meets_soon(timetable) { continue }
    item = quickest_allowed(position, ledger, timetable) else continue
    return Choice { position, item, reason: :club_meeting }
  }

  Choice { position: rushed, item: wanted, reason: :rushed }
}

// Who would get `item` with nobody rushed, when it's the turn of the reader at `first`. A club in
// its last week keeps its turn, and comes before a nearby reader.
fn choose_reader(first: Int, item: Int, ledger: Ledger, timetable: Timetable) -> Choice {
  proved require 0 <= first < ledger.line.size
    and 0 <= item < ledger.items.size
    and ledger.is_free(item)
  claim is_turn_or_jump(result, first, item, ledger, timetable)
  claim if result.position == first { has_no_open_jump(first, item, ledger, timetable) }
  claim if ledger.line[first].meets_soon(timetable) { result.position == first }

  var choice = Choice { position: first, item, reason: :in_turn }
  if ledger.line[first].meets_soon(timetable) { return choice }

  for position in first + 1..ledger.line.size {
    // The choice so far is fair, and stays with `first` only while no jump has been open.
    invariant is_turn_or_jump(choice, first, item, ledger, timetable)
    invariant every seen in first + 1..position {
      if choice.position == first and ledger.allows(seen, item, timetable) {
        reason_to_jump(seen, first, item, ledger, timetable) is none
      }
    }

    reason = reason_to_jump(position, first, item, ledger, timetable) else continue
    if not ledger.may_promise(position, item, timetable) {
      if choice.position == first { choice.reason = :limit_reached }
    } else if reason == :club_meeting {
      return Choice { position, item, reason }
    } else if choice.position == first {
      choice = Choice { position, item, reason }
    }
  }

  choice
}

fn reason_to_jump(
  position: Int,
  first: Int,
  item: Int,
  ledger: Ledger,
  timetable: Timetable,
) -> Reason? {
  request = ledger.line[position]
  if not ledger.would_take(request, item, timetable) { return none }
  if request.promise is none and request.meets_soon(timetable) { return :club_meeting }
  is_nearby = ledger.items[item].place == :branch(request.branch)
  if is_nearby and request.branch != ledger.line[first].branch { :nearby } else { none }
}

fn quickest_allowed(position: Int, ledger: Ledger, timetable: Timetable) -> Int? {
  claim (result is not none) == could_be_served(position, ledger, timetable)
  claim if result is some(item) {
    ledger.allows(position, item, timetable)
      and is_quickest_allowed(position, item, ledger, timetable)
  }

  allowed = ledger.free_items().filter(item => ledger.may_promise(position, item, timetable))
  best_item(ledger.line[position], allowed, ledger, timetable)
}

// The free copy that would get there first. In a tie, it spares one that's wanted where it is.
fn best_item(request: Request, free: [Int], ledger: Ledger, timetable: Timetable) -> Int? {
  claim if result is some(item) {
    free.has(item) and is_quickest(item, request, free, ledger, timetable)
  } else {
    every item in free { not would_gain(request, item, ledger.items, timetable) }
  }

  useful = free.filter(item => would_gain(request, item, ledger.items, timetable))
  useful.min_by(item => {
    place = ledger.items[item].place
    is_wanted = ledger.line.any(other => other.promise is none and place == :branch(other.branch))
    (arrival(place, request.branch, timetable) else panic("a useful copy is in stock"), is_wanted)
  })
}
