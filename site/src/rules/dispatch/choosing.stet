// Chooses the next promise: who gets a free copy, and which.
part of dispatch

pub type Reason =
  | in_turn
  // The reader was at the copy's own branch, which saved a van trip.
  | nearby
  | club_meeting
  | rushed
  // A jump was wanted, but it would have passed someone over once too often.
  | limit_reached

data Choice { position: Int, item: Int, reason: Reason }

// Who is served next, when it's the turn of the reader at `first` and `item` is best for them. This
// is the order in which they come. A jump counts only if the limit allows it.
fn choose(first: Int, item: Int, ledger: Ledger, timetable: Timetable) -> Choice {
  proved require ledger.allows(first, item, timetable)
  proved require every other in ledger.line[..first] {
    not ledger.would_take(other, item, timetable)
  }

  claim keeps_precedence(result, first, item, ledger, timetable)
  claim has_true_reason(result, ledger, timetable)
  claim if ledger.line[first].meets_soon(timetable) { result.position == first }

  // 1. A club in its last week.
  if last_week_club(first, item, ledger, timetable) is some(club) { return club }

  // 2. The first rushed reader.
  nearby = first_jump(:nearby, first, item, ledger, timetable)
  if open_rush(ledger, timetable) is some(rush) {
    // The rush could take another copy that a club needs, or use up a pass that it needs.
    if short_club(ledger, timetable) is some(club) { return club }

    // If they'd get this very copy with no mark, they get it below, for the ordinary reason.
    if (rush.position, rush.item) != (nearby?.position else first, item) {
      // The first in line swaps beforehand if that leads to a better copy coming free.
      is_swap_first =
        ledger.line[first].promise is not none and is_worth_waiting(rush, ledger, timetable)
      return if is_swap_first { Choice { position: first, item, reason: :in_turn } } else { rush }
    }
  }

  // 3. A reader at the copy's own branch.
  if nearby is some(jump) { return jump }

  // 4. The reader whose turn it is.
  is_protected = is_jump_stopped(first, item, ledger, timetable)
  Choice { position: first, item, reason: if is_protected { :limit_reached } else { :in_turn } }
}

// The next promise to make, if any free copy would be taken. It's the one that `choose` makes,
// unless that's a needless jump.
fn next_choice(ledger: Ledger, timetable: Timetable) -> Choice? {
  claim if result is some(choice) {
    ledger.allows(choice.position, choice.item, timetable)
  } else {
    is_settled(ledger, timetable)
  }

  claim if result is some(choice) { has_true_reason(choice, ledger, timetable) }

  // While a rushed reader could have a copy, nobody else jumps but a club in its last week.
  claim if result is some(choice) and choice.reason is not :in_turn | :limit_reached {
    heeds_rush(choice, ledger, timetable)
  }

  // A copy that goes in turn is the quickest for that reader. It goes in turn only if no jump comes
  // first, or if several copies are free and the jumps would leave them this one anyway.
  claim if result is some(choice) and choice.reason is :in_turn | :limit_reached {
    (keeps_turn(choice.position, choice.item, ledger, timetable)
        or (ledger.free_items().size > 1
          and gets_anyway(choice.position, choice.item, ledger, timetable)))
      and is_quickest(
        choice.item,
        ledger.line[choice.position],
        ledger.free_items(),
        ledger,
        timetable,
      )
  }

  (first, item) = try whose_turn(ledger, timetable)
  choice = choose(first, item, ledger, timetable)
  if choice.position == first or ledger.free_items().size <= 1 { return choice }

  // A jump saves nothing if it leaves the first in line a copy that they could as well have now.
  left = left_for(first, ledger, timetable) else return choice
  branch = ledger.line[first].branch
  is_as_good = ledger.is_free(left)
    and arrival(ledger.items[left].place, branch, timetable)
      == arrival(ledger.items[item].place, branch, timetable)
  if is_as_good { Choice { position: first, item: left, reason: :in_turn } } else { choice }
}

// The first in line who would take any free copy, and the best one for them.
fn whose_turn(ledger: Ledger, timetable: Timetable) -> (Int, Int)? {
  claim if result is some((first, item)) {
    is_turn(first, item, ledger, timetable)
      and every other in ledger.line[..first] { not ledger.would_take(other, item, timetable) }
  } else {
    is_settled(ledger, timetable)
  }

  free = ledger.free_items()
  for position, request in ledger.line {
    invariant every other in 0..position {
      every item in free { not ledger.would_take(ledger.line[other], item, timetable) }
    }

    item = best_item(request, free, ledger, timetable) else continue
    if ledger.would_take(request, item, timetable) { return (position, item) }
  }

  none
}

// A club in its last week keeps its turn, or else jumps for `item`.
fn last_week_club(first: Int, item: Int, ledger: Ledger, timetable: Timetable) -> Choice? {
  proved require ledger.allows(first, item, timetable)
  proved require every other in ledger.line[..first] {
    not ledger.would_take(other, item, timetable)
  }

  claim if result is some(choice) {
    is_turn_or_jump(choice, first, item, ledger, timetable)
      and has_true_reason(choice, ledger, timetable)
      and ledger.line[choice.position].meets_soon(timetable)
      and (choice.position == first) == ledger.line[first].meets_soon(timetable)
  } else {
    not ledger.line[first].meets_soon(timetable)
      and has_no_jump_for(:club_meeting, first, item, ledger, timetable)
  }

  if ledger.line[first].meets_soon(timetable) {
    return Choice { position: first, item, reason: :in_turn }
  }

  if first_jump(:club_meeting, first, item, ledger, timetable) is some(jump) { return jump }

  // A member who already has a copy jumps only as a nearby reader does, but no rush stops them.
  nearby = try first_jump(:nearby, first, item, ledger, timetable)
  if ledger.line[nearby.position].meets_soon(timetable) { nearby } else { none }
}

// The first member in line who has no copy in their club's last week and may have any free one.
fn short_club(ledger: Ledger, timetable: Timetable) -> Choice? {
  claim if result is some(choice) {
    choice.reason == :club_meeting
      and ledger.allows(choice.position, choice.item, timetable)
      and ledger.line[choice.position].promise is none
      and ledger.line[choice.position].meets_soon(timetable)
  } else {
    has_served_clubs(ledger, timetable)
  }

  for position, request in ledger.line {
    invariant every seen in 0..position {
      if ledger.line[seen].promise is none and ledger.line[seen].meets_soon(timetable) {
        not could_be_served(seen, ledger, timetable)
      }
    }

    if request.promise is not none or not request.meets_soon(timetable) { continue }
    item = quickest_allowed(position, ledger, timetable) else continue
    return Choice { position, item, reason: :club_meeting }
  }

  none
}

// The first rushed reader in line and their quickest copy, if the limit allows them one.
fn open_rush(ledger: Ledger, timetable: Timetable) -> Choice? {
  claim (result is not none) == has_open_rush(ledger, timetable)
  claim if result is some(choice) {
    choice.reason == :rushed
      and is_first_rushed(choice.position, ledger)
      and ledger.allows(choice.position, choice.item, timetable)
      and is_quickest_allowed(choice.position, choice.item, ledger, timetable)
  }

  position = try ledger.line.find_where(request => request.is_rushed)
  Choice { position, item: try quickest_allowed(position, ledger, timetable), reason: :rushed }
}

// The first behind `first` who has this reason to jump for `item`, and is allowed to.
fn first_jump(
  reason: Reason,
  first: Int,
  item: Int,
  ledger: Ledger,
  timetable: Timetable,
) -> Choice? {
  proved require ledger.allows(first, item, timetable)
  claim if result is some(choice) {
    choice.reason == reason
      and choice.position != first
      and is_turn_or_jump(choice, first, item, ledger, timetable)
  } else {
    has_no_jump_for(reason, first, item, ledger, timetable)
  }

  for position in first + 1..ledger.line.size {
    if reason_to_jump(position, first, item, ledger, timetable) != reason { continue }
    if ledger.may_promise(position, item, timetable) { return Choice { position, item, reason } }
  }

  none
}

// Whether the limit keeps `item` from a club, a nearby reader or the first rushed reader.
fn is_jump_stopped(first: Int, item: Int, ledger: Ledger, timetable: Timetable) -> Bool {
  proved require ledger.allows(first, item, timetable)
  claim if result { has_stopped_jump(first, item, ledger, timetable) }

  rushed = ledger.line.find_where(request => request.is_rushed)
  for position in first + 1..ledger.line.size {
    would_jump = if position == rushed {
      ledger.would_take(ledger.line[position], item, timetable)
    } else {
      reason_to_jump(position, first, item, ledger, timetable) is not none
    }

    if would_jump and not ledger.may_promise(position, item, timetable) { return true }
  }

  false
}

// Why the reader at `position` would jump for `item`, apart from a rush.
fn reason_to_jump(
  position: Int,
  first: Int,
  item: Int,
  ledger: Ledger,
  timetable: Timetable,
) -> Reason? {
  request = ledger.line[position]
  is_short = request.promise is none and request.meets_soon(timetable)
  is_nearby = ledger.items[item].place == :branch(request.branch)
    and request.branch != ledger.line[first].branch
  if not (is_short or is_nearby) or not ledger.would_take(request, item, timetable) { return none }
  if is_short { :club_meeting } else { :nearby }
}

fn quickest_allowed(position: Int, ledger: Ledger, timetable: Timetable) -> Int? {
  claim (result is not none) == could_be_served(position, ledger, timetable)
  claim if result is some(item) {
    ledger.allows(position, item, timetable)
      and is_quickest_allowed(position, item, ledger, timetable)
  }

  allowed = ledger.free_items().filter(item => ledger.may_promise(position, item, timetable))
  best_item(ledger.line[position], allowed, ledger, timetable)
}

// The free copy that would get there first. In a tie, it spares one that's wanted where it is.
fn best_item(request: Request, free: [Int], ledger: Ledger, timetable: Timetable) -> Int? {
  claim if result is some(item) {
    free.has(item) and is_quickest(item, request, free, ledger, timetable)
  } else {
    every item in free { not would_gain(request, item, ledger.items, timetable) }
  }

  useful = free.filter(item => would_gain(request, item, ledger.items, timetable))
  useful.min_by(item => {
    place = ledger.items[item].place
    is_wanted = ledger.line.any(other => other.promise is none and place == :branch(other.branch))
    (arrival(place, request.branch, timetable) else panic("a useful copy is in stock"), is_wanted)
  })
}
