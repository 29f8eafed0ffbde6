// Decides which free copy should fill which request. It only chooses: the ledger keeps the rules.
import ./calendar { Hour }
import ./ledger { Ledger }
import ./network { Branch }
import ./requests { Item, Place, Request, arrival, would_gain }
import ./timetable { Timetable }
import ./waiting { hours_left, without_copy }

pub type Reason =
  | in_turn
  // The reader was at the copy's own branch, which saved a van trip.
  | nearby
  | club_meeting
  | rushed
  // A jump was wanted, but it would have passed someone over once too often.
  | limit_reached

data Choice { position: Int, item: Int, reason: Reason }

pub data Decision {
  // The request as it was beforehand, so it has any promise that this one replaces.
  request: Request,
  item: Int,
  from: Place,
  reason: Reason,
  // The name of each reader or other club that was passed over, in the order of the line.
  passed: List<Text>,
  arrives: Hour?,
  would_have_arrived: Hour?,
}

// Frees every copy that would miss its club's meeting. Returns each, with the request that had it.
pub fn take_back_late(edit ledger: Ledger, timetable: Timetable) -> List<(Int, Request)> {
  claim ledger.is_in_time(timetable)

  var taken = List<(Int, Request)>()
  for position in 0..ledger.line.size {
    invariant ledger.line.size == old ledger.line.size

    if not ledger.is_too_late(position, timetable) { continue }
    request = copy ledger.line[position]
    ledger.take_back(position, timetable)
    taken.push((request.promise?.item else panic("a late copy was promised"), request))
  }

  taken
}

// Hands out copies until no free one would help anybody. If the rushes would do harm, the copies go
// just as they would with nobody rushed.
pub fn settle(edit ledger: Ledger, timetable: Timetable) -> List<Decision> {
  claim terminates

  // No copy sits idle while someone waits for it, or waits for a slower one.
  claim is_settled(ledger, timetable)
  claim only_hands_out(old ledger, ledger, timetable)

  // No rush does harm on the spot.
  claim if (old ledger.line).any(request => request.is_rushed) {
    is_harmless(old ledger, ledger, outcome_without_marks(old ledger, timetable).ledger, timetable)
  }

  if not ledger.line.any(request => request.is_rushed) {
    return hand_out(edit ledger, none, timetable)
  }

  start = copy ledger
  unrushed = outcome_without_marks(start, timetable)
  decisions = hand_out(edit ledger, unrushed.ledger, timetable)
  if not does_harm(start, ledger, unrushed.ledger, timetable) { return decisions }

  ledger = unrushed.ledger
  unrushed.decisions
}

spec fn only_hands_out(before: Ledger, after: Ledger, timetable: Timetable) -> Bool {
  identical(after.items, before.items)
    and identical(after.outside, before.outside)
    and (after.pass_limit, after.pickup_days) == (before.pass_limit, before.pickup_days)
    and (not before.is_in_time(timetable) or after.is_in_time(timetable))
    and after.line.size == before.line.size
    and every position, was in before.line {
      loses_nothing(was, after.line[position], before.items, timetable)
    }
}

// They keep their place, no pass is forgotten, and a mark comes off only for a copy. No copy is
// taken away but for a quicker one, for a rush or for anything else, and an outside one never is.
spec fn loses_nothing(was: Request, now: Request, items: [Item], timetable: Timetable) -> Bool {
  identical(now, Request {
    ..was,
    promise: now.promise,
    hold: was.hold else now.hold,
    passed_over: now.passed_over,
    is_rushed: was.is_rushed and now.promise is none,
  })
    and now.passed_over >= was.passed_over
    and if was.promise is not none {
      identical(now.promise, was.promise)
        or (now.promise is some(has)
          and has.item >= 0
          and would_gain(was, has.item, items, timetable))
    }
}

fn hand_out(edit ledger: Ledger, unrushed: Ledger?, timetable: Timetable) -> List<Decision> {
  claim is_settled(ledger, timetable) and only_hands_out(old ledger, ledger, timetable)

  // Each choice is carried out.
  claim after next_choice(_, _) returned some(choice) {
    Ledger.promise(position: choice.position, item: choice.item) called
  }

  var decisions = List<Decision>()
  loop {
    invariant only_hands_out(old ledger, ledger, timetable)
    decreases (without_copy(ledger.line), hours_left(ledger.line, ledger.items, timetable))

    choice = next_choice(ledger, timetable) else return decisions
    decisions.push(describe(choice, ledger, unrushed, timetable))
    ledger.promise(choice.position, choice.item, timetable)
  }
}

data Outcome { ledger: Ledger, decisions: List<Decision> }

// How the copies would be handed out with nobody rushed. A rushed reader who gets none that way
// keeps the mark.
fn outcome_without_marks(ledger: Ledger, timetable: Timetable) -> Outcome {
  claim is_settled(result.ledger, timetable) and only_hands_out(ledger, result.ledger, timetable)
  claim before hand_out(given, _, _) {
    differs_only_in_marks(ledger, given) and every request in given.line { not request.is_rushed }
  }

  var trial = copy ledger
  for position in 0..ledger.line.size {
    invariant differs_only_in_marks(ledger, trial)

    trial.set_rushed(position, false)
  }

  decisions = hand_out(edit trial, none, timetable)
  spec unmarked = trial
  for position, was in ledger.line {
    invariant differs_only_in_marks(unmarked, trial)
    invariant every seen in 0..position {
      trial.line[seen].is_rushed
        == (ledger.line[seen].is_rushed and trial.line[seen].promise is none)
    }

    trial.set_rushed(position, was.is_rushed and trial.line[position].may_be_rushed())
  }

  Outcome { ledger: trial, decisions }
}

spec fn differs_only_in_marks(one: Ledger, other: Ledger) -> Bool {
  identical(other.items, one.items)
    and identical(other.outside, one.outside)
    and (other.pass_limit, other.pickup_days) == (one.pass_limit, one.pickup_days)
    and other.line.size == one.line.size
    and every position, request in one.line {
      identical(other.line[position], Request {
        ..request,
        is_rushed: other.line[position].is_rushed,
      })
    }
}

// Takes the clubs in their last week, and then the rushed readers, each in line order. The
// first for whom the two outcomes differ decides.
fn does_harm(start: Ledger, rushed: Ledger, unrushed: Ledger, timetable: Timetable) -> Bool {
  claim result == not is_harmless(start, rushed, unrushed, timetable)

  for request in start.line {
    if not request.meets_soon(timetable) { continue }
    (has, would_have) = (copies_for(request, rushed), copies_for(request, unrushed))
    if has != would_have { return has < would_have }
  }

  for position, request in start.line {
    if not request.is_rushed { continue }
    match (rushed.due_at(position, timetable), unrushed.due_at(position, timetable)) {
      (none, some(_)) => return true
      (some(_), none) => return false
      (some(due), some(usual)) if due != usual => return usual < due
      else => continue
    }
  }

  false
}

fn copies_for(member: Request, ledger: Ledger) -> Int {
  ledger.line.count(other => other.is_in_club_with(member) and other.promise is not none)
}

// A club in its last week, or a rushed reader, is worse off than with nobody rushed only for the
// sake of one who comes before them.
spec fn is_harmless(start: Ledger, rushed: Ledger, unrushed: Ledger, timetable: Timetable) -> Bool {
  every loser, losing in start.line {
    if is_better_off(loser, losing, unrushed, rushed, timetable) {
      any winner, winning in start.line {
        is_better_off(winner, winning, rushed, unrushed, timetable)
          and if winning.is_rushed == losing.is_rushed { winner < loser } else { losing.is_rushed }
      }
    }
  }
}

spec fn is_better_off(
  position: Int,
  request: Request,
  one: Ledger,
  other: Ledger,
  timetable: Timetable,
) -> Bool {
  if request.is_rushed {
    one.due_at(position, timetable) is some(due)
      and if other.due_at(position, timetable) is some(later) { due < later }
  } else {
    request.meets_soon(timetable)
      and one.line.count(it => it.is_in_club_with(request) and it.promise is not none)
        > other.line.count(it => it.is_in_club_with(request) and it.promise is not none)
  }
}

pub spec fn is_settled(ledger: Ledger, timetable: Timetable) -> Bool {
  every request in ledger.line {
    every item in 0..ledger.items.size {
      not (ledger.is_free(item) and would_gain(request, item, ledger.items, timetable))
    }
  }
}

fn next_choice(ledger: Ledger, timetable: Timetable) -> Choice? {
  claim if result is some(choice) {
    ledger.allows(choice.position, choice.item, timetable)
  } else {
    is_settled(ledger, timetable)
  }

  claim if result is some(choice) { has_true_reason(choice, ledger, timetable) }

  // While a rushed reader could have a copy, nobody else jumps but a club in its last week.
  claim if result is some(choice) and choice.reason is not :in_turn | :limit_reached {
    heeds_rush(choice, ledger, timetable)
  }

  // A copy that goes in turn is the quickest for that reader. It goes in turn only if no jump comes
  // first, or if several copies are free and the jumps would leave them this one anyway.
  claim if result is some(choice) and choice.reason is :in_turn | :limit_reached {
    (keeps_turn(choice.position, choice.item, ledger, timetable)
        or (ledger.free_items().size > 1
          and gets_anyway(choice.position, choice.item, ledger, timetable)))
      and is_quickest(
        choice.item,
        ledger.line[choice.position],
        ledger.free_items(),
        ledger,
        timetable,
      )
  }

  (first, item) = try whose_turn(ledger, timetable)
  prove every other in ledger.line[..first] { not ledger.would_take(other, item, timetable) }
  choice = choose(first, item, ledger, timetable)
  if choice.position == first or ledger.free_items().size <= 1 { return choice }

  // A jump saves nothing if it leaves the first in line a copy that they could as well have now.
  left = left_for(first, ledger, timetable) else return choice
  branch = ledger.line[first].branch
  is_as_good = ledger.is_free(left)
    and arrival(ledger.items[left].place, branch, timetable)
      == arrival(ledger.items[item].place, branch, timetable)
  if is_as_good { Choice { position: first, item: left, reason: :in_turn } } else { choice }
}

// The copy that the reader at `first` would get in their turn, if every open jump were made.
fn left_for(first: Int, ledger: Ledger, timetable: Timetable) -> Int? {
  claim if result is some(item) {
    0 <= item < ledger.items.size and gets_anyway(first, item, ledger, timetable)
  }

  var trial = copy ledger
  spec var round = Round { steps: [], end: ledger }
  loop {
    invariant trial.items.size == ledger.items.size
    invariant identical(round.end, trial)
    invariant takes_every_jump(round, ledger, timetable)
    decreases (without_copy(trial.line), hours_left(trial.line, trial.items, timetable))

    (turn, item) = try whose_turn(trial, timetable)
    prove every other in trial.line[..turn] { not trial.would_take(other, item, timetable) }
    choice = choose(turn, item, trial, timetable)
    if choice.position == first and turn == first {
      prove keeps_turn(first, item, trial, timetable)
      prove is_turn(first, item, round.end, timetable)
      prove keeps_turn(first, item, round.end, timetable)
      prove ends_in_turn(round, first, item, ledger, timetable)
      return item
    }

    spec step = Step { before: trial, turn, item, choice }
    prove takes_open_jump(step, timetable)

    // The claim that each choice is carried out looks inside this loop, and needs this fact.
    prove trial.allows(choice.position, choice.item, timetable)
    trial.promise(choice.position, choice.item, timetable)
    prove is_carried_out(step, trial, timetable)
    proof one_more(round, step, trial, ledger, timetable)
    spec round = Round { steps: round.steps + [step], end: trial }
  }
}

// One copy is handed out, when it's the turn of the reader at `turn`, and `item` is best for them.
spec data Step { before: Ledger, turn: Int, item: Int, choice: Choice }

// Some steps, one after another, and the ledger that they leave.
spec data Round { steps: List<Step>, end: Ledger }

spec fn Round.ledger_at(self, index: Int) -> Ledger {
  if index < @steps.size { @steps[index].before } else { @end }
}

proof fn one_more(round: Round, step: Step, after: Ledger, start: Ledger, timetable: Timetable) {
  require takes_every_jump(round, start, timetable) and identical(step.before, round.end)
  require takes_open_jump(step, timetable) and is_carried_out(step, after, timetable)

  spec longer = Round { steps: round.steps + [step], end: after }
  claim takes_every_jump(longer, start, timetable)

  prove every index, earlier in round.steps {
    takes_open_jump(earlier, timetable)
      and is_carried_out(earlier, longer.ledger_at(index + 1), timetable)
  }

  prove every index, taken in longer.steps {
    takes_open_jump(taken, timetable)
      and is_carried_out(taken, longer.ledger_at(index + 1), timetable)
  } by {
    same_step(taken, if index < round.steps.size { round.steps[index] } else { step }, timetable)
  }
}

proof fn same_step(one: Step, other: Step, timetable: Timetable) {
  require identical(one, other) and takes_open_jump(other, timetable)
  claim takes_open_jump(one, timetable)
}

// If copies were handed out one by one, and every open jump were taken, the reader at `first` would
// come to have `item` in their turn.
spec fn gets_anyway(first: Int, item: Int, ledger: Ledger, timetable: Timetable) -> Bool {
  opaque

  any round: Round { ends_in_turn(round, first, item, ledger, timetable) }
}

spec fn ends_in_turn(
  round: Round,
  first: Int,
  item: Int,
  ledger: Ledger,
  timetable: Timetable,
) -> Bool {
  takes_every_jump(round, ledger, timetable)
    and is_turn(first, item, round.end, timetable)
    and keeps_turn(first, item, round.end, timetable)
}

spec fn takes_every_jump(round: Round, start: Ledger, timetable: Timetable) -> Bool {
  opaque

  identical(round.ledger_at(0), start) and every index, step in round.steps {
    takes_open_jump(step, timetable) and is_carried_out(step, round.ledger_at(index + 1), timetable)
  }
}

// The copy goes to someone who may jump the line for it, and in turn only if no jump comes first.
spec fn takes_open_jump(step: Step, timetable: Timetable) -> Bool {
  opaque

  Step { before, turn, item, choice } = step
  is_turn(turn, item, before, timetable) and keeps_precedence(choice, turn, item, before, timetable)
}

// The promise is made, its passes are counted, and nothing else changes.
spec fn is_carried_out(step: Step, after: Ledger, timetable: Timetable) -> Bool {
  opaque

  Step { before, choice, .. } = step
  identical(after.items, before.items)
    and after.pass_limit == before.pass_limit
    and after.line.size == before.line.size
    and every other, was in before.line {
      identical(after.line[other], Request {
        ..was,
        promise: if other == choice.position {
          some(requests.Promise { item: choice.item, made_at: timetable.now })
        } else {
          was.promise
        },
        hold: if other == choice.position { after.line[other].hold } else { was.hold },
        is_rushed: was.is_rushed and other != choice.position,
        passed_over: was.passed_over
          + if before.is_passed(other, choice.position, choice.item, timetable) { 1 } else { 0 },
      })
    }
}

// The first in line who would take any free copy, and the best one for them.
fn whose_turn(ledger: Ledger, timetable: Timetable) -> (Int, Int)? {
  claim if result is some((first, item)) {
    is_turn(first, item, ledger, timetable)
  } else {
    is_settled(ledger, timetable)
  }

  free = ledger.free_items()
  for position, request in ledger.line {
    invariant every other in 0..position {
      every item in free { not ledger.would_take(ledger.line[other], item, timetable) }
    }

    item = best_item(request, free, ledger, timetable) else continue
    if ledger.would_take(request, item, timetable) { return (position, item) }
  }

  none
}

// Nobody ahead of `first` would take any free copy, and none would reach them sooner than `item`.
spec fn is_turn(first: Int, item: Int, ledger: Ledger, timetable: Timetable) -> Bool {
  ledger.allows(first, item, timetable)
    and is_quickest(item, ledger.line[first], ledger.free_items(), ledger, timetable)
    and every other in 0..first {
      every free in ledger.free_items() {
        not ledger.would_take(ledger.line[other], free, timetable)
      }
    }
}

// The log gives the manager this reason. A copy goes out of turn only for one of the three that
// justify a jump, and the limit is blamed only when it has stopped one.
spec fn has_true_reason(choice: Choice, ledger: Ledger, timetable: Timetable) -> Bool {
  Choice { position, item, reason } = choice
  request = ledger.line[position]
  place = ledger.items[item].place
  first = ledger.line[..position].first_where(other => ledger.would_take(other, item, timetable))
  match reason {
    :in_turn => first is none
    :limit_reached => first is none and has_stopped_jump(position, item, ledger, timetable)
    :nearby =>
      first is some(other) and place != :branch(other.branch) and place == :branch(request.branch)
    :club_meeting => (first is not none or ledger.line.any(other => other.is_rushed))
      and request.promise is none
      and request.meets_soon(timetable)
    :rushed => request.is_rushed
  }
}

// Someone behind `first` could use the copy and has a reason to jump, but a rival is at the limit.
spec fn has_stopped_jump(first: Int, item: Int, ledger: Ledger, timetable: Timetable) -> Bool {
  opaque

  any later in first + 1..ledger.line.size {
    ledger.would_take(ledger.line[later], item, timetable)
      and ledger.may_jump(later, item, timetable)
      and any other in 0..later {
        ledger.is_rival(other, later, item, timetable)
          and ledger.line[other].passed_over >= ledger.pass_limit
      }
  }
}

// No jump comes before the turn of the reader at `first`. Of readers, only one who is rushed, or
// who frees a copy by swapping, can come before an open rush.
spec fn keeps_turn(first: Int, item: Int, ledger: Ledger, timetable: Timetable) -> Bool {
  request = ledger.line[first]
  if has_open_rush(ledger, timetable) and not request.meets_soon(timetable) {
    has_served_clubs(ledger, timetable) and (request.is_rushed or request.promise is not none)
  } else {
    has_no_open_jump(first, item, ledger, timetable)
  }
}

// The limit allows the first rushed reader a free copy. Whoever stops them is ahead of the rest
// too.
spec fn has_open_rush(ledger: Ledger, timetable: Timetable) -> Bool {
  opaque

  any position in 0..ledger.line.size {
    is_first_rushed(position, ledger) and could_be_served(position, ledger, timetable)
  }
}

// No club that's short in its last week could be promised a free copy.
spec fn has_served_clubs(ledger: Ledger, timetable: Timetable) -> Bool {
  opaque

  every position, request in ledger.line {
    if request.promise is none and request.meets_soon(timetable) {
      not could_be_served(position, ledger, timetable)
    }
  }
}

spec fn could_be_served(position: Int, ledger: Ledger, timetable: Timetable) -> Bool {
  opaque

  any item in 0..ledger.items.size { ledger.allows(position, item, timetable) }
}

spec fn heeds_rush(choice: Choice, ledger: Ledger, timetable: Timetable) -> Bool {
  not has_open_rush(ledger, timetable)
    or ledger.line[choice.position].meets_soon(timetable)
    or is_next_rush(choice.position, choice.item, ledger, timetable)
}

// The clubs have been served, this is the first rushed reader in line, and no copy that the limit
// allows them would come sooner.
spec fn is_next_rush(position: Int, item: Int, ledger: Ledger, timetable: Timetable) -> Bool {
  has_served_clubs(ledger, timetable)
    and is_first_rushed(position, ledger)
    and is_quickest_allowed(position, item, ledger, timetable)
}

spec fn is_first_rushed(position: Int, ledger: Ledger) -> Bool {
  0 <= position < ledger.line.size
    and ledger.line[position].is_rushed
    and every ahead in 0..position { not ledger.line[ahead].is_rushed }
}

spec fn is_quickest_allowed(
  position: Int,
  item: Int,
  ledger: Ledger,
  timetable: Timetable,
) -> Bool {
  opaque

  every other in 0..ledger.items.size {
    if ledger.allows(position, other, timetable) {
      arrival(ledger.items[item].place, ledger.line[position].branch, timetable) is some(soonest)
        and arrival(ledger.items[other].place, ledger.line[position].branch, timetable)
          is some(hour)
        and soonest <= hour
    }
  }
}

// No nearby reader or club behind `first` both has a reason to jump and is allowed to. A club in
// its last week keeps its turn anyway.
spec fn has_no_open_jump(first: Int, item: Int, ledger: Ledger, timetable: Timetable) -> Bool {
  opaque

  ledger.line[first].meets_soon(timetable) or every later in first + 1..ledger.line.size {
    not (ledger.line[later].branch != ledger.line[first].branch
        and ledger.items[item].place == :branch(ledger.line[later].branch)
        and ledger.allows(later, item, timetable))
      and not (ledger.line[later].promise is none
        and ledger.line[later].meets_soon(timetable)
        and ledger.allows(later, item, timetable))
  }
}

// `item` would help this reader, and no copy among `free` that would help gets there sooner.
spec fn is_quickest(
  item: Int,
  request: Request,
  free: [Int],
  ledger: Ledger,
  timetable: Timetable,
) -> Bool {
  would_gain(request, item, ledger.items, timetable) and every other in free {
    if would_gain(request, other, ledger.items, timetable) {
      arrival(ledger.items[item].place, request.branch, timetable) is some(soonest)
        and arrival(ledger.items[other].place, request.branch, timetable) is some(hour)
        and soonest <= hour
    }
  }
}

// The free copy that would get there first. In a tie, it spares one that's wanted where it is.
fn best_item(request: Request, free: [Int], ledger: Ledger, timetable: Timetable) -> Int? {
  claim if result is some(item) {
    free.has(item) and is_quickest(item, request, free, ledger, timetable)
  } else {
    every item in free { not would_gain(request, item, ledger.items, timetable) }
  }

  useful = free.filter(item => would_gain(request, item, ledger.items, timetable))
  useful.min_by(item => {
    place = ledger.items[item].place
    is_wanted = ledger.line.any(other => other.promise is none and place == :branch(other.branch))
    (arrival(place, request.branch, timetable) else panic("a useful copy is in stock"), is_wanted)
  })
}

// What's promised next, when it's the turn of the reader at `first` and `item` is best for them.
fn choose(first: Int, item: Int, ledger: Ledger, timetable: Timetable) -> Choice {
  proved require ledger.allows(first, item, timetable)
  proved require every other in ledger.line[..first] {
    not ledger.would_take(other, item, timetable)
  }

  claim keeps_precedence(result, first, item, ledger, timetable)
  claim has_true_reason(result, ledger, timetable)

  usual = choose_reader(first, item, ledger, timetable)
  prove has_true_reason(usual, ledger, timetable)

  // Whatever would go to a club in its last week still does.
  if ledger.line[usual.position].meets_soon(timetable) { return usual }
  rushed = ledger.line.find_where(request => request.is_rushed) else return usual
  prove is_first_rushed(rushed, ledger)
  prove every position in 0..ledger.line.size {
    position == rushed or not is_first_rushed(position, ledger)
  }

  urgent = most_urgent(rushed, ledger, timetable) else {
    prove not has_open_rush(ledger, timetable)
    prove usual.position != first or keeps_turn(first, item, ledger, timetable)
    prove heeds_rush(usual, ledger, timetable)

    // The limit keeps every free copy from the rushed reader, and the log should say so.
    is_stopped =
      usual.position == first and would_gain(ledger.line[rushed], item, ledger.items, timetable)
    if not is_stopped { return usual }
    prove not ledger.allows(rushed, item, timetable)
    prove rushed > first
    prove ledger.may_jump(rushed, item, timetable)
    prove has_stopped_jump(first, item, ledger, timetable)
    return Choice { ..usual, reason: :limit_reached }
  }

  prove serves_open_rush(urgent, ledger, timetable)
  prove heeds_rush(urgent, ledger, timetable)
  prove not ledger.line[first].meets_soon(timetable)
  prove urgent.position != first or keeps_turn(first, item, ledger, timetable)
  if (urgent.position, urgent.item) == (usual.position, item) { return usual }
  if urgent.reason == :rushed
      and ledger.line[first].promise is not none
      and is_worth_waiting(urgent, ledger, timetable) {
    return Choice { position: first, item, reason: :in_turn }
  }

  urgent
}

// The choice is an ordinary one or is made for a rush, and it overlooks no jump that comes first.
spec fn keeps_precedence(
  choice: Choice,
  first: Int,
  item: Int,
  ledger: Ledger,
  timetable: Timetable,
) -> Bool {
  ledger.allows(choice.position, choice.item, timetable)
    and (is_turn_or_jump(choice, first, item, ledger, timetable)
      or serves_open_rush(choice, ledger, timetable))
    and (choice.position != first or keeps_turn(first, item, ledger, timetable))
    and if choice.reason is :in_turn | :limit_reached {
      choice.position == first and choice.item == item
    } else {
      heeds_rush(choice, ledger, timetable)
    }
}

// A rush is open, and the copy goes to the rushed reader, or to a club that comes before them.
spec fn serves_open_rush(choice: Choice, ledger: Ledger, timetable: Timetable) -> Bool {
  Choice { position, item, reason } = choice
  has_open_rush(ledger, timetable) and ledger.allows(position, item, timetable) and match reason {
    :rushed => is_next_rush(position, item, ledger, timetable)
    :club_meeting =>
      ledger.line[position].promise is none and ledger.line[position].meets_soon(timetable)
    else => false
  }
}

// Whether letting those ahead swap would free a quicker copy for the rushed reader, or one that a
// club in its last week needs.
fn is_worth_waiting(rush: Choice, ledger: Ledger, timetable: Timetable) -> Bool {
  claim terminates

  branch = ledger.line[rush.position].branch
  offered = due_from(rush.item, branch, ledger, timetable)
  var trial = copy ledger
  loop {
    decreases (without_copy(trial.line), hours_left(trial.line, trial.items, timetable))

    (turn, item) = whose_turn(trial, timetable) else return false
    var swapper = choose_reader(turn, item, trial, timetable).position
    if most_urgent(rush.position, trial, timetable) is some(next) {
      if next.reason == :club_meeting { return true }
      if not trial.line[swapper].meets_soon(timetable) {
        if due_from(next.item, branch, trial, timetable) < offered { return true }
        swapper = turn
      }
    }

    if trial.line[swapper].promise is none { return false }
    prove trial.allows(swapper, item, timetable)
    trial.promise(swapper, item, timetable)
  }
}

fn due_from(item: Int, branch: Branch, ledger: Ledger, timetable: Timetable) -> Hour {
  arrival(ledger.items[item].place, branch, timetable) else panic("a free copy is in stock")
}

// The reader at `rushed` and their quickest copy, if the limit allows them one. A club in its last
// week is served before that, since the rush could take its copy, or use up a pass that it needs.
fn most_urgent(rushed: Int, ledger: Ledger, timetable: Timetable) -> Choice? {
  claim (result is not none) == could_be_served(rushed, ledger, timetable)
  claim if result is some(choice) and is_first_rushed(rushed, ledger) {
    serves_open_rush(choice, ledger, timetable)
  }

  wanted = try quickest_allowed(rushed, ledger, timetable)
  for position, request in ledger.line {
    invariant every seen in 0..position {
      if ledger.line[seen].promise is none and ledger.line[seen].meets_soon(timetable) {
        not could_be_served(seen, ledger, timetable)
      }
    }

    if request.promise is not none or not request.meets_soon(timetable) { continue }
    item = quickest_allowed(position, ledger, timetable) else continue
    return Choice { position, item, reason: :club_meeting }
  }

  Choice { position: rushed, item: wanted, reason: :rushed }
}

fn quickest_allowed(position: Int, ledger: Ledger, timetable: Timetable) -> Int? {
  claim (result is not none) == could_be_served(position, ledger, timetable)
  claim if result is some(item) {
    ledger.allows(position, item, timetable)
      and is_quickest_allowed(position, item, ledger, timetable)
  }

  allowed = ledger.free_items().filter(item => ledger.may_promise(position, item, timetable))
  best_item(ledger.line[position], allowed, ledger, timetable)
}

// Who would get `item` with nobody rushed, when it's the turn of the reader at `first`. A club in
// its last week keeps its turn, and comes before a nearby reader.
fn choose_reader(first: Int, item: Int, ledger: Ledger, timetable: Timetable) -> Choice {
  proved require 0 <= first < ledger.line.size
    and 0 <= item < ledger.items.size
    and ledger.is_free(item)
  claim is_turn_or_jump(result, first, item, ledger, timetable)
  claim if result.position == first { has_no_open_jump(first, item, ledger, timetable) }
  claim if ledger.line[first].meets_soon(timetable) { result.position == first }

  var choice = Choice { position: first, item, reason: :in_turn }
  if ledger.line[first].meets_soon(timetable) { return choice }

  for position in first + 1..ledger.line.size {
    // The choice so far is fair, and stays with `first` only while no jump has been open.
    invariant is_turn_or_jump(choice, first, item, ledger, timetable)
    invariant every seen in first + 1..position {
      if choice.position == first and ledger.allows(seen, item, timetable) {
        reason_to_jump(seen, first, item, ledger, timetable) is none
      }
    }

    reason = reason_to_jump(position, first, item, ledger, timetable) else continue
    if not ledger.may_promise(position, item, timetable) {
      if choice.position == first { choice.reason = :limit_reached }
    } else if reason == :club_meeting {
      return Choice { position, item, reason }
    } else if choice.position == first {
      choice = Choice { position, item, reason }
    }
  }

  choice
}

// The copy goes in turn, or to someone behind who has a reason to jump and is allowed to.
spec fn is_turn_or_jump(
  choice: Choice,
  first: Int,
  item: Int,
  ledger: Ledger,
  timetable: Timetable,
) -> Bool {
  choice.item == item
    and if choice.position == first {
      choice.reason == :in_turn
        or (choice.reason == :limit_reached and has_stopped_jump(first, item, ledger, timetable))
    } else {
      choice.position > first
        and ledger.allows(choice.position, item, timetable)
        and reason_to_jump(choice.position, first, item, ledger, timetable) == choice.reason
    }
}

fn reason_to_jump(
  position: Int,
  first: Int,
  item: Int,
  ledger: Ledger,
  timetable: Timetable,
) -> Reason? {
  request = ledger.line[position]
  if not ledger.would_take(request, item, timetable) { return none }
  if request.promise is none and request.meets_soon(timetable) { return :club_meeting }
  is_nearby = ledger.items[item].place == :branch(request.branch)
  if is_nearby and request.branch != ledger.line[first].branch { :nearby } else { none }
}

fn describe(choice: Choice, ledger: Ledger, unrushed: Ledger?, timetable: Timetable) -> Decision {
  request = ledger.line[choice.position]
  from = ledger.items[choice.item].place
  var passed = List<Request>()
  for ahead, other in ledger.line[..choice.position] {
    if passed.any(it => it.is_in_club_with(other)) { continue }
    if ledger.is_rival(ahead, choice.position, choice.item, timetable) { passed.push(other) }
  }

  // A rush can win a copy without a jump, and isn't the reason for one that would have come anyway.
  var reason = choice.reason
  if request.is_rushed and unrushed is some(outcome) {
    is_served_anyway = outcome.due_at(choice.position, timetable) is some(due)
      and due <= due_from(choice.item, request.branch, ledger, timetable)
    if not is_served_anyway {
      reason = :rushed
    } else if reason == :rushed and passed.is_empty() {
      reason = :in_turn
    }
  }

  Decision {
    request,
    item: choice.item,
    from,
    reason,
    passed: passed.map(other => other.reader),
    arrives: arrival(from, request.branch, timetable),
    would_have_arrived: ledger.due_at(choice.position, timetable),
  }
}
