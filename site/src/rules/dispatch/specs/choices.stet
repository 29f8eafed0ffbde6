// What's claimed of each choice. None of this runs, and it repeats some of the code on purpose, so
// that one slip can't change both.
part of dispatch

// Nobody ahead of `first` would take any free copy, and none would reach them sooner than `item`.
spec fn is_turn(first: Int, item: Int, ledger: Ledger, timetable: Timetable) -> Bool {
  ledger.allows(first, item, timetable)
    and is_quickest(item, ledger.line[first], ledger.free_items(), ledger, timetable)
    and every other in 0..first {
      every free in ledger.free_items() {
        not ledger.would_take(ledger.line[other], free, timetable)
      }
    }
}

// `item` would help this reader, and no copy among `free` that would help gets there sooner.
spec fn is_quickest(
  item: Int,
  request: Request,
  free: [Int],
  ledger: Ledger,
  timetable: Timetable,
) -> Bool {
  would_gain(request, item, ledger.items, timetable) and every other in free {
    if would_gain(request, other, ledger.items, timetable) {
      arrival(ledger.items[item].place, request.branch, timetable) is some(soonest)
        and arrival(ledger.items[other].place, request.branch, timetable) is some(hour)
        and soonest <= hour
    }
  }
}

// The choice is an ordinary one or is made for a rush, and it overlooks no jump that comes first.
spec fn keeps_precedence(
  choice: Choice,
  first: Int,
  item: Int,
  ledger: Ledger,
  timetable: Timetable,
) -> Bool {
  ledger.allows(choice.position, choice.item, timetable)
    and (is_turn_or_jump(choice, first, item, ledger, timetable)
      or serves_open_rush(choice, ledger, timetable))
    and (choice.position != first or keeps_turn(first, item, ledger, timetable))
    and if choice.reason is :in_turn | :limit_reached {
      choice.position == first and choice.item == item
    } else {
      heeds_rush(choice, ledger, timetable)
    }
}

// The copy goes in turn, or to someone behind who has a reason to jump and is allowed to.
spec fn is_turn_or_jump(
  choice: Choice,
  first: Int,
  item: Int,
  ledger: Ledger,
  timetable: Timetable,
) -> Bool {
  choice.item == item
    and if choice.position == first {
      choice.reason == :in_turn
        or (choice.reason == :limit_reached and has_stopped_jump(first, item, ledger, timetable))
    } else {
      choice.position > first
        and ledger.allows(choice.position, item, timetable)
        and reason_to_jump(choice.position, first, item, ledger, timetable) == choice.reason
    }
}

// No jump comes before the turn of the reader at `first`. Of readers, only one who is rushed, or
// who frees a copy by swapping, can come before an open rush.
spec fn keeps_turn(first: Int, item: Int, ledger: Ledger, timetable: Timetable) -> Bool {
  request = ledger.line[first]
  if has_open_rush(ledger, timetable) and not request.meets_soon(timetable) {
    has_served_clubs(ledger, timetable) and (request.is_rushed or request.promise is not none)
  } else {
    has_no_open_jump(first, item, ledger, timetable)
  }
}

// No nearby reader or club behind `first` both has a reason to jump and is allowed to. A club in
// its last week keeps its turn anyway.
spec fn has_no_open_jump(first: Int, item: Int, ledger: Ledger, timetable: Timetable) -> Bool {
  opaque

  ledger.line[first].meets_soon(timetable) or every later in first + 1..ledger.line.size {
    not (ledger.line[later].branch != ledger.line[first].branch
        and ledger.items[item].place == :branch(ledger.line[later].branch)
        and ledger.allows(later, item, timetable))
      and not (ledger.line[later].promise is none
        and ledger.line[later].meets_soon(timetable)
        and ledger.allows(later, item, timetable))
  }
}

// Nobody behind `first` both has this reason to jump and is allowed to.
spec fn has_no_jump_for(
  reason: Reason,
  first: Int,
  item: Int,
  ledger: Ledger,
  timetable: Timetable,
) -> Bool {
  every later in first + 1..ledger.line.size {
    request = ledger.line[later]
    is_short = request.promise is none and request.meets_soon(timetable)
    is_nearby = request.branch != ledger.line[first].branch
      and ledger.items[item].place == :branch(request.branch)
    has_reason = if is_short { reason == :club_meeting } else { is_nearby and reason == :nearby }
    not (has_reason and ledger.allows(later, item, timetable))
  }
}

// A copy goes out of turn only for one of the three reasons that justify a jump, and the limit is
// blamed only when it has stopped one. The log gives this reason for everyone but a rushed reader,
// whose reason is up to `reason_to_log`.
spec fn has_true_reason(choice: Choice, ledger: Ledger, timetable: Timetable) -> Bool {
  Choice { position, item, reason } = choice
  request = ledger.line[position]
  place = ledger.items[item].place
  first = ledger.line[..position].first_where(other => ledger.would_take(other, item, timetable))
  match reason {
    :in_turn => first is none
    :limit_reached => first is none and has_stopped_jump(position, item, ledger, timetable)
    :nearby =>
      first is some(other) and place != :branch(other.branch) and place == :branch(request.branch)
    :club_meeting => (first is not none or ledger.line.any(other => other.is_rushed))
      and request.promise is none
      and request.meets_soon(timetable)
    :rushed => request.is_rushed
  }
}

// Someone behind `first` could use the copy and has a reason to jump, but a rival is at the limit.
spec fn has_stopped_jump(first: Int, item: Int, ledger: Ledger, timetable: Timetable) -> Bool {
  opaque

  any later in first + 1..ledger.line.size {
    ledger.would_take(ledger.line[later], item, timetable)
      and ledger.may_jump(later, item, timetable)
      and any other in 0..later {
        ledger.is_rival(other, later, item, timetable)
          and ledger.line[other].passed_over >= ledger.pass_limit
      }
  }
}

// The limit allows the first rushed reader a free copy. Whoever stops them is ahead of the rest
// too.
spec fn has_open_rush(ledger: Ledger, timetable: Timetable) -> Bool {
  opaque

  any position in 0..ledger.line.size {
    is_first_rushed(position, ledger) and could_be_served(position, ledger, timetable)
  }
}

// A rush is open, and the copy goes to the rushed reader, or to a club that comes before them.
spec fn serves_open_rush(choice: Choice, ledger: Ledger, timetable: Timetable) -> Bool {
  Choice { position, item, reason } = choice
  has_open_rush(ledger, timetable) and ledger.allows(position, item, timetable) and match reason {
    :rushed => is_next_rush(position, item, ledger, timetable)
    :club_meeting =>
      ledger.line[position].promise is none and ledger.line[position].meets_soon(timetable)
    else => false
  }
}

spec fn heeds_rush(choice: Choice, ledger: Ledger, timetable: Timetable) -> Bool {
  not has_open_rush(ledger, timetable)
    or ledger.line[choice.position].meets_soon(timetable)
    or is_next_rush(choice.position, choice.item, ledger, timetable)
}

// The clubs have been served, this is the first rushed reader in line, and no copy that the limit
// allows them would come sooner.
spec fn is_next_rush(position: Int, item: Int, ledger: Ledger, timetable: Timetable) -> Bool {
  has_served_clubs(ledger, timetable)
    and is_first_rushed(position, ledger)
    and is_quickest_allowed(position, item, ledger, timetable)
}

spec fn is_first_rushed(position: Int, ledger: Ledger) -> Bool {
  0 <= position < ledger.line.size
    and ledger.line[position].is_rushed
    and every ahead in 0..position { not ledger.line[ahead].is_rushed }
}

// No club that's short in its last week could be promised a free copy.
spec fn has_served_clubs(ledger: Ledger, timetable: Timetable) -> Bool {
  opaque

  every position, request in ledger.line {
    if request.promise is none and request.meets_soon(timetable) {
      not could_be_served(position, ledger, timetable)
    }
  }
}

spec fn could_be_served(position: Int, ledger: Ledger, timetable: Timetable) -> Bool {
  opaque

  any item in 0..ledger.items.size { ledger.allows(position, item, timetable) }
}

spec fn is_quickest_allowed(
  position: Int,
  item: Int,
  ledger: Ledger,
  timetable: Timetable,
) -> Bool {
  opaque

  every other in 0..ledger.items.size {
    if ledger.allows(position, other, timetable) {
      arrival(ledger.items[item].place, ledger.line[position].branch, timetable) is some(soonest)
        and arrival(ledger.items[other].place, ledger.line[position].branch, timetable)
          is some(hour)
        and soonest <= hour
    }
  }
}
