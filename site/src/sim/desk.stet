// What readers do at the circulation desk: return copies, collect them, or fail to.
import ../rules/calendar { Hour }
import ../rules/ledger { Ledger }
import ./events { Happening }

// A reader who still has no copy promised after this long stops waiting.
pub const days_of_patience = 60

// A copy is checked in at whichever branch it's returned to.
pub fn take_returns(edit ledger: Ledger, now: Hour, edit news: List<Happening>) {
  for item in ledger.in_county() {
    if ledger.item(item).place is :on_loan(loan) and loan.back_at <= now {
      back_to = copy loan.back_to
      news.push(:returned(item, loan))
      ledger.check_in(item, back_to, now)
    }
  }
}

type Step = wait | collect(Int) | miss(Int) | give_up

// Serves everyone but the clubs, whose copies wait for their meetings.
pub fn serve_readers(edit ledger: Ledger, now: Hour, edit news: List<Happening>) {
  for position in reverse 0..ledger.line.size {
    match next_step(ledger, position, now) {
      :wait => continue
      :collect(item) => {
        news.push(:lent(item, ledger.line[position]))
        ledger.lend(position, now)
      }
      :miss(item) => news.push(:uncollected(item, ledger.withdraw(position)))
      :give_up => news.push(:gave_up(ledger.withdraw(position)))
    }
  }
}

fn next_step(ledger: Ledger, position: Int, now: Hour) -> Step {
  spec waiting = ledger.line[position]
  spec is_overdue = waiting.hold is some(hold) and now >= hold.until

  // A copy is held until its date and no longer, and a club's until its meeting.
  claim if result is :miss(_) { is_overdue }
  claim if waiting.seat is not none {
    result == :wait
  } else if is_overdue {
    result is :collect(_) | :miss(_)
  }

  // Nobody gives up on a copy that they've been promised.
  claim (result == :give_up)
    == (waiting.seat is none and waiting.promise is none and now >= waiting.asked_at + 60 * 24)

  request = ledger.line[position]
  if request.seat is not none { return :wait }
  promise = request.promise else {
    return if now - request.asked_at >= days_of_patience * 24 { :give_up } else { :wait }
  }

  hold = request.hold else return :wait
  days_on_shelf = (now - hold.since) / 24
  is_last_day = now >= hold.until
  has_come = request.habits.days_to_collect is some(days)
    and (days <= days_on_shelf or (is_last_day and request.habits.minds_deadline))
  if has_come { :collect(promise.item) } else if is_last_day { :miss(promise.item) } else { :wait }
}

// The club takes the copies that have arrived, and does without the rest. Returns how many it took.
pub fn hand_out_set(
  edit ledger: Ledger,
  set_id: Int,
  now: Hour,
  edit news: List<Happening>,
) -> Int {
  var copies = 0
  for position in reverse 0..ledger.line.size {
    request = ledger.line[position]
    if request.seat?.set_id != set_id { continue }
    if request.promise is some(promise) and ledger.ready_since(position) is not none {
      news.push(:lent(promise.item, request))
      ledger.lend(position, now)
      copies += 1
    }
  }

  _ = release_set(edit ledger, set_id)
  copies
}

// Takes a club out of the line. Returns the copies that it had been promised.
pub fn release_set(edit ledger: Ledger, set_id: Int) -> List<Int> {
  var freed = List<Int>()
  for position in reverse 0..ledger.line.size {
    if ledger.line[position].seat?.set_id != set_id { continue }
    if ledger.withdraw(position).promise is some(promise) { freed.push(promise.item) }
  }

  freed
}
