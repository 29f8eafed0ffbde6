// Copies from outside the county: who gets the next order, and how they come and go.
import ../rules/calendar { Hour }
import ../rules/ledger { Ledger }
import ../rules/timetable { Timetable }
import ./catalog { Title }
import ./events { Happening }

pub data Member { title: Title, position: Int }

// The member who gets the next order, if anyone may have one.
pub fn next_member(ledgers: [Ledger], timetable: Timetable) -> Member? {
  require ledgers.size == Title.all.size
  claim if result is some(first) {
    0 <= first.position < ledgers[Int(first.title)].line.size
      and ledgers[Int(first.title)].may_order(first.position, timetable)
  }

  // Nobody who may have one is overlooked, or is made to wait for someone with a later turn.
  claim every title: Title {
    every position in 0..ledgers[Int(title)].line.size {
      if ledgers[Int(title)].may_order(position, timetable) {
        result is some(first) and is_not_after(first, Member { title, position }, ledgers)
      }
    }
  }

  var members = List<Member>()
  for done, title in Title.all {
    invariant every it in members {
      0 <= it.position < ledgers[Int(it.title)].line.size
        and ledgers[Int(it.title)].may_order(it.position, timetable)
    }

    invariant every seen: Title {
      every position in 0..ledgers[Int(seen)].line.size {
        if Int(seen) < done and ledgers[Int(seen)].may_order(position, timetable) {
          members.has(Member { title: seen, position })
        }
      }
    }

    for position in orderable(ledgers[Int(title)], timetable) {
      members.push(Member { title, position })
    }
  }

  members.min_by(member => turn(member, ledgers))
}

fn orderable(ledger: Ledger, timetable: Timetable) -> List<Int> {
  claim every position in result {
    0 <= position < ledger.line.size and ledger.may_order(position, timetable)
  }

  claim every position in 0..ledger.line.size {
    if ledger.may_order(position, timetable) { result.has(position) }
  }

  var found = List<Int>()
  for position in 0..ledger.line.size {
    if ledger.may_order(position, timetable) { found.push(position) }
  }

  found
}

// The earliest meeting goes first, then the set that was booked first, and then the line decides.
fn turn(member: Member, ledgers: [Ledger]) -> (Hour, Int, Int) {
  seat = ledgers[Int(member.title)].line[member.position].seat else panic("only a club borrows")
  (seat.meets_at, seat.set_id, member.position)
}

spec fn is_not_after(first: Member, other: Member, ledgers: [Ledger]) -> Bool {
  ledgers[Int(first.title)].line[first.position].seat is some(mine)
    and ledgers[Int(other.title)].line[other.position].seat is some(theirs)
    and mine.meets_at <= theirs.meets_at
    and (mine.meets_at < theirs.meets_at or mine.set_id <= theirs.set_id)
    and (mine != theirs or first.position <= other.position)
}

pub spec fn has_nothing_to_order(ledger: Ledger, timetable: Timetable) -> Bool {
  every position in 0..ledger.line.size { not ledger.may_order(position, timetable) }
}

pub fn take_deliveries(edit ledger: Ledger, now: Hour, edit news: List<Happening>) {
  for item in ledger.outside.keys() {
    if ledger.item(item).place is :on_order(delivery) and delivery <= now {
      ledger.check_in(item, :central, now)
      news.push(:delivered(item))
    }
  }
}

// Of the outside copies that are promised to nobody, cancels those on order and sends off those at
// Central. The rest are being read, or are for the vans to bring in.
pub fn send_home(edit ledger: Ledger, edit news: List<Happening>) {
  claim keeps_none_idle(ledger)
  claim identical(ledger.line, old ledger.line) and identical(ledger.items, old ledger.items)
  claim every request in ledger.line {
    if request.promise is some(promise) {
      identical(ledger.item(promise.item), (old ledger).item(promise.item))
    }
  }

  items = ledger.outside.keys()
  for done, item in items {
    invariant identical(ledger.line, old ledger.line) and identical(ledger.items, old ledger.items)
    invariant every other, borrowed in ledger.outside {
      identical((old ledger).outside.get(other), some(borrowed))
    }

    invariant every other in items[..done] { not ledger.is_leaving(other) }

    if not ledger.is_leaving(item) { continue }
    news.push(
      if ledger.item(item).place is :on_order(_) { :order_canceled(item) } else { :left(item) }
    )
    ledger.send_home(item)
  }
}

// Every outside copy that's on order, or at Central, is promised to someone.
pub spec fn keeps_none_idle(ledger: Ledger) -> Bool {
  every item, borrowed in ledger.outside {
    if borrowed.item.place is :on_order(_) | :branch(:central) {
      any request in ledger.line { request.is_promised(item) }
    }
  }
}
