// Copies from outside the county: who gets the next order, and how they come and go.
import ../rules/calendar { Hour }
import ../rules/ledger { Ledger }
import ../rules/timetable { Timetable }
import ./catalog { Title }
import ./events { Happening }

// Sets are numbered as they're ordered, so the least of these is the one to borrow for first.
data Member { meets_at: Hour, set_id: Int, position: Int, title: Title }

// The title and the place in line of the member who gets the next order, if anyone may have one.
pub fn next_member(ledgers: [Ledger], timetable: Timetable) -> (Title, Int)? {
  var members = List<Member>()
  for title in Title.all {
    ledger = ledgers[Int(title)]
    for position, request in ledger.line {
      seat = request.seat else continue
      if not ledger.may_order(position, timetable) { continue }
      members.push(Member { meets_at: seat.meets_at, set_id: seat.set_id, position, title })
    }
  }

  first = try members.min_by(it => (it.meets_at, it.set_id, it.position))
  (first.title, first.position)
}

pub fn take_deliveries(edit ledger: Ledger, now: Hour, edit news: List<Happening>) {
  for item in ledger.outside.keys() {
    if ledger.item(item).place is :on_order(delivery) and delivery <= now {
      ledger.check_in(item, :central, now)
      news.push(:delivered(item))
    }
  }
}

// Of the outside copies that are promised to nobody, cancels those on order and sends off those at
// Central. The rest are being read, or are for the vans to bring in.
pub fn send_home(edit ledger: Ledger, edit news: List<Happening>) {
  for item in ledger.outside.keys() {
    if not ledger.is_leaving(item) { continue }
    news.push(
      if ledger.item(item).place is :on_order(_) { :order_canceled(item) } else { :left(item) }
    )
    ledger.send_home(item)
  }
}
