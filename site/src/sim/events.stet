// What can happen to a title. The county reports these, and the log and the totals are made of
// them.
import ../rules/calendar { Hour }
import ../rules/dispatch { Decision }
import ../rules/network { Branch, Route }
import ../rules/requests { Loan, Request }
import ./catalog { Title }
import ./clubs { Booking }

// The Int in a case that's about one copy is that copy's number.
pub type Happening =
  | asked(Request)
  | promised(Decision)
  | loaded(Int, Route, Branch)
  | unloaded(Int, Branch)
  | lent(Int, Request)
  | returned(Int, Loan)
  | uncollected(Int, Request)
  | too_late(Int, Request)
  | ordered(Int, Request, due: Hour)
  | delivered(Int)
  | order_canceled(Int)
  | left(Int)
  | gave_up(Request)
  | canceled(Request)
  | rushed(Request)
  | unrushed(Request)
  | club_booked(Booking)
  | club_gathering(Booking)
  | club_called_off(Booking, freed: List<Int>)
  | club_met(Booking, copies: Int)

pub data Event { at: Hour, title: Title, what: Happening }

// The copy that this is about, if it's about one.
pub fn Event.item(self) -> Int? {
  match @what {
    :promised(decision) => decision.item
    :loaded(item, _, _) | :unloaded(item, _) | :returned(item, _) => item
    :lent(item, _) | :uncollected(item, _) | :too_late(item, _) => item
    :ordered(item, _, _) | :delivered(item) | :order_canceled(item) | :left(item) => item
    else => none
  }
}

// Whether this moves that copy, promises it or frees it, and so belongs in its own log.
pub fn Event.affects(self, item: Int) -> Bool {
  @item() == item or match @what {
    :promised(decision) => decision.request.is_promised(item)
    :canceled(request) => request.is_promised(item)
    :club_called_off(_, freed) => freed.has(item)
    else => false
  }
}
