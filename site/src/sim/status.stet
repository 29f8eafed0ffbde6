// What a copy is doing, which follows from where it is and who it's promised to.
import ../rules/ledger { Ledger }
import ../rules/requests { is_outside }

// A copy is *awaiting a loan* while nobody is reading it, and yet it isn't on an open shelf.
pub table Status | label: Str          | is_awaiting_loan: Bool {
  awaiting_van   | "Waiting for a van" | true
  on_van         | "On a van"          | true
  pickup_shelf   | "On a pickup shelf" | true
  club_shelf     | "Held for a club"   | true
  open_shelf     | "Free on the shelf" | false
  being_read     | "Being read"        | false
}

pub const awaiting_loan = Status.all.filter(status => status.is_awaiting_loan)

pub fn status_of(ledger: Ledger, item: Int) -> Status {
  match ledger.item(item).place {
    :on_order(_) => panic("a copy that's on order isn't in the county")
    :on_loan(_) => :being_read
    :van(_) => :on_van
    :branch(branch) => {
      // An outside copy is never free. If it's nobody's, it's on its way home.
      request = ledger.promised_to(item) else {
        return if is_outside(item) { :awaiting_van } else { :open_shelf }
      }

      if request.branch != branch { return :awaiting_van }
      if request.seat is none { :pickup_shelf } else { :club_shelf }
    }
  }
}

// A copy can be followed before it comes to the county, and after it has gone.
pub fn text(ledger: Ledger, item: Int) -> Str {
  if not ledger.has(item) { return "No longer borrowed" }
  if ledger.item(item).place is :on_order(_) { "On order" } else { status_of(ledger, item).label }
}

// How many of the title's copies have this status.
pub fn count(ledger: Ledger, status: Status) -> Int {
  ledger.in_county().count(item => status_of(ledger, item) == status)
}
