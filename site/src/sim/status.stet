// What a copy is doing, which follows from where it is and who it's promised to.
import ../rules/ledger { Ledger }

// A copy is *held up* while nobody is reading it, and yet it isn't on an open shelf.
pub table Status | label: Str          | is_held_up: Bool {
  awaiting_van   | "Waiting for a van" | true
  on_van         | "On a van"          | true
  pickup_shelf   | "On a pickup shelf" | true
  club_shelf     | "Held for a club"   | true
  open_shelf     | "Free on the shelf" | false
  being_read     | "Being read"        | false
}

pub const held_up = Status.all.filter(status => status.is_held_up)

pub fn status_of(ledger: Ledger, item: Int) -> Status {
  match ledger.items[item].place {
    :on_loan(_) => :being_read
    :van(_) => :on_van
    :branch(branch) => {
      request = ledger.holder(item) else return :open_shelf
      if request.branch != branch { return :awaiting_van }
      if request.seat is none { :pickup_shelf } else { :club_shelf }
    }
  }
}

// How many of the title's copies have this status.
pub fn count(ledger: Ledger, status: Status) -> Int {
  List.filled_by(ledger.items.size, item => status_of(ledger, item)).count(it => it == status)
}
