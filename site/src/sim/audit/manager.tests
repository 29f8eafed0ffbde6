// A manager who meddles about once a day, and crowds one title with readers and small clubs.
import random { Rng }
import ../../rules/calendar { Weekday }
import ../../rules/network { Branch, Route }
import ../catalog { Title }
import ../clubs { Booking }
import ../county { County }
import ../events { Event }
import ../plan { Plan }

// Between them, these are all the ways to change a county.
pub type Change =
  | hour
  | plan(Plan)
  | request(Branch)
  | cancel(Int)
  | rush(Int, Bool)
  | book(Booking)
  | call_off(Int)

pub fn carry_out(change: Change, title: Title, edit county: County) -> List<Event> {
  match change {
    :hour => county.advance()
    :plan(chosen) => county.adopt(chosen)
    :request(branch) => county.request(title, "Ada", branch)
    :cancel(id) => county.cancel_request(title, id)
    :rush(id, is_rushed) => county.set_rushed(title, id, is_rushed)
    :book(booking) => county.book_set(booking)
    :call_off(id) => county.call_off(id)
  }
}

const chances_in_all = 150

// What she may do at each step, and how often. With the chances that are left, an hour goes by.
pub table Meddling  | chances: Int {
  van_day           | 4
  pass_limit        | 1
  pickup_period     | 1
  gathering         | 1
  request           | 3
  cancel            | 3
  book              | 2
  call_off          | 1
  borrowing_limit   | 1
  call_off_borrower | 1
  rush              | 20
}

pub const everyday: List<Meddling> = [
  :van_day, :pass_limit, :pickup_period, :gathering, :request, :cancel, :book, :call_off,
]

pub const borrowing: List<Meddling> = [:borrowing_limit, :call_off_borrower]
pub const rushing: List<Meddling> = [:rush]

const lots = Meddling.all.flat_map(kind => List.filled(kind.chances, kind))

// Her next change. If she draws something that isn't among `kinds`, an hour goes by.
pub fn meddle(edit rng: Rng, kinds: [Meddling], title: Title, county: County) -> Change {
  (current, line) = (county.plan, county.ledger(title).line)
  branch = Branch.all[rng.below(Branch.all.size)]
  kind = lots.get(rng.below(chances_in_all)) else return :hour
  if not kinds.has(kind) { return :hour }

  match kind {
    :van_day =>
      :plan(current.toggled(Route.all[rng.below(3)], Weekday.all[rng.below(7)]) else current)
    :pass_limit => :plan(Plan { ..current, pass_limit: rng.below(7) })
    :pickup_period => :plan(Plan { ..current, pickup_days: 1 + rng.below(14) })
    :gathering => :plan(Plan { ..current, gathering_days: 3 + rng.below(26) })
    :request => :request(branch)
    :cancel => :cancel(one_of(edit rng, line.map(it => it.id)))
    :book => {
      (size, meeting_day) = (2 + rng.below(5), county.today() + 1 + rng.below(20))
      :book(Booking { club: "Club {rng.below(1_000_000)}", title, branch, size, meeting_day })
    }
    :call_off => :call_off(one_of(edit rng, county.sets.map(set => set.id)))
    :borrowing_limit => :plan(Plan { ..current, borrowing_limit: rng.below(25) })
    :call_off_borrower => {
      borrowers = line.filter(it => it.has_outside_copy()).filter_map(it => it.seat?.set_id)
      :call_off(one_of(edit rng, borrowers))
    }
    :rush => :rush(one_of(edit rng, line.map(it => it.id)), rng.below(4) > 0)
  }
}

// This is sometimes an id that nothing has.
fn one_of(edit rng: Rng, ids: [Int]) -> Int { ids.get(rng.below(ids.size + 1)) else 0 }
