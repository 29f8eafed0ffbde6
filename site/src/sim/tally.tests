import ../rules/dispatch
import ../rules/examples { club_at, ledger_of, monday, reader_at }
import ../rules/requests { Request }
import ./clubs { Booking }
import ./events { Happening }
import ./plan { usual_plan }

test "each copy's status follows from its place and its promise" {
  line = [
    reader_at(:central), club_at(:central, 9), reader_at(:central), reader_at(:fernhill),
    reader_at(:highmoor),
  ]
  var ledger = ledger_of([:central; 6], line)
  _ = dispatch.settle(edit ledger, monday())
  ledger.lend(2, 8)
  ledger.load(3, :hill, 9)
  expect List.filled_by(6, item => status_of(ledger, item))
    == [:pickup_shelf, :club_shelf, :being_read, :on_van, :awaiting_van, :open_shelf]
}

test "every hour of every copy is counted once, nights included" {
  var county = County(usual_plan), tally = Tally {}
  while county.today() < 30 { _ = tally.watch_hour(edit county) }
  expect tally.hours.sum() == 150 * 30 * 24
  expect Status.all.all(status => tally.hours_in(status) > 0)
}

test "the figures come out as they do by hand" {
  (reader, member) = (Request { ..reader_at(:central), asked_at: 40 }, club_at(:central, 9))
  booking = Booking { club: "Owls", title: :emma, branch: :central, size: 3, meeting_day: 9 }
  news: List<Happening> = [
    :lent(0, reader), :lent(1, reader), :lent(2, reader), :lent(3, member),
    :uncollected(4, reader), :gave_up(reader), :loaded(0, :hill, :central), :unloaded(0, :fernhill),
    :club_met(booking, 3), :club_met(booking, 2),
  ]
  var tally = Tally { hours: [48, 24, 96, 72, 240, 480] }
  for what in news { tally.count(Event { at: 100, title: :emma, what }) }

  // Adding a tally to itself changes none of its averages.
  for sum in [tally, total([tally, tally])] {
    expect (sum.unread_days(), sum.days_per_loan(:pickup_shelf)) == (2.5, 1.0)
    expect (sum.days_waited(), sum.percent_unserved(), sum.rides_per_loan()) == (2.5, 40.0, 0.25)
    expect sum.share(:being_read) == 0.5 and sum.sets_met == 2 * sum.sets_complete
  }

  expect Tally {}.unread_days() == 0.0
}

test "an outside copy is counted from when it reaches Central, and a canceled order never is" {
  var county = County(plan.Plan { ..usual_plan, borrowing_limit: 24 }), tally = Tally {}

  // The first two sets take all 14 copies, so the other two borrow theirs.
  for (club, size) in [("Owls", 12), ("Larks", 2), ("Wrens", 4), ("Rooks", 3)] {
    _ = county.book_set(Booking { club, title: :walden, branch: :central, size, meeting_day: 3 })
  }

  expect county.outside_copies() == 7
  _ = county.call_off(copy county.sets[3].id)
  while county.today() < 5 { _ = tally.watch_hour(edit county) }
  expect tally.copies_borrowed == 4 and total([tally, tally]).copies_borrowed == 8
  expect tally.hours.sum() == (150 * 5 + 4 * 2) * 24 and tally.club_loans == 18
}
