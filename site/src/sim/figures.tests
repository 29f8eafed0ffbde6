import ./plan { usual_plan }
import ./tally { Tally }

const before = Outcome {
  plan: usual_plan,
  tally: Tally {
    hours: [9096, 0, 0, 0, 904, 30_000],
    reader_loans: 100,
    hours_waited: 24_000,
    uncollected: 25,
    van_rides: 105,
    sets_met: 48,
    sets_complete: 40,
    copies_borrowed: 12,
  },
}

test "each figure is written with its unit" {
  expect Figure.all.map(figure => figure.text(before))
    == ["3.8 days", "25.0%", "10.0 days", "20.0%", "40 of 48", "1.05", "6", "12"]
}

test "a change is the difference between the rounded figures" {
  // The days unread go from 3.79 to 3.74, and the days waited from 10 to 10.04.
  tally = Tally {
    ..before.tally,
    hours: [8976, 0, 0, 0, 1224, 29_800],
    hours_waited: 24_096,
    van_rides: 112,
    sets_complete: 37,
    copies_borrowed: 9,
  }

  after = Outcome { ..before, tally }
  expect Figure.all.map(figure => figure.change(before, after))
    == ["−0.1", "+0.5", "same", "same", "−3", "+0.07", "same", "−3"]
  expect Figure.all.map(figure => figure.verdict(before, after))
    == [:better, :worse, :same, :same, :worse, :worse, :same, :better]
}
