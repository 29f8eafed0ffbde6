import ../rules/calendar { at }
import ./clubs { Booking }
import ./plan { usual_plan }
import ./running { run_until }

// On the first morning, Kidnapped has two copies each at Highmoor, Stonegate, Saltmarsh and Gull
// Point, and one at every other branch.
test "a line shows each reader's copy, and a club as one row" {
  var county = County(usual_plan)
  _ = county.request(:kidnapped, "Ada", :central)
  _ = county.request(:kidnapped, "Bea", :central)
  _ = county.book_set(Booking {
    club: "Owls",
    title: :kidnapped,
    branch: :highmoor,
    size: 12,
    meeting_day: 18,
  })

  _ = county.request(:kidnapped, "Cal", :old_quay)

  expect rows(county, :kidnapped).map(row => (row.place, row.seats, row.progress[..])) == [
    (1, 1, "#9 is ready, held until Thu, Nov 12"),
    (2, 1, "#1 is at Highmoor, due Mon, Nov 2"),
    (3, 12, "1 arrived, 11 on the way"),
    (15, 1, "No copy yet"),
  ]
}

expect SetProgress { arrived: 8 }.text() == "All 8 have arrived"
expect SetProgress { coming: 2, needed: 3 }.text() == "2 on the way, 3 still to find"

test "a copy is never said to be held until a day that has passed" {
  var county = County(usual_plan)
  _ = run_until(edit county, at(0, 17))
  _ = county.request(:kidnapped, "Ada", :central)
  _ = run_until(edit county, at(2, 8))
  _ = county.adopt(plan.Plan { ..usual_plan, pickup_days: 1 })
  ada = rows(county, :kidnapped).filter(row => row.request.reader == "Ada")
  expect ada.map(row => row.progress) == ["#9 is ready, held until Thu, Nov 12"]
}

test "of holds that begin in one hour, each has the period that was in force as it began" {
  var county = County(usual_plan)
  _ = county.request(:ulysses, "Ada", :central)
  _ = county.adopt(plan.Plan { ..usual_plan, pickup_days: 1 })
  _ = county.request(:ulysses, "Bea", :central)
  _ = county.adopt(plan.Plan { ..usual_plan, pickup_days: 14 })
  _ = county.request(:ulysses, "Cal", :fernhill)
  expect rows(county, :ulysses).map(row => row.progress.cut_text("held until ").1 else "")
    == ["Thu, Nov 12", "Tue, Nov 3", "Mon, Nov 16"]
}

test "two sets of one title have a row each, even for the same club" {
  var county = County(usual_plan)
  booking = Booking {
    club: "Owls",
    title: :kidnapped,
    branch: :highmoor,
    size: 12,
    meeting_day: 18,
  }

  _ = county.book_set(booking)
  _ = county.book_set(Booking { ..booking, size: 5 })
  expect rows(county, :kidnapped).map(row => (row.place, row.seats, row.progress[..]))
    == [(1, 12, "2 arrived, 10 on the way"), (13, 5, "2 on the way, 3 still to find")]
}
