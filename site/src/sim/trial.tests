import ../rules/calendar { Weekday }
import ../rules/examples { fingerprint }
import ../rules/timetable { Schedule }
import ./plan { usual_plan }
import ./story

const days = 140

test "a year has 48 club meetings, and gives the same result each time" {
  expect run(usual_plan).sets_met == 48 and run(usual_plan) == run(usual_plan)
}

test "daily vans cut the wait for a van by more than half" {
  week = Weekday.all.list()
  daily = run(
    Plan { ..usual_plan, schedule: Schedule { hill: week, coast: week, vale: week } },
    days: days,
  )
  expect daily.days_per_loan(:awaiting_van)
    < run(usual_plan, days: days).days_per_loan(:awaiting_van) / 2.0
}

test "a short pickup period turns more readers away" {
  short = run(Plan { ..usual_plan, pickup_days: 2 }, days: days)
  expect short.uncollected > 2 * run(usual_plan, days: days).uncollected
}

test "letting nearby readers jump saves van rides" {
  strict = run(Plan { ..usual_plan, pass_limit: 0 }, days: days)
  expect strict.rides_per_loan()
    > run(Plan { ..usual_plan, pass_limit: 4 }, days: days).rides_per_loan()
}

test "gathering early completes more sets, and leaves copies unread for longer" {
  early = run(Plan { ..usual_plan, gathering_days: 28 }, days: days)
  late = run(Plan { ..usual_plan, gathering_days: 5 }, days: days)
  expect early.sets_complete > late.sets_complete and early.unread_days() > late.unread_days()
}

// These were recorded from the program, so a change to the rules or the log's words moves them.
test "with nobody rushed, a year's log is word for word what it was" {
  (pass_limit, borrowing_limit, events, recorded) = each(
    (0, 0, 12269, u64(5156231565409844624)),
    (2, 0, 11787, u64(1272333558287980318)),
    (2, 12, 12078, u64(4242252266437790893)),
    (6, 12, 12002, u64(7952743933054899011)),
  )
  var county = County(Plan { ..usual_plan, pass_limit, borrowing_limit }), count = 0, hash: u64 = 0
  while county.today() < 364 {
    for event in county.advance() {
      count += 1
      hash = fingerprint(hash, "{event.at} {story.sentence(event)}")
    }
  }

  expect (count, hash) == (events, recorded)
}
