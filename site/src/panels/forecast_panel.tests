import test_tabs { BrowserTab, css, role, wait }
import ../sim/plan { Plan }
import ../sim/trial
import ../steps { open_paused }
import ../studies/drawn { is_drawn_at }

with test_tabs

test "the forecast follows the last of several quick changes" {
  set_time_limit(120s)
  tab = open_paused()
  expect tab.count(css(".change")) == 0
  tab.type("Pickup period", "6")
  wait(155ms)
  tab.type("Pickup period", "3")
  expect tab.is_visible("Working it out…")
  wait(1s)

  year = trial.run(Plan { ..usual_plan, pickup_days: 3 })
  loans = F64(year.reader_loans + year.club_loans)
  by_cause = year.hours[..4].map(hours => F64(hours) / 24.0 / loans)
  missed = F64(year.uncollected + year.gave_up)
  expect tab.texts(css(".figure .amount")) == [
    "{by_cause.sum().to_fixed(1)} days",
    "{(100.0 * F64(year.hours[..5].sum()) / F64(150 * 364 * 24)).to_fixed(1)}%",
    "{(F64(year.hours_waited) / 24.0 / F64(year.reader_loans)).to_fixed(1)} days",
    "{(100.0 * missed / (missed + F64(year.reader_loans))).to_fixed(1)}%",
    "{year.sets_complete} of 48",
    (F64(year.van_rides) / loans).to_fixed(2),
    "6",
    "0",
  ]
  expect tab.attribute(css(`[aria-label="Yours, by cause"] .status-pickup_shelf`), "aria-label")
    == "On a pickup shelf: {by_cause[2].to_fixed(1)} days"
  expect tab.count(css(".figure-unread .verdict-better")) == 1
    and tab.count(css(".figure-unserved .verdict-worse")) == 1

  // The usual plan's bar is the longer, so it fills the row.
  usual = trial.run(usual_plan)
  expect is_drawn_at(
    tab,
    `[aria-label="Usual, by cause"] .status-pickup_shelf`,
    100.0 * F64(usual.hours[2]) / F64(usual.hours[..4].sum()),
  )
  expect is_drawn_at(
    tab,
    `[aria-label="Yours, by cause"] .status-pickup_shelf`,
    100.0 * by_cause[2] / usual.unread_days(),
  )
  expect tab.is_visible("against the usual plan")
}

test "an extra van day shows as a cost, and going back clears the comparison" {
  set_time_limit(120s)
  tab = open_paused()
  tab.click("Coast van on Friday")
  wait(1s)
  expect tab.texts(css(".figure-runs dd")) == ["7", "+1"]
    and tab.count(css(".figure-runs .verdict-worse")) == 1
  tab.click("Back to the usual plan")
  wait(1s)
  expect tab.texts(css(".figure-runs dd")) == ["6"]
}

test "the keyboard reaches a part of the bar that's too narrow for its number" {
  tab = open_paused()
  tab.press_in("Borrowing limit", "tab")
  tab.press("tab")
  wait(1s)
  expect tab.texts(role(:tooltip)) == ["On a van: 0.2 days"]
}

fn amounts(tab: BrowserTab, figures: [Str]) -> List<Text> {
  wait(1s)
  figures.flat_map(name => tab.texts(css(".figure-{name} .amount")))
}

test "borrowing completes more of the year's sets, and lets gathering start later" {
  set_time_limit(120s)
  tab = open_paused()
  expect amounts(tab, ["unread", "sets", "borrowed"]) == ["9.2 days", "37 of 48", "0"]
  tab.type("Borrowing limit", "6")
  expect tab.texts(css(".draft-bar li")) == ["Borrowing limit: none → 6 copies"]
  expect amounts(tab, ["unread", "sets", "borrowed"]) == ["9.1 days", "45 of 48", "38"]
  tab.type("Borrowing limit", "9")
  expect amounts(tab, ["sets", "borrowed"]) == ["48 of 48", "45"]
  tab.type("Borrowing limit", "12")
  tab.type("Start gathering club sets", "12")
  expect amounts(tab, ["unread", "wait", "sets", "borrowed"])
    == ["7.9 days", "9.1 days", "48 of 48", "69"]
}
