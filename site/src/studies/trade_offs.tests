import test_tabs { becomes_true, css, wait }
import ../sim/plan { Plan, usual_plan }
import ../sim/trial
import ../steps { open_paused }
import ./drawn { is_drawn_at }

with test_tabs

test "each column is a year at that setting, and choosing one changes the draft" {
  set_time_limit(180s)
  tab = open_paused()
  tab.click("Passing over")
  expect tab.texts(css(".setting .value")) == ["0", "1", "2", "3", "4", "5", "6"]
  expect tab.texts(css(".setting[aria-pressed=true] .value")) == ["2"]
  expect tab.is_visible("Tried 1 of 7…")
  expect becomes_true(10s, () => tab.count(css(".pile strong")) == 7)

  strict = trial.run(Plan { ..usual_plan, pass_limit: 0 })
  (unread, rides) = (strict.unread_days().to_fixed(1), strict.rides_per_loan().to_fixed(2))
  expect tab.texts(css(".pile strong"))[0] == unread and tab.texts(css(".beside"))[0] == rides

  // A strict line leaves copies unread for longest, so its pile is the full height.
  for cause in status.awaiting_loan {
    height = 85.0 * F64(strict.hours_in(cause)) / F64(strict.hours[..4].sum())
    expect is_drawn_at(tab, ".setting:nth-of-type(1) .status-{cause.name}", height)
  }

  tab.click(css(".setting:nth-of-type(1)"))
  wait(1s)
  expect tab.texts(css(".slider strong")) == ["10 days", "never", "18 days ahead", "none"]
  expect tab.texts(css(".figure-unread .amount")) == ["{unread} days"]
  expect tab.texts(css(".setting[aria-pressed=true] .value")) == ["0"] and tab.is_visible("Apply")
}

test "the columns never show another plan's results" {
  set_time_limit(180s)
  tab = open_paused()
  tab.click("Pickup periods")
  expect tab.count(css(".setting")) == 14 and tab.count(css(".pile strong")) == 1
  tab.click("Coast van on Friday")
  expect tab.count(css(".pile strong")) == 0
}

test "borrowing is studied at every third setting" {
  set_time_limit(180s)
  tab = open_paused()
  tab.click("Borrowing")
  expect tab.texts(css(".setting .value")) == ["0", "3", "6", "9", "12", "15", "18", "21", "24"]
  expect becomes_true(10s, () => tab.count(css(".pile strong")) == 9)
  sets = tab.texts(css(".beside"))
  expect [sets[0], sets[2], sets[3]] == ["37 of 48", "45 of 48", "48 of 48"]
  tab.click(css(".setting:nth-of-type(3)"))
  expect tab.texts(css(".draft-bar li")) == ["Borrowing limit: none → 6 copies"]
}
