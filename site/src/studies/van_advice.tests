import test_tabs { BrowserTab, becomes_true, css, open_tab, wait }
import ../rules/calendar { Weekday }
import ../steps { open_paused, skip }

with test_tabs

fn run_daily(tab: BrowserTab, van: Str) {
  for day in Weekday.all {
    label = "{van} van on {day.label}"
    if tab.attribute(label, "aria-pressed") == "false" { tab.click(label) }
  }
}

// Only the coast van can be moved, which keeps the search short.
test "the best move comes first, and making it gives the year that it promised" {
  set_time_limit(180s)
  tab = open_paused()
  for van in ["Hill", "Vale"] { run_daily(tab, van) }
  tab.click("Van days")
  expect tab.is_visible("Tried 0 of 10 moves…")
  expect becomes_true(10s, () => tab.count(css(".advice li")) > 1)

  promised = tab.texts(css(".advice dl div:first-child dd"))
    .map(text => text.cut(' ').0.to_float() else panic("it starts with a number"))
  before = tab.texts(css(".figure-unread .amount"))[0].cut(' ').0.to_float()
    else panic("it starts with a number")
  expect promised.is_sorted() and promised.all(days => days < before)

  tab.click(css(".advice li:first-child button"))
  tab.click("Recent weeks")
  wait(1s)
  expect tab.texts(css(".figure-unread .amount")) == ["{promised[0].to_fixed(1)} days"]
  expect tab.texts(css(".figure-runs .amount")) == ["16"]
  expect tab.texts(css(".route-sign text:last-child")) == ["Mon, Thu", "Mon, Tue", "Tue, Fri"]
}

test "there's nothing to move when every van runs daily" {
  tab = open_tab("/")
  for van in ["Hill", "Coast", "Vale"] { run_daily(tab, van) }
  tab.click("Van days")
  expect tab.is_visible("Every van runs every day, so there's nothing to move.")
}

// This is the example in README.md.
test "the usual plan's best move leaves none to make, and is applied with a shorter pickup period" {
  set_time_limit(600s)
  move = "Move the Coast van from Monday to Saturday"
  tab = open_paused()
  tab.click("Van days")
  expect tab.is_visible("Tried 0 of 30 moves…")
  expect becomes_true(30s, () => tab.count(css(".advice li")) > 0)
  expect tab.texts(css(".advice li:first-child :is(strong, dl > :first-child dd)"))
    == [move, "9.0 days −0.2"]

  tab.click(move)
  expect becomes_true(30s, () => {
    tab.is_visible("None of the 30 moves helps. These are good days for this many runs.")
  })

  // This keeps the next change from starting a third search.
  tab.click("Recent weeks")
  tab.type("Pickup period", "7")
  wait(1s)
  expect ["unread", "wait", "unserved", "sets"].map(name => {
    tab.texts(css(".figure-{name} :is(.amount, .change)")).join(" ")
  }) == ["8.9 days −0.3", "10.3 days −1.2", "9.1% +2.5", "39 of 48 +2"]

  expect tab.texts(css(".draft-bar li"))
    == ["Coast van: Mon, Tue → Tue, Sat", "Pickup period: 10 days → 7 days"]

  tab.click("Apply")
  expect tab.count(css(".draft-bar")) == 0
  expect tab.texts(css(".route-sign.route-coast text:last-child")) == ["Tue, Sat"]
  skip(tab, days: 1)
  expect tab.texts(css(".day:last-child .mark"))[0] == "▼"
}
