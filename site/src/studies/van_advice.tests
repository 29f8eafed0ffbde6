import test_tabs { BrowserTab, becomes_true, css, open_tab, wait }
import ../rules/calendar { Weekday }
import ../steps { open_paused }

with test_tabs

fn run_daily(tab: BrowserTab, van: Str) {
  for day in Weekday.all {
    label = "{van} van on {day.label}"
    if tab.attribute(label, "aria-pressed") == "false" { tab.click(label) }
  }
}

// Only the coast van can be moved, which keeps the search short.
test "the best move comes first, and making it gives the year that it promised" {
  set_time_limit(180s)
  tab = open_paused()
  for van in ["Hill", "Vale"] { run_daily(tab, van) }
  tab.click("Van days")
  expect tab.is_visible("Tried 0 of 10 moves…")
  expect becomes_true(10s, () => tab.count(css(".advice li")) > 1)

  promised = tab.texts(css(".advice dl div:first-child dd"))
    .map(text => text.cut(' ').0.to_float() else panic("it starts with a number"))
  before = tab.texts(css(".figure-unread .amount"))[0].cut(' ').0.to_float()
    else panic("it starts with a number")
  expect promised.is_sorted() and promised.all(days => days < before)

  tab.click(css(".advice li:first-child button"))
  tab.click("Recent weeks")
  wait(1s)
  expect tab.texts(css(".figure-unread .amount")) == ["{promised[0].to_fixed(1)} days"]
  expect tab.texts(css(".figure-runs .amount")) == ["16"]
  expect tab.texts(css(".route-sign text:last-child")) == ["Mon, Thu", "Mon, Tue", "Tue, Fri"]
}

test "there's nothing to move when every van runs daily" {
  tab = open_tab("/")
  for van in ["Hill", "Coast", "Vale"] { run_daily(tab, van) }
  tab.click("Van days")
  expect tab.is_visible("Every van runs every day, so there's nothing to move.")
}
