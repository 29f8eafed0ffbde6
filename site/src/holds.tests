// A copy that waits on the pickup shelf, as the page shows it.
import test_tabs { css }
import ./steps { apply, open_line, progress_of, skip }

with test_tabs

test "a hold keeps its date, and a new pickup period is for the holds that begin after it" {
  set_time_limit(120s)
  (days, later_date) = each((3, "Fri, Jan 8"), (14, "Tue, Jan 19"))
  held = "#2 is ready, held until Sun, Jan 10"
  tab = open_line("My Ántonia")
  expect progress_of(tab, "Amir Ellis") == held
  apply(tab, "Pickup period", days)
  skip(tab, days: 2)
  expect progress_of(tab, "Amir Ellis") == held
  expect progress_of(tab, "Amir Park") == "#8 is ready, held until {later_date}"

  skip(tab, days: 4, hours: 4)
  expect progress_of(tab, "Amir Ellis") == held
  skip(tab, hours: 1)
  expect tab.texts(css(".now > *")) == ["Sun, Jan 10", "1 pm"]
  expect progress_of(tab, "Amir Ellis") is none
  tab.click("Log")
  expect tab.has_text(css(".log"), "Amir Ellis didn't come for My Ántonia #2")
}

test "holds that began under three pickup periods each keep their own date" {
  set_time_limit(120s)
  held = "#2 is ready, held until Sun, Jan 10"
  tab = open_line("My Ántonia")
  apply(tab, "Pickup period", 3)
  skip(tab, days: 2)
  apply(tab, "Pickup period", 14)
  skip(tab, days: 1)
  expect progress_of(tab, "Amir Ellis") == held
  expect progress_of(tab, "Amir Park") == "#8 is ready, held until Fri, Jan 8"

  skip(tab, days: 2)
  expect progress_of(tab, "Amir Ellis") == held
  expect progress_of(tab, "Ivo Park") == "#9 is ready, held until Fri, Jan 22"
}
