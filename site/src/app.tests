import test_tabs { css, open_tab, role, wait }
import ./sim/status { Status }
import ./steps { apply, key_counts, open_paused, skip, start_over }

with test_tabs

test "the clock runs from the start, skips the night, and stops when it's paused" {
  tab = open_tab("/")
  expect tab.texts(css(".now > *")) == ["Mon, Jan 4", "8 am"]
  wait(5600ms)
  expect tab.texts(css(".now > *")) == ["Tue, Jan 5", "9 am"]
  tab.click("Pause")
  wait(5s)
  expect tab.texts(css(".now > *")) == ["Tue, Jan 5", "9 am"]

  tab.click("Fast")
  tab.click("Run")
  wait(400ms)
  expect tab.texts(css(".now > *")) == ["Tue, Jan 5", "noon"]
}

test "skipping keeps the hour, and every copy stays on the map" {
  tab = open_tab("/")
  skip(tab, weeks: 1, days: 1)
  expect tab.texts(css(".now > *")) == ["Tue, Jan 12", "8 am"]
  expect tab.count(css(".map .book")) == 150
}

test "the key counts what the map draws, and it adds up to every copy" {
  tab = open_tab("/")
  wait(1600ms)
  counts = key_counts(tab)
  expect counts.sum() == 150 and counts.all(count => count > 0)
  expect counts == Status.all.map(status => tab.count(css(".book.is-{status.name}")))
}

test "the keys run the clock, except while a name is being typed" {
  tab = open_tab("/")
  for key in ["h", "d", "w"] { tab.press(key) }
  wait(2s)
  expect tab.texts(css(".now > *")) == ["Tue, Jan 12", "9 am"]
  tab.click("Line")
  tab.press_in("Reader's name", "w")
  expect tab.texts(css(".now > *")) == ["Tue, Jan 12", "9 am"]
  tab.press_in("Emma", "p")
  expect tab.is_visible("Pause")
}

test "starting over goes back to the first day, and keeps the plan" {
  tab = open_paused()
  apply(tab, "Pickup period", 4)
  skip(tab, weeks: 1)
  start_over(tab)
  expect tab.texts(css(".now > *")) == ["Mon, Jan 4", "8 am"] and tab.value("Pickup period") == "4"
  expect not tab.is_visible("Apply")
}

test "every panel and study fits a phone" {
  set_time_limit(120s)
  tab = open_paused()
  tab.resize(360, 740)
  for name in [
    "Line", "Clubs", "Log", "Plan", "Van days", "Passing over", "Borrowing", "Every copy",
    "Recent weeks",
  ] {
    tab.click(name)
    expect not tab.overflows_horizontally(css("html"))
  }
}

// The map's books are left out, since each has a chip in its title's line.
test "everything that has a tooltip can take the keyboard's focus" {
  set_time_limit(120s)
  tab = open_paused()
  tabs = tab.texts(role(:tab))
  expect tabs.size == 11
  for name in tabs {
    tab.click(name)
    expect tab.count(css("[data-tip]:not(button, [tabindex], .book)")) == 0
  }
}

test "the county waits while the page is hidden" {
  tab = open_tab("/")
  tab.hide()
  wait(10s)
  tab.show()
  wait(600ms)
  expect tab.texts(css(".now > *")) == ["Mon, Jan 4", "9 am"]
}

test "nothing that someone clicks or types breaks the page" {
  set_time_limit(300s)
  tab = open_tab("/")
  tab.run_random_steps(40)
}
