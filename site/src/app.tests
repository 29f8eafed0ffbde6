import test_tabs { css, open_tab, wait }

with test_tabs

test "the clock runs from the start, skips the night, and stops when it's paused" {
  tab = open_tab("/")
  expect tab.texts(css(".now > *")) == ["Mon, Jan 4", "8 am"]
  wait(5600ms)
  expect tab.texts(css(".now > *")) == ["Tue, Jan 5", "9 am"]
  tab.click("Pause")
  wait(5s)
  expect tab.texts(css(".now > *")) == ["Tue, Jan 5", "9 am"]

  tab.click("Fast")
  tab.click("Run")
  wait(400ms)
  expect tab.texts(css(".now > *")) == ["Tue, Jan 5", "noon"]
}

test "skipping keeps the hour, and every copy stays on the map" {
  tab = open_tab("/")
  tab.click("Skip a day")
  tab.click("Skip a week")
  expect tab.texts(css(".now > *")) == ["Tue, Jan 12", "8 am"]
  expect tab.count(css(".map .book")) == 150
}
