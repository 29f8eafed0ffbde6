import test_tabs { BrowserTab, css, open_tab }

with test_tabs

// It's 8 am on Monday, January 4.
fn open_paused() -> BrowserTab {
  tab = open_tab("/")
  tab.click("Pause")
  tab
}

// How many copies are on a pickup shelf, and how many are being read.
fn shelved_and_read(tab: BrowserTab) -> List<Text> {
  tab.texts(css(".key .status-pickup_shelf strong, .key .status-being_read strong"))
}

test "dragging the pickup period to 1 and back, while the clock runs, clears no shelf" {
  tab = open_paused()
  tab.type("Pickup period", "1")
  tab.press_in("Plan", "h")
  tab.type("Pickup period", "10")
  expect shelved_and_read(tab) == ["12", "70"]
}

test "dragging gathering to 28 and back puts no club in line" {
  tab = open_paused()
  for days in ["28", "18"] { tab.type("Start gathering club sets", days) }
  tab.click("Clubs")
  expect tab.texts(css(".coming li:last-child :is(strong, .state)"))
    == ["The Windfalls", "Gathering starts Tue, Jan 5"]
}

test "the order of two clicks on the van days makes no difference to a club" {
  set_time_limit(120s)
  days: List<Str> = ["Thursday", "Wednesday"]
  var states = List<List<Text>>()
  for order in [days, days.reversed()] {
    tab = open_tab("/", browser: order[0])
    tab.click("Pause")
    for _ in 0..4 { tab.click("Skip a week") }
    for day in order { tab.click("Hill van on {day}") }
    tab.click("Clubs")
    states.push(tab.texts(css(".coming .state")))
  }

  expect states[0] == states[1]
}
