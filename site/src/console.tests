import random { Rng }
import test_tabs { BrowserTab, css, open_tab }
import ./rules/calendar { Weekday }
import ./rules/network { Route }
import ./sim/dials { Dial }

with test_tabs

// It's 8 am on Monday, January 4.
fn open_paused() -> BrowserTab {
  tab = open_tab("/")
  tab.click("Pause")
  tab
}

// How many copies are on a pickup shelf, and how many are being read.
fn shelved_and_read(tab: BrowserTab) -> List<Text> {
  tab.texts(css(".key .status-pickup_shelf strong, .key .status-being_read strong"))
}

test "dragging the pickup period to 1 and back, while the clock runs, clears no shelf" {
  tab = open_paused()
  tab.type("Pickup period", "1")
  tab.press_in("Plan", "h")
  tab.type("Pickup period", "10")
  expect shelved_and_read(tab) == ["12", "70"]
}

test "dragging gathering to 28 and back puts no club in line" {
  tab = open_paused()
  for days in ["28", "18"] { tab.type("Start gathering club sets", days) }
  tab.click("Clubs")
  expect tab.texts(css(".coming li:last-child :is(strong, .state)"))
    == ["The Windfalls", "Gathering starts Tue, Jan 5"]
}

test "the order of two clicks on the van days makes no difference to a club" {
  set_time_limit(120s)
  days: List<Str> = ["Thursday", "Wednesday"]
  var states = List<List<Text>>()
  for order in [days, days.reversed()] {
    tab = open_tab("/", browser: order[0])
    tab.click("Pause")
    for _ in 0..4 { tab.click("Skip a week") }
    for day in order { tab.click("Hill van on {day}") }
    tab.click("Clubs")
    states.push(tab.texts(css(".coming .state")))
  }

  expect states[0] == states[1]
}

// All that the page says of the running county.
fn county_on_show(tab: BrowserTab) -> List<Text> {
  var shown = tab.texts(css(".county, .map text"))
  for panel in ["Line", "Clubs", "Log"] {
    tab.click(panel)
    if panel == "Log" { tab.click("Everything") }
    shown += tab.texts(css(".side-panel"))
  }

  tab.click("Plan")
  tab.click("Recent weeks")
  shown + tab.texts(css(".studies"))
}

// Uses one of the plan's controls. "Move it" needs a long search, so it's in van_advice.tests.
fn fiddle(tab: BrowserTab, edit rng: Rng) {
  match rng.below(8) {
    0..=2 => tab.click("{Route.all[rng.below(3)].label} van on {Weekday.all[rng.below(7)].label}")
    3..=5 => {
      dial = Dial.all[rng.below(3)]
      tab.type(dial.label, "{dial.least + rng.below(dial.most - dial.least + 1)}")
    }
    6 => {
      tab.click(["Pickup periods", "Passing over", "Club sets"][rng.below(3)])
      tab.click(css(".setting:nth-of-type({1 + rng.below(7)})"))
    }
    else => if tab.is_enabled("Back to the usual plan") { tab.click("Back to the usual plan") }
  }
}

test "whatever is tried, the county runs as if nothing had been, and nothing is saved" {
  set_time_limit(180s)
  (tab, untouched) = (open_paused(), open_tab("/", browser: "another"))
  untouched.click("Pause")
  var rng = random.new(1)
  for _ in 0..6 {
    for _ in 0..10 { fiddle(tab, edit rng) }
    for it in [tab, untouched] { it.click("Skip a day") }
    expect county_on_show(tab) == county_on_show(untouched)
    expect tab.stored_keys(:local).is_empty()
  }
}
