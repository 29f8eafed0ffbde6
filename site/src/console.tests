import random { Rng }
import test_tabs { BrowserTab, css, wait }
import ./rules/calendar { Weekday }
import ./rules/network { Route }
import ./sim/dials { Dial }
import ./steps { open_paused, skip }

with test_tabs

// How many copies are on a pickup shelf, and how many are being read.
fn shelved_and_read(tab: BrowserTab) -> List<Text> {
  tab.texts(css(".key .status-pickup_shelf strong, .key .status-being_read strong"))
}

test "a short pickup period is tried on the year, and clears no shelf while the clock runs" {
  set_time_limit(120s)
  tab = open_paused()
  tab.type("Pickup period", "1")
  wait(1s)
  expect tab.texts(css(".figure-unread .amount, .figure-sets .amount")) == ["7.8 days", "47 of 48"]
  skip(tab, hours: 1)
  expect shelved_and_read(tab) == ["12", "70"]

  tab.click("Discard")
  wait(1s)
  expect tab.texts(css(".slider strong"))[0] == "10 days" and tab.value("Pickup period") == "10"
  expect tab.texts(css(".figure-unread .amount")) == ["9.2 days"] and not tab.is_visible("Apply")
  expect shelved_and_read(tab) == ["12", "70"]
}

test "a short pickup period clears no shelf when it's applied, and outlasts a reload" {
  set_time_limit(120s)
  tab = open_paused()
  tab.type("Pickup period", "1")
  tab.click("Apply")
  skip(tab, hours: 1)
  expect shelved_and_read(tab) == ["12", "70"]
  tab.click("Log")
  for reader in ["Amir Ellis", "Cal Frost"] {
    expect not tab.has_text(css(".log"), "{reader} didn't come")
  }

  tab.reload()
  expect tab.texts(css(".slider strong"))[0] == "1 day" and not tab.is_visible("Apply")
}

test "dragging gathering to 28 and back puts no club in line" {
  tab = open_paused()
  tab.click("Clubs")
  before = tab.texts(css(".side-panel li"))
  for days in ["28", "18"] {
    tab.click("Plan")
    tab.type("Start gathering club sets", days)
    tab.click("Clubs")
    expect tab.texts(css(".coming li:last-child :is(strong, .state)"))
      == ["The Windfalls", "Gathering starts Tue, Jan 5"]
    expect tab.texts(css(".side-panel li")) == before and tab.is_visible("Apply") == (days == "28")
  }

  skip(tab, days: 1)
  expect tab.texts(css(".day:last-child .mark")) == ["", ""]
}

test "the order of two clicks on the van days makes no difference to a club" {
  set_time_limit(120s)
  days: List<Str> = ["Thursday", "Wednesday"]
  var states = List<List<Text>>()
  for order in [days, days.reversed()] {
    tab = open_paused(browser: order[0])
    skip(tab, weeks: 4)
    for day in order { tab.click("Hill van on {day}") }
    expect tab.texts(css(".route-sign.route-hill text:last-child")) == ["Mon, Thu"]
    tab.click("Apply")
    expect tab.texts(css(".route-sign.route-hill text:last-child")) == ["Mon, Wed"]
    tab.click("Clubs")
    states.push(tab.texts(css(".coming .state")))
    expect tab.texts(css(".coming li:first-child :is(strong, .state)"))
      == ["The Lamplighters", "10 arrived, 1 on the way, 1 still to find"]
    skip(tab, days: 4)
    expect tab.texts(css(".recent li:first-child :is(strong, .state)"))
      == ["The Lamplighters", "1 copy short"]
  }

  expect states[0] == states[1]
}

test "starting over keeps the draft out of force, and a reload drops it" {
  set_time_limit(120s)
  tab = open_paused()
  tab.type("Pickup period", "1")
  skip(tab, days: 1)
  steps.start_over(tab)
  expect shelved_and_read(tab) == ["12", "70"]
  expect tab.value("Pickup period") == "1" and tab.is_visible("Apply")
  tab.reload()
  expect tab.value("Pickup period") == "10" and not tab.is_visible("Apply")
}

// All that the page says of the running county.
fn county_on_show(tab: BrowserTab) -> List<Text> {
  var shown = tab.texts(css(".county, .map text"))
  for panel in ["Line", "Clubs", "Log"] {
    tab.click(panel)
    if panel == "Log" { tab.click("Everything") }
    shown += tab.texts(css(".side-panel"))
  }

  tab.click("Plan")
  tab.click("Recent weeks")
  shown + tab.texts(css(".studies"))
}

fn van_day(route: Route, day: Weekday) -> Text { "{route.label} van on {day.label}" }

// Uses one of the plan's controls. "Move it" needs a long search, so it's in van_advice.tests.
fn fiddle(tab: BrowserTab, edit rng: Rng) {
  match rng.below(8) {
    0..=2 => tab.click(van_day(Route.all[rng.below(3)], Weekday.all[rng.below(7)]))
    3..=5 => {
      dial = Dial.all[rng.below(Dial.all.size)]
      tab.type(dial.label, "{dial.least + rng.below(dial.most - dial.least + 1)}")
    }
    6 => {
      tab.click(["Pickup periods", "Passing over", "Club sets", "Borrowing"][rng.below(4)])
      tab.click(css(".setting:nth-of-type({1 + rng.below(7)})"))
    }
    else => if tab.is_enabled("Back to the usual plan") { tab.click("Back to the usual plan") }
  }
}

test "whatever is tried, the county runs as if nothing had been, and nothing is saved" {
  set_time_limit(180s)
  (tab, untouched) = (open_paused(), open_paused(browser: "another"))
  var rng = random.new(1)
  for _ in 0..6 {
    for _ in 0..10 { fiddle(tab, edit rng) }
    for it in [tab, untouched] { skip(it, days: 1) }
    expect county_on_show(tab) == county_on_show(untouched)
    expect tab.stored_keys(:local).is_empty()
  }
}

test "what Apply does depends on the finished draft, and not on the steps that made it" {
  set_time_limit(180s)
  (roundabout, direct) = (open_paused(), open_paused(browser: "another"))
  var rng = random.new(2)
  for _ in 0..4 {
    for _ in 0..15 { fiddle(roundabout, edit rng) }
    for dial in Dial.all { direct.type(dial.label, roundabout.value(dial.label)) }

    // The new days come first, so that no van is left with none.
    for wanted in ["true", "false"] {
      for label in Route.all.flat_map(route => Weekday.all.map(day => van_day(route, day))) {
        if roundabout.attribute(label, "aria-pressed") != wanted { continue }
        if direct.attribute(label, "aria-pressed") != wanted { direct.click(label) }
      }
    }

    for tab in [roundabout, direct] {
      tab.click("Apply")
      skip(tab, days: 1)
    }

    expect county_on_show(roundabout) == county_on_show(direct)
    expect roundabout.stored(:local, "plan") == direct.stored(:local, "plan")
  }
}

const dropped = "Another tab applied a plan, so your draft was dropped."

test "a draft stays in its own tab, and is dropped when another tab applies a plan" {
  set_time_limit(120s)
  (first, second) = (open_paused(), open_paused())
  first.click("Vale van on Monday")
  expect second.texts(css(".route-vale [aria-pressed=true]")) == ["Tu", "Fr"]
  expect not second.is_visible("Apply") and first.is_visible("Apply")

  second.type("Pickup period", "4")
  second.click("Apply")
  wait(10m)
  expect first.texts(css(".slider strong"))[0] == "4 days"
  expect first.texts(css(".route-vale [aria-pressed=true]")) == ["Tu", "Fr"]
  expect first.is_visible(dropped) and not first.is_visible("Apply")
  expect not second.is_visible(dropped)
}

test "a tab with no draft follows another tab's plan, and has nothing to say" {
  set_time_limit(120s)
  (first, second) = (open_paused(), open_paused())
  second.click("Vale van on Monday")
  second.click("Apply")
  expect first.texts(css(".route-sign.route-vale text:last-child")) == ["Mon, Tue, Fri"]
  expect first.texts(css(".route-vale [aria-pressed=true]")) == ["Mo", "Tu", "Fr"]
  expect not first.is_visible(dropped) and not first.is_visible("Apply")
}

test "of two tabs that each have a draft, the one that's applied is saved, whole and alone" {
  set_time_limit(120s)
  (first, second) = (open_paused(), open_paused())
  first.type("Pickup period", "4")
  second.type("Pickup period", "7")
  first.click("Hill van on Sunday")
  second.type("A reader may be passed over", "0")
  first.click("Apply")
  expect second.is_visible(dropped)
  first.reload()
  for tab in [first, second] {
    expect tab.texts(css(".slider strong")) == ["4 days", "twice", "18 days ahead", "none"]
    expect tab.texts(css(".route-sign.route-hill text:last-child")) == ["Mon, Thu, Sun"]
  }
}
