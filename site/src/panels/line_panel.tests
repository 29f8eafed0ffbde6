import test_tabs { css, open_tab }
import ../sim/plan { usual_plan }
import ../sim/session { Session }
import ../sim/status { Status }
import ../steps { apply, open_line, passes_of, skip }

with test_tabs

test "a title's line lists its readers in order, with their passes" {
  tab = open_line("Emma")
  line = copy Session(usual_plan).county.ledger(:emma).line
  readers = line.filter(request => request.seat is none)
  expect tab.texts(css("li:has(button) .who strong")) == readers.map(request => request.reader)
  expect tab.texts(css(".cover[aria-pressed=true] small")) == ["{line.size} in line"]

  passes = readers.map(request => request.passed_over).filter(count => count > 0)
  expect not passes.is_empty()
  expect tab.texts(css("li:has(button) .passes"))
    == passes.map(count => "Passed over {count} of 2 times")

  apply(tab, "A reader may be passed over", 0)
  expect tab.texts(css(".passes")).all(text => text.ends_with("before the limit was lowered"))
}

test "a club has one row, with one count of its passes" {
  tab = open_line("Emma")
  expect tab.texts(css(".line li:not(:has(button)) strong")) == ["Harbor Readers"]
  expect tab.texts(css(".line li:not(:has(button)) .passes")) == ["Passed over 2 of 2 times"]
  expect tab.count(css(".line li:not(:has(button)) .at-limit")) == 1
}

test "a new reader joins at the back, once, and can cancel" {
  tab = open_line("Ulysses")
  before = tab.texts(css(".who strong"))
  place = Session(usual_plan).county.ledger(:ulysses).line.size + 1

  tab.type("Reader's name", "  Molly Bloom ")
  tab.type("Pickup branch", "Gull Point")
  tab.press_in("Reader's name", "enter")
  tab.press_in("Reader's name", "enter")
  expect tab.texts(css(".who strong")) == before + ["Molly Bloom"]
  expect tab.is_visible("Molly Bloom is number {place} in line for Ulysses.")
  expect tab.texts(css(".line li:last-child small")) == ["Gull Point, since Jan 4"]
  expect tab.has_text(css(".line li:last-child .progress"), "is ready, held until Thu, Jan 14")

  tab.click("Cancel request {place}, for Molly Bloom")
  expect tab.texts(css(".who strong")) == before
}

test "a blank name can't be added, and a second click on a cover closes its line" {
  tab = open_tab("/")
  tab.click("Walden")
  tab.type("Reader's name", "   ")
  expect tab.is_disabled("Request")
  tab.click("Walden")
  expect tab.is_visible("A year on this plan")
}

test "each copy's chip agrees with the map, and follows that copy" {
  tab = open_tab("/")
  tab.click("Emma")
  for status in Status.all {
    expect tab.count(css(".chips .status-{status.name}"))
      == tab.count(css(".book.is-{status.name}:not(.dimmed)"))
  }

  tab.click(css(".chips button", text: "18"))
  expect tab.texts(css(".side-panel h2")) == ["Emma #18"]
}

test "a double click cancels only one request" {
  tab = open_line("Emma")
  before = tab.count(css(".line li"))
  tab.double_click(css(".line li:nth-last-child(2) button.icon"))
  expect tab.count(css(".line li")) == before - 1
}

test "a count of passes is shown against the limit in force, unless it's already over that" {
  set_time_limit(120s)
  tab = open_line("My Ántonia")
  apply(tab, "A reader may be passed over", 1)
  expect passes_of(tab, "Amir Ellis") == "Passed over 1 of 1 time"
  expect passes_of(tab, "Amir Park") == "Passed over 2 times before the limit was lowered"

  apply(tab, "A reader may be passed over", 3)
  expect passes_of(tab, "Amir Ellis") == "Passed over 1 of 3 times"
  expect passes_of(tab, "Amir Park") == "Passed over 2 of 3 times"
}

test "a title that nobody is waiting for says so, on its cover and in its line" {
  tab = open_line("Ulysses")
  skip(tab, days: 4)
  expect tab.texts(css(".cover[aria-pressed=true] > *")) == ["Ulysses", "No line"]
  expect tab.is_visible("Nobody is waiting for Ulysses.") and tab.count(css(".line li")) == 0
}
