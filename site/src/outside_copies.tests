// One borrowed copy, as each part of the page shows it.
import test_tabs { BrowserTab, css, wait }
import ./steps { apply, key_counts, open_paused, skip, start_over }

with test_tabs

const walden = "Walden (outside #1)"

// It's 8 am on Monday, February 1. The Lamplighters meet on Thursday, and were one Walden short.
fn with_walden_ordered() -> BrowserTab {
  tab = open_paused()
  skip(tab, weeks: 4)
  apply(tab, "Borrowing limit", 6)
  tab
}

fn marked(tab: BrowserTab) -> Text? {
  book = css(".book:has(.outside-mark)")
  if tab.count(book) == 0 { none } else { tab.attribute(book, "data-tip") }
}

test "an outside copy is on the map and in the key from its delivery until it leaves" {
  set_time_limit(120s)
  tab = with_walden_ordered()
  expect key_counts(tab).sum() == 150 and marked(tab) is none
  skip(tab, days: 3)
  expect key_counts(tab) == [14, 0, 13, 27, 26, 71] and tab.count(css(".book")) == 151
  expect marked(tab) == "{walden}: waiting for a van"

  for (days, hours, now, status) in [
    (0, 1, "Thu, Feb 4 9 am", "on a van"),
    (0, 4, "Thu, Feb 4 1 pm", "held for a club"),
    (0, 4, "Thu, Feb 4 5 pm", "being read"),
    (16, 0, "Sat, Feb 20 5 pm", "waiting for a van"),
    (1, 8, "Mon, Feb 22 3 pm", "on a van"),
  ] {
    skip(tab, days: days, hours: hours)
    expect tab.texts(css(".now > *")).join(" ") == now
    expect tab.count(css(`.book[data-tip="` + "{walden}: {status}" + `"] .outside-mark`)) == 1
    expect key_counts(tab).sum() == 150 + tab.count(css(".outside-mark"))
  }

  skip(tab, hours: 2)
  expect tab.count(css(`.book[data-tip^="Walden (outside"]`)) == 0
}

test "an outside copy can be followed from its order until after it has gone" {
  set_time_limit(120s)
  tab = with_walden_ordered()
  tab.click("Log")
  expect tab.texts(css(".log li:first-child :is(.badge, .sentence)")) == [
    "Outside copy",
    "{walden} is ordered for The Lamplighters, and is due at Highmoor on Feb 4.",
  ]

  tab.click("Follow {walden}")
  expect tab.texts(css(".side-panel hgroup > *")) == [walden, "On order"]
  skip(tab, days: 3)
  expect tab.texts(css(".side-panel hgroup p")) == ["Waiting for a van"]
  expect tab.count(css(".book:has(.outside-mark) .halo")) == 1
  skip(tab, weeks: 3)
  expect tab.texts(css(".side-panel hgroup p")) == ["No longer borrowed"]
  expect tab.texts(css(".sentence"))[0] == "{walden} leaves the county from Central."
  expect tab.count(css(".sentence")) == 9

  start_over(tab)
  expect not tab.is_visible("Stop following")
}

test "an outside copy's log empties nine weeks after it has gone" {
  set_time_limit(120s)
  tab = with_walden_ordered()
  tab.click("Log")
  tab.click("Follow {walden}")
  skip(tab, weeks: 12)
  expect tab.texts(css(".now strong")) == ["Mon, Apr 26"]
  expect tab.texts(css(".log small"))
    == ["Mon, Feb 22, 5 pm", "Mon, Feb 22, 5 pm", "Mon, Feb 22, 3 pm"]
  expect tab.texts(css(".sentence"))[0] == "{walden} leaves the county from Central."

  skip(tab, days: 1)
  expect tab.count(css(".log li")) == 0
  expect tab.is_visible("Nothing has happened to it for nine weeks.")
}

test "an outside copy that's in the county has a row in the table, and a chip in its line" {
  set_time_limit(120s)
  tab = with_walden_ordered()
  tab.click("Walden")
  tab.click("Every copy")
  tab.type(css(".studies input[type=search]"), "outside")
  wait(1s)
  expect not tab.is_visible(walden) and tab.count(css(".chips button")) == 14

  skip(tab, days: 3)
  expect tab.texts(css("tbody td"))
    == [walden, "Waiting for a van", "Central", "The Lamplighters at Highmoor", "0"]
  tab.click(css(".chips button", text: "◆1"))
  expect tab.texts(css(".side-panel h2")) == [walden]
}

// What Clubs says of the first set that's coming, or of the last that has met.
fn first_set(tab: BrowserTab, list: Str) -> List<Text> {
  tab.click("Clubs")
  tab.texts(css(".{list} li:first-child :is(strong, .state, .last-day, .from-outside)"))
}

fn members_copies(tab: BrowserTab) -> List<Text> {
  tab.click("Walden")
  tab.texts(css(".line .borrowed"))
}

test "Clubs counts a set's outside copies, and Line says whose each is, and when it's due" {
  set_time_limit(120s)
  tab = with_walden_ordered()
  expect first_set(tab, "coming") == [
    "The Lamplighters",
    "10 arrived, 1 on the way, 1 on order",
    "Last day to borrow: Mon, Feb 1",
    "1 from outside",
  ]
  expect tab.count(css(".coming .on-order")) == 1
  expect members_copies(tab) == ["Member 12: outside #1 is on order, due Thu, Feb 4"]

  skip(tab, days: 3)
  expect first_set(tab, "coming")[1..]
    == ["10 arrived, 2 on the way", "Too late to borrow", "1 from outside"]
  expect members_copies(tab) == ["Member 12: outside #1 is at Central, due Thu, Feb 4"]
  skip(tab, hours: 1)
  expect tab.texts(css(".line .borrowed"))
    == ["Member 12: outside #1 is on the Hill van, due Thu, Feb 4"]
  skip(tab, hours: 4)
  expect tab.texts(css(".line .borrowed")) == ["Member 12: outside #1 has arrived"]
  skip(tab, hours: 4)
  expect first_set(tab, "recent") == ["The Lamplighters", "The set was complete", "1 from outside"]
}

test "moving the van that an order needs cancels it, and the set falls short" {
  set_time_limit(120s)
  tab = with_walden_ordered()
  for day in ["Wednesday", "Thursday"] { tab.click("Hill van on {day}") }
  tab.click("Apply")
  tab.click("Log")
  expect tab.is_visible("The order for {walden} is canceled.")
  expect first_set(tab, "coming")
    == ["The Lamplighters", "10 arrived, 1 on the way, 1 still to find", "Too late to borrow"]
  skip(tab, days: 4)
  expect first_set(tab, "recent") == ["The Lamplighters", "1 copy short"]
}
