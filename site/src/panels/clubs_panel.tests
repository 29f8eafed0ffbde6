import test_tabs { BrowserTab, css, open_tab, wait }
import ../steps { apply, call_off, logged, open_paused, order_set, skip }

with test_tabs

fn open_form() -> BrowserTab {
  tab = open_paused()
  tab.click("Clubs")
  tab.click("Order a set")
  tab
}

test "the regular clubs are listed by date, with what has been gathered" {
  tab = open_tab("/")
  tab.click("Clubs")
  expect tab.texts(css(".coming .date"))
    == ["Thu, Jan 7", "Wed, Jan 13", "Tue, Jan 19", "Sat, Jan 23"]
  expect tab.texts(css(".coming .state"))[0] == "All 12 have arrived"
  expect tab.texts(css(".coming .state"))[3] == "Gathering starts Tue, Jan 5"

  harbor = ".coming li:nth-child(2)"
  (arrived, coming) = (tab.count(css("{harbor} .arrived")), tab.count(css("{harbor} .on-way")))
  expect tab.texts(css("{harbor} .state")) == ["{arrived} arrived, {coming} on the way"]
}

test "each coming set has its last day to borrow, by the van days in force" {
  tab = open_paused()
  tab.click("Vale van on Saturday")
  tab.click("Clubs")
  expect tab.texts(css(".last-day")) == [
    "Last day to borrow: Mon, Jan 4", "Last day to borrow: Sat, Jan 9",
    "Last day to borrow: Sat, Jan 16", "Last day to borrow: Tue, Jan 19",
  ]

  tab.click("Apply")
  skip(tab, days: 1)
  expect tab.texts(css(".last-day")) == [
    "Too late to borrow",
    "Last day to borrow: Sat, Jan 9",
    "Last day to borrow: Sat, Jan 16",
    "Last day to borrow: Wed, Jan 20",
  ]
}

test "a set that will be gathered after its last day to borrow says so in place of the day" {
  set_time_limit(120s)
  tab = open_paused()
  tab.click("Clubs")
  apply(tab, "Start gathering club sets", 3)
  expect tab.texts(css(".coming li:last-child :is(strong, .state)"))
    == ["The Windfalls", "Gathering starts Wed, Jan 20"]
  expect tab.texts(css(".last-day")) == [
    "Last day to borrow: Mon, Jan 4", "Last day to borrow: Sat, Jan 9",
    "Last day to borrow: Sat, Jan 16", "Gathering starts too late to borrow",
  ]

  apply(tab, "Start gathering club sets", 4)
  expect tab.texts(css(".last-day"))[3] == "Last day to borrow: Tue, Jan 19"
}

test "gathering is said to start too late only until the last day to borrow has gone" {
  set_time_limit(120s)
  tab = open_paused()
  tab.click("Clubs")
  apply(tab, "Start gathering club sets", 3)
  skip(tab, weeks: 2, days: 1)
  windfalls = css(".coming li:nth-child(2) :is(strong, .last-day)")
  expect tab.texts(windfalls) == ["The Windfalls", "Gathering starts too late to borrow"]
  skip(tab, days: 1)
  expect tab.texts(css(".coming li:first-child :is(strong, .last-day)"))
    == ["The Windfalls", "Too late to borrow"]
}

test "a set that's ordered in good time is gathered and handed out" {
  tab = open_form()
  tab.type("Title", "Ulysses")
  tab.type("Copies", "4")
  tab.type("Days until they meet", "13")
  expect tab.is_visible("Sun, Jan 17")
  tab.click("Order")
  expect tab.texts(css(".coming strong"))[2] == "The Night Owls"

  skip(tab, weeks: 2)
  expect tab.texts(css(".recent li:first-child p > *"))
    == ["The Night Owls", "Sun, Jan 17", "Ulysses", "The set was complete"]
}

test "a dozen copies of a busy title can't be found by tomorrow" {
  tab = open_form()
  tab.type("Days until they meet", "1")
  tab.click("Order")
  skip(tab, days: 2)
  short = 12 - tab.count(css(".recent li:first-child .arrived"))
  expect short > 6 and tab.texts(css(".recent li:first-child .state")) == ["{short} copies short"]
}

test "a form with a mistake in it can't be sent" {
  set_time_limit(120s)
  (field, text) = each(
    ("Club", " "),
    ("Copies", "13"),
    ("Copies", ""),
    ("Days until they meet", "0"),
    ("Days until they meet", "soon"),
  )
  tab = open_form()
  expect not tab.is_disabled("Order")
  tab.type(field, text)
  tab.press_in(field, "enter")
  expect tab.is_disabled("Order")
  tab.click("Cancel")
  expect tab.count(css(".coming li")) == 4
}

test "calling off a set asks first" {
  tab = open_tab("/")
  tab.click("Clubs")
  tab.click("Call off Emma for Harbor Readers")
  tab.click("Keep it")
  expect tab.count(css(".coming li")) == 4
  tab.click("Call off Emma for Harbor Readers")
  tab.click("Call it off")
  expect tab.texts(css(".coming strong")) == ["The Lamplighters", "The Dog-Ears", "The Windfalls"]
}

test "calling off a set says so if the club has met while the question was open" {
  set_time_limit(120s)
  tab = open_tab("/")
  tab.click("Clubs")
  tab.click("Call off Moby-Dick for The Lamplighters")
  wait(21s)
  tab.click("Call it off")
  expect tab.is_visible("It's too late to call off Moby-Dick for The Lamplighters, who have met.")
}

fn open_borrowing_five() -> BrowserTab {
  tab = open_paused()
  apply(tab, "Borrowing limit", 5)
  tab.click("Clubs")
  tab
}

test "a set that's ordered two days ahead is too late to borrow for" {
  tab = open_borrowing_five()
  order_set(tab, 12, "Emma", "Central", 2)
  expect tab.texts(css(".coming li:first-child :is(strong, .last-day)"))
    == ["The Night Owls", "Too late to borrow"]
  expect tab.count(css(".on-order, .from-outside")) == 0
}

test "a set borrows up to the limit, and calling it off leaves that room to the next" {
  set_time_limit(120s)
  tab = open_borrowing_five()
  order_set(tab, 12, "Emma", "Stonegate", 3)
  order_set(tab, 4, "Jane Eyre", "Fernhill", 3)
  expect tab.texts(css(".coming .state"))[1..3]
    == ["5 on order, 7 still to find", "4 still to find"]
  expect tab.texts(css(".from-outside")) == ["5 from outside"] and tab.count(css(".on-order")) == 5

  call_off(tab, "Emma", "The Night Owls")
  expect tab.texts(css(".coming .state"))[1] == "4 on order"
  skip(tab, days: 4)
  expect tab.texts(css(".recent li:first-child p > *"))
    == ["The Night Owls", "Thu, Jan 7", "Jane Eyre", "The set was complete", "4 from outside"]
}

test "once every set is called off, Clubs says that none is waiting, and the log has each" {
  set_time_limit(120s)
  tab = open_paused()
  tab.click("Clubs")
  sets: List<(Str, Str)> = [
    ("Moby-Dick", "The Lamplighters"), ("Emma", "Harbor Readers"), ("Jane Eyre", "The Dog-Ears"),
    ("Cranford", "The Windfalls"),
  ]
  for (title, club) in sets {
    expect not tab.is_visible("No club is waiting for a set.")
    call_off(tab, title, club)
  }

  expect tab.is_visible("No club is waiting for a set.")
  expect logged(tab, "is called off")
    == sets.reversed().map(((title, club)) => "The set of {title} for {club} is called off.")
}
