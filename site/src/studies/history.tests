import test_tabs { css, role, wait }
import ../sim/plan { Plan, usual_plan }
import ../sim/session { Session }
import ../steps { apply, open_paused, skip }
import ./drawn { is_drawn_at }

with test_tabs

test "the newest column is yesterday, and the figures cover the last 28 days" {
  tab = open_paused()
  days = copy Session(usual_plan).days
  hours = days[62].tally.hours.map(total => F64(total) / 24.0)
  expect tab.count(css(".day")) == 63
  expect tab.attribute(css(".day:last-child"), "aria-label")
    == "Sun, Jan 3: {hours[5].to_fixed(0)} being read, {hours[4].to_fixed(0)} free, {hours[..4].sum().to_fixed(0)} held up"
  for status in Status.all {
    expect is_drawn_at(tab, ".day:last-child .status-{status.name}", hours[Int(status)] / 1.5)
  }

  recent = days[35..].map(record => record.tally)
  unread = F64(recent.sum(day => day.hours[..4].sum())) / 24.0
    / F64(recent.sum(day => day.reader_loans + day.club_loans))
  figures = tab.texts(css(".recent-figures dd"))
  expect figures[0] == "{unread.to_fixed(1)} days"

  // Only the Lamplighters' meeting falls outside December 7 to January 3.
  expect figures[4] == "{recent.sum(day => day.sets_complete)} of 3"
}

test "the scale grows to fit the outside copies, and every day is drawn to it" {
  set_time_limit(120s)
  tab = open_paused()
  expect tab.texts(css(".scale span")) == ["150", "100", "50", "0"]
  tab.type("Borrowing limit", "24")
  tab.type("Start gathering club sets", "9")
  tab.click("Apply")
  skip(tab, weeks: 5)
  expect tab.texts(css(".scale span")) == ["180", "120", "60", "0"]

  var twin = Session(usual_plan)
  twin.adopt(Plan { ..usual_plan, borrowing_limit: 24, gathering_days: 9 })
  twin.skip_days(35)
  for (column, index) in [(".day:last-child", 62), (".scale + .day", 0)] {
    hours = twin.days[index].tally.hours.map(total => F64(total) / 24.0)
    expect (hours.sum() > 150.5) == (index == 62)
    expect tab.attribute(css(column), "aria-label") is some(words)
      and words.ends_with(
        ": {hours[5].to_fixed(0)} being read, {hours[4].to_fixed(0)} free, {hours[..4].sum().to_fixed(0)} held up"
      )
    for status in Status.all {
      expect is_drawn_at(tab, "{column} .status-{status.name}", hours[Int(status)] / 1.8)
    }
  }
}

test "a day is marked if the plan was changed on it, or a set fell short" {
  tab = open_paused()
  apply(tab, "Pickup period", 5)
  tab.click("Clubs")
  tab.click("Order a set")
  tab.type("Days until they meet", "1")
  tab.click("Order")
  skip(tab, days: 1)
  expect tab.texts(css(".day:last-child .mark")) == ["▼", ""]
  skip(tab, days: 1)
  expect tab.texts(css(".day:last-child .mark")) == ["", "○"]
}

test "each day's numbers can be read with the keyboard" {
  tab = open_paused()
  tab.press_in("Recent weeks", "tab")
  tab.press("tab")
  for (key, date) in [("left", "Sat, Jan 2"), ("home", "Mon, Nov 2"), ("right", "Tue, Nov 3")] {
    tab.press(key)
    wait(1s)
    expect tab.texts(role(:tooltip)).map(text => "{text.cut(':').0}") == [date]
  }
}

test "choosing the setting that's already in use doesn't mark the day" {
  tab = open_paused()
  tab.click("Passing over")
  tab.click(css(".setting[aria-pressed=true]"))
  expect not tab.is_visible("Apply")
  tab.click("Recent weeks")
  skip(tab, days: 1)
  expect tab.texts(css(".day:last-child .mark")) == ["", ""]
}
