import test_tabs { BrowserTab, css }
import ../sim/plan { usual_plan }
import ../sim/session { Session }
import ../steps { add_reader, open_line, open_paused, skip, start_over }

with test_tabs

test "the log has the highlights, or everything, with the newest first" {
  tab = open_line("Emma")
  add_reader(tab, "Ada")
  tab.click("Log")
  expect tab.count(css(".log li")) == 60 and tab.count(css(".log .badge")) == 60

  tab.click("Everything")
  expect tab.texts(css(".log li:first-child .sentence")) == ["Ada asks for Emma at Central."]
  expect tab.texts(css(".log li:first-child small")) == ["Mon, Jan 4, 8 am"]
}

test "following a copy lists only what happened to it, until that's stopped" {
  tab = open_line("Ulysses")
  add_reader(tab, "Molly")
  tab.click("Log")
  tab.click("Everything")
  tab.click(css(".log li:first-child button"))
  [name] = tab.texts(css(".side-panel h2")) else panic("there's one heading")
  expect name.starts_with("Ulysses #")
    and tab.texts(css(".side-panel hgroup p")) == ["On a pickup shelf"]

  skip(tab, weeks: 1)
  sentences = tab.texts(css(".sentence"))
  expect sentences[0] == "{name} is lent to Molly at Central."
    and sentences.all(it => it.contains(name))
  expect tab.texts(css(".side-panel hgroup p")) == ["Being read"]
  tab.click("Stop following")
  expect tab.count(css(".log li")) == 60
}

test "a copy's own log says when its promise ends" {
  tab = open_line("Ulysses")
  add_reader(tab, "Molly")
  tab.click(css(".chips .status-pickup_shelf"))
  expect tab.texts(css(".sentence"))[0].ends_with("is promised to Molly.")

  tab.click("Line")
  tab.click("Cancel request 1, for Molly")
  tab.click("Log")
  expect tab.texts(css(".side-panel hgroup p")) == ["Free on the shelf"]
  expect tab.texts(css(".sentence"))[0] == "Molly's request for Ulysses is canceled."
}

const show_older = "Show older"
const nine_weeks = "The log keeps nine weeks."

fn after_a_week() -> BrowserTab {
  tab = open_paused()
  skip(tab, weeks: 1)
  tab.click("Log")
  tab
}

fn shown(tab: BrowserTab) -> Int { tab.count(css(".log li")) }

test "Show older adds 60 entries until there are none, and another list starts again at 60" {
  set_time_limit(120s)
  tab = after_a_week()
  tab.click("Everything")
  expect shown(tab) == 60 and tab.has_text(css(".log li:last-child small"), "Jan 8")
  expect tab.is_visible(show_older) and not tab.is_visible(nine_weeks)
  tab.click(show_older)
  expect shown(tab) == 120

  for _ in 0..3 { tab.click(show_older) }
  pia = tab.texts(css(".sentence")).find("Pia Gill asks for My Ántonia at Old Quay.")
  expect pia is some(row) and tab.texts(css(".log small"))[row] == "Mon, Jan 4, 9 am"

  tab.click("Highlights")
  expect shown(tab) == 60
  while tab.is_visible(show_older) { tab.click(show_older) }
  expect tab.is_visible(nine_weeks)
}

type Listing = highlights | everything | one_copy

test "every entry that the session keeps can be read, once and in order, in each list that has it" {
  set_time_limit(300s)
  listing = each(Listing.all)
  tab = after_a_week()
  var session = Session(usual_plan)
  session.skip_days(7)
  if listing == :everything { tab.click("Everything") }
  if listing == :one_copy {
    // Each of these readers is promised the same copy, which gives it a long log of its own.
    tab.click("Ulysses")
    for _ in 0..31 {
      session.request(:ulysses, "Molly", :central)
      line = copy session.county.ledger(:ulysses).line
      session.cancel_request(:ulysses, line[line.size - 1].id)
      add_reader(tab, "Molly")
      tab.click("Cancel request {line.size}, for Molly")
    }
  }

  last_promised = session.log.last_where(it => it.event.what is :promised(_))?.event.item() else 0
  if listing == :one_copy {
    tab.click(css(".chips button:nth-child({last_promised + 1})"))
  }

  events = session.log.reversed().map(entry => entry.event).filter(event => match listing {
    :highlights => story.highlight(event) is not none
    :everything => true
    :one_copy => event.title == :ulysses and event.affects(last_promised)
  })

  expect events.size > 60
  for page in 1..events.size.ceil_div(60) {
    expect shown(tab) == 60 * page and not tab.is_visible(nine_weeks)
    expect tab.is_visible(show_older)
    tab.click(show_older)
  }

  expect tab.texts(css(".sentence")) == events.map(story.sentence)
  expect tab.is_visible(nine_weeks) and not tab.is_visible(show_older)
}

test "following a copy, stopping, and starting over each begin again at 60" {
  set_time_limit(120s)
  tab = after_a_week()
  tab.click("Everything")
  tab.click(show_older)
  tab.click("Everything")
  expect shown(tab) == 120
  tab.click(css(".log li:nth-child({first_to_follow(tab)}) button"))
  expect shown(tab) < 60 and tab.is_visible(nine_weeks)
  tab.click("Stop following")
  expect shown(tab) == 60

  for _ in 0..5 { tab.click(show_older) }
  start_over(tab)
  expect shown(tab) == 60
}

// The place of the newest entry that's about one copy.
fn first_to_follow(tab: BrowserTab) -> Int {
  1 + (tab.texts(css(".sentence")).find_where(it => it.contains("#")) else panic("copies move"))
}

test "the keyboard goes on from the first entry that was added, which stays as the clock runs" {
  set_time_limit(120s)
  tab = after_a_week()
  tab.resize(360, 740)
  tab.click("Everything")
  tab.focus(show_older)
  tab.press("enter")
  expect tab.is_focused(css(".log li:nth-child(61)"))
    and not tab.overflows_horizontally(css("html"))
  read_so_far = tab.texts(css(".sentence"))
  tab.press("w")
  expect shown(tab) > 240 and tab.texts(css(".sentence"))[shown(tab) - 120..] == read_so_far
  expect tab.is_focused(css(".log li:nth-last-child(60)"))
}

test "the keyboard keeps its place when the button goes" {
  set_time_limit(120s)
  tab = after_a_week()
  while tab.is_visible(show_older) {
    before = shown(tab)
    tab.focus(show_older)
    tab.press("enter")
    expect tab.is_focused(css(".log li:nth-child({before + 1})"))
  }
}
