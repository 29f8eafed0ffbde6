// Rushing a request, as each part of the page shows it.
import test_tabs { BrowserTab, css, wait }
import ./sim/catalog { Title }
import ./steps {
  apply, call_off, logged, open_line, order_set, passes_of, progress_of, skip, start_over,
}

with test_tabs

fn offering_rush(tab: BrowserTab) -> List<Text> { tab.texts(css(".line li:has(.rush) .place")) }

fn marked(tab: BrowserTab) -> List<Text> { tab.texts(css(".line li:has(.rushed) strong")) }

fn progress(tab: BrowserTab) -> List<Text> { tab.texts(css(".line .progress")) }

// An eighth reader joins this title's line before 5 pm on the first day.
const antonia = "My Ántonia"
const rush_ivo = "Rush request 7, for Ivo Park"
const unrush_ivo = "Unrush request 7, for Ivo Park"
const no_copy = "No copy yet"
const twelve_is_coming = "#12 is at Millbrook, due Tue, Jan 5"

test "a rushed reader gets the next copy, which takes the mark off and leaves the year alone" {
  set_time_limit(120s)
  tab = open_line(antonia)
  expect offering_rush(tab) == ["5", "6", "7"] and marked(tab).is_empty()
  before = progress(tab)
  tab.click(rush_ivo)
  expect marked(tab) == ["Ivo Park"] and progress(tab) == before and not tab.is_visible("Apply")
  expect logged(tab, antonia)[0] == "Ivo Park's request for My Ántonia is marked as rushed."

  skip(tab, hours: 9)
  expect progress(tab)[4..] == [no_copy, no_copy, twelve_is_coming, no_copy]
  expect marked(tab).is_empty() and offering_rush(tab) == ["5", "6", "8"]
  expect logged(tab, antonia)[0]
    == "My Ántonia #12, due at Central on Jan 5, is promised to Ivo Park. The request was rushed, so that passes over Uma Bell and Mae Tran."

  tab.click("Plan")
  wait(1s)
  expect tab.texts(css(".news-rush")) == ["Rush"]
  expect tab.texts(css(".figure-unread .amount, .figure-sets .amount")) == ["9.2 days", "37 of 48"]
}

test "of two rushed readers, the one who asked first comes first, though marked second" {
  set_time_limit(120s)
  tab = open_line(antonia)
  tab.click(rush_ivo)
  tab.click("Rush request 6, for Mae Tran")
  skip(tab, hours: 9)
  expect progress(tab)[4..] == [no_copy, twelve_is_coming, no_copy, no_copy]
    and marked(tab) == ["Ivo Park"]
}

test "a mark that's taken off again changes nothing but the log" {
  set_time_limit(120s)
  tab = open_line(antonia)
  tab.click(rush_ivo)
  tab.click(unrush_ivo)
  expect marked(tab).is_empty()
    and logged(tab, antonia)[..2] == [
      "Ivo Park's request for My Ántonia is no longer rushed.",
      "Ivo Park's request for My Ántonia is marked as rushed.",
    ]

  skip(tab, hours: 9)
  expect progress(tab)[4..] == [twelve_is_coming, no_copy, no_copy, no_copy]
}

test "a rushed reader comes before a club that isn't in its last week" {
  set_time_limit(120s)
  tab = open_line("Jane Eyre")
  expect offering_rush(tab) == ["11"] and progress(tab)[2].ends_with("3 still to find")
  tab.click("Rush request 11, for Amir Moss")
  skip(tab, days: 3, hours: 2)
  expect marked(tab) == ["Amir Moss"]
  skip(tab, hours: 1)
  expect logged(tab, "Jane Eyre")[0]
    == "Jane Eyre #16, due at Highmoor on Jan 11, is promised to Amir Moss. The request was rushed, so that passes over The Dog-Ears."
  expect tab.texts(css(".line li:not(:has(button)) .progress"))[0].ends_with("3 still to find")
}

test "a rushed reader comes before a nearby one, and the log gives the rush as the reason" {
  set_time_limit(120s)
  (is_rushed, outcome) = each(
    (
      true,
      "due at Gull Point on Jan 11, is promised to Dara Ellis. The request was rushed, or the copy would have gone to someone else.",
    ),
    (
      false,
      "already at Central, is promised to Sam Abara. That saves a van trip, and passes over Dara Ellis.",
    ),
  )
  tab = open_line("Dracula")
  skip(tab, days: 2)
  if is_rushed { tab.click("Rush request 6, for Dara Ellis") }
  skip(tab, hours: 9)
  expect logged(tab, "Dracula")[0] == "Dracula #15, {outcome}"
}

test "a club in its last week comes before a rushed reader, who stays marked" {
  set_time_limit(120s)
  tab = open_line(antonia)
  order_set(tab, 2, antonia, "Central", 5)
  tab.click(rush_ivo)
  expect offering_rush(tab) == ["5", "6", "7"]
  skip(tab, hours: 9)
  expect progress(tab)[4..] == [no_copy, no_copy, no_copy, "1 on the way, 1 still to find", no_copy]
  expect marked(tab) == ["Ivo Park"]
}

test "a mark outlasts Apply, and the new limit on passing over stops the rush" {
  set_time_limit(120s)
  tab = open_line(antonia)
  tab.click(rush_ivo)
  apply(tab, "A reader may be passed over", 0)
  skip(tab, hours: 9)
  expect logged(tab, antonia)[0].ends_with("but the limit on passing over forbids it.")
  expect progress(tab)[4..] == [twelve_is_coming, no_copy, no_copy, no_copy]
    and marked(tab) == ["Ivo Park"]
}

test "a mark isn't saved, and doesn't outlast Start over or a reload" {
  set_time_limit(120s)
  tab = open_line(antonia)
  tab.click(rush_ivo)
  start_over(tab)
  expect marked(tab).is_empty()

  tab.click(rush_ivo)
  expect marked(tab) == ["Ivo Park"] and tab.stored_keys(:local).is_empty()
  tab.reload()
  tab.click(antonia)
  expect marked(tab).is_empty() and offering_rush(tab) == ["5", "6", "7"]
}

test "the keyboard puts a mark on and takes it off, on a phone, and keeps its place" {
  set_time_limit(120s)
  tab = open_line(antonia)
  tab.resize(360, 740)
  tab.focus("Cancel request 6, for Mae Tran")
  for key in ["tab", "enter"] { tab.press(key) }
  expect marked(tab) == ["Ivo Park"] and tab.is_focused(unrush_ivo)
  expect not tab.overflows_horizontally(css("html"))
    and not tab.overflows_horizontally(css(".line"))
  tab.press("space")
  expect marked(tab).is_empty() and tab.is_focused(rush_ivo)

  // The button goes when the copy is promised, and leaves the focus on the line.
  tab.press("enter")
  for _ in 0..9 { tab.press("h") }
  expect offering_rush(tab) == ["5", "6", "8"] and tab.is_focused(css(".line"))
}

const once = "Passed over 1 of 2 times"

test "a rush doesn't send away the copy that its reader would have had at once" {
  set_time_limit(120s)
  tab = open_line("Passing")
  skip(tab, weeks: 8, days: 2)
  order_set(tab, 2, "Passing", "Gull Point", 3)
  tab.click("Rush request 15, for Cal Young")
  call_off(tab, "Passing", "Harbor Readers")

  expect progress_of(tab, "Cal Young") == "#10 is ready, held until Sat, Mar 13"
  expect marked(tab).is_empty()
  expect progress_of(tab, "Dara Quinn") is some(words) and words.ends_with("due Tue, Mar 9")
  expect passes_of(tab, "Dara Quinn") == once and passes_of(tab, "Nia Gill") == once
  expect progress_of(tab, "The Night Owls") == "All 2 have arrived"
}

test "a rush doesn't cost a club in its last week a copy, and its reader stays marked" {
  set_time_limit(120s)
  tab = open_line("Passing")
  skip(tab, weeks: 3, days: 5)
  order_set(tab, 2, "Passing", "Fernhill", 1)
  tab.click("Rush request 10, for Dara Ellis")
  tab.click(css(".line li:first-child button.icon"))

  expect progress_of(tab, "The Night Owls") == "1 arrived, 1 still to find"
  expect progress_of(tab, "Gus Khan") is some(words) and words.starts_with("#4 is ready")
  expect progress_of(tab, "Dara Ellis") == no_copy and passes_of(tab, "Dara Ellis") == once
  expect marked(tab) == ["Dara Ellis"]
  tab.click("Passing #9: held for a club")
  expect tab.texts(css(".sentence"))[0].contains("is promised to The Night Owls")
}

// What each marked row says of its rush.
fn rush_words(tab: BrowserTab) -> List<Text> { tab.texts(css(".line .rushed > *")) }

test "a rushed row says who is at the limit, until the limit is raised" {
  set_time_limit(120s)
  tab = open_line("Kidnapped")
  skip(tab, days: 4)
  tab.click("Rush request 7, for Jun Tran")
  expect rush_words(tab)
    == ["Rushed", "Held up by the limit: Amir Okoro can't be passed over again"]
  expect not tab.has_text(css(".line li:nth-child(6)"), "Held up")

  apply(tab, "A reader may be passed over", 3)
  expect rush_words(tab) == ["Rushed"] and marked(tab) == ["Jun Tran"]
}

test "someone at the limit whose copy is on the way isn't said to hold up a rush" {
  set_time_limit(120s)
  tab = open_line(antonia)
  tab.click(rush_ivo)
  expect passes_of(tab, "Amir Park") == "Passed over 2 of 2 times" and rush_words(tab) == ["Rushed"]
  skip(tab, hours: 9)
  expect progress_of(tab, "Ivo Park") == twelve_is_coming
}

// Who each row would name if it were rushed, by what the rows ahead of it show.
fn first_at_limit(tab: BrowserTab, limit: Int) -> List<Text?> {
  var names = List<Text?>(), found: Text? = none
  for row, name in tab.texts(css(".line strong")) {
    names.push(found)
    words = progress(tab)[row]
    is_at_limit = limit == 0 or tab.count(css(".line li:nth-child({row + 1}) .at-limit")) == 1
    if found is none and is_at_limit and (words == no_copy or words.ends_with("still to find")) {
      found = name
    }
  }

  names
}

test "in every line, a rushed row names the first ahead who lacks a copy and is at the limit" {
  set_time_limit(300s)
  limit = each(0, 1, 2)
  tab = open_line(antonia)
  skip(tab, days: 4)
  if limit != 2 { apply(tab, "A reader may be passed over", limit) }
  var held_up = 0
  for title in Title.all {
    if tab.texts(css(".side-panel h2")) != [title.label] { tab.click(title.label) }
    for row, name in first_at_limit(tab, limit) {
      li = ".line li:nth-child({row + 1})"
      can_rush = tab.count(css("{li} .rush")) == 1
      expect not tab.has_text(css(li), "Held up")
      if not can_rush { continue }

      tab.click(css("{li} .rush"))
      expect tab.texts(css("{li} .rushed > *")) == match name {
        some(ahead) => ["Rushed", "Held up by the limit: {ahead} can't be passed over again"]
        none => ["Rushed"]
      }

      if name is not none { held_up += 1 }
    }
  }

  expect held_up > 0
}
