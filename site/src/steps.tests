// Steps that the tests of the page share. One that needs a certain panel goes there, and then comes
// back to the panel that was open.
import test_tabs { BrowserTab, css, open_tab }

// It's 8 am on Monday, January 4. Tabs share their storage unless they name different browsers.
pub fn open_paused(browser: Str = "tab") -> BrowserTab {
  tab = open_tab("/", browser: browser)
  tab.click("Pause")
  tab
}

pub fn open_line(title: Str) -> BrowserTab {
  tab = open_paused()
  tab.click(title)
  tab
}

pub fn skip(tab: BrowserTab, weeks: Int = 0, days: Int = 0, hours: Int = 0) {
  for _ in 0..weeks { tab.click("Skip a week") }
  for _ in 0..days { tab.click("Skip a day") }
  for _ in 0..hours { tab.press_in("Plan", "h") }
}

pub fn start_over(tab: BrowserTab) {
  tab.click("How it works")
  tab.click("Start over from January 4")
}

// Returns the name of the panel that was open.
fn switch_to(tab: BrowserTab, panel: Str) -> Text {
  [was_open] =
    tab.texts(css(".side-panel [role=tab][aria-selected=true]")) else panic("one panel is open")
  tab.click(panel)
  was_open
}

// Moves one slider, and applies the draft.
pub fn apply(tab: BrowserTab, slider: Str, setting: Int) {
  was_open = switch_to(tab, "Plan")
  tab.type(slider, "{setting}")
  tab.click("Apply")
  tab.click(was_open)
}

// The set is for The Night Owls.
pub fn order_set(tab: BrowserTab, copies: Int, title: Str, branch: Str, days_ahead: Int) {
  was_open = switch_to(tab, "Clubs")
  tab.click("Order a set")
  tab.type("Title", title)
  tab.type("Branch", branch)
  tab.type("Copies", "{copies}")
  tab.type("Days until they meet", "{days_ahead}")
  tab.click("Order")
  tab.click(was_open)
}

pub fn call_off(tab: BrowserTab, title: Str, club: Str) {
  was_open = switch_to(tab, "Clubs")
  tab.click("Call off {title} for {club}")
  tab.click("Call it off")
  tab.click(was_open)
}

// The entries that have these words, newest first, on the first page of one of the log's lists.
pub fn logged(tab: BrowserTab, words: Str, list: Str = "Highlights") -> List<Text> {
  was_open = switch_to(tab, "Log")
  tab.click(list)
  sentences = tab.texts(css(".log .sentence")).filter(sentence => sentence.contains(words))
  tab.click(was_open)
  sentences
}

// Adds a reader to the open line.
pub fn add_reader(tab: BrowserTab, name: Str) {
  tab.type("Reader's name", name)
  tab.click("Request")
}

// What the open line says of a reader's or a club's copies. It's none if they aren't in it.
pub fn progress_of(tab: BrowserTab, name: Str) -> Text? {
  row = try tab.texts(css(".line strong")).find(name)
  tab.texts(css(".line .progress"))[row]
}

// What the open line says of their passes. It's none if they have none, or aren't in it.
pub fn passes_of(tab: BrowserTab, name: Str) -> Text? {
  row = try tab.texts(css(".line strong")).find(name)
  tab.texts(css(".line li:nth-child({row + 1}) .passes")).first().map(words => "{words}")
}

// How many copies the map's key gives for each status.
pub fn key_counts(tab: BrowserTab) -> List<Int> {
  tab.texts(css(".key strong")).map(text => text.to_int() else panic("it's a number"))
}
