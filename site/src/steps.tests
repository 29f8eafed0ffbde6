// Steps that the tests of the page share.
import test_tabs { BrowserTab, css, open_tab }

// It's 8 am on Monday, January 4.
pub fn open_line(title: Str) -> BrowserTab {
  tab = open_tab("/")
  tab.click("Pause")
  tab.click(title)
  tab
}

pub fn skip(tab: BrowserTab, weeks: Int = 0, days: Int = 0, hours: Int = 0) {
  for _ in 0..weeks { tab.click("Skip a week") }
  for _ in 0..days { tab.click("Skip a day") }
  for _ in 0..hours { tab.press_in("Plan", "h") }
}

// Applies one setting, and goes back to Line.
pub fn apply(tab: BrowserTab, slider: Str, setting: Int) {
  tab.click("Plan")
  tab.type(slider, "{setting}")
  tab.click("Apply")
  tab.click("Line")
}

// Orders a set for The Night Owls, and goes back to Line.
pub fn order_set(tab: BrowserTab, copies: Int, title: Str, branch: Str, days_ahead: Int) {
  tab.click("Clubs")
  tab.click("Order a set")
  tab.type("Title", title)
  tab.type("Branch", branch)
  tab.type("Copies", "{copies}")
  tab.type("Days until they meet", "{days_ahead}")
  tab.click("Order")
  tab.click("Line")
}

// The log's highlights about a title, newest first. This goes back to Line afterward.
pub fn logged(tab: BrowserTab, title: Str) -> List<Text> {
  tab.click("Log")
  sentences = tab.texts(css(".log .sentence")).filter(sentence => sentence.contains(title))
  tab.click("Line")
  sentences
}

// What the open line says of a reader's or a club's copies. It's none if they aren't in it.
pub fn progress_of(tab: BrowserTab, name: Str) -> Text? {
  row = try tab.texts(css(".line strong")).find(name)
  tab.texts(css(".line .progress"))[row]
}
