// Steps that the tests of the page share.
import test_tabs { BrowserTab, css, open_tab }

// It's 8 am on Monday, January 4.
pub fn open_line(title: Str) -> BrowserTab {
  tab = open_tab("/")
  tab.click("Pause")
  tab.click(title)
  tab
}

pub fn skip(tab: BrowserTab, weeks: Int = 0, days: Int = 0, hours: Int = 0) {
  for _ in 0..weeks { tab.click("Skip a week") }
  for _ in 0..days { tab.click("Skip a day") }
  for _ in 0..hours { tab.press_in("Plan", "h") }
}

// Applies one setting, and goes back to Line.
pub fn apply(tab: BrowserTab, slider: Str, setting: Int) {
  tab.click("Plan")
  tab.type(slider, "{setting}")
  tab.click("Apply")
  tab.click("Line")
}

// What the open line says of a reader's or a club's copies. It's none if they aren't in it.
pub fn progress_of(tab: BrowserTab, name: Str) -> Text? {
  row = try tab.texts(css(".line strong")).find(name)
  tab.texts(css(".line .progress"))[row]
}
