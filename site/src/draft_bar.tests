import test_tabs { BrowserTab, css }
import ./steps { apply, open_paused }

with test_tabs

fn change_every_setting(tab: BrowserTab) {
  for van_day in ["Hill van on Sunday", "Coast van on Monday", "Vale van on Wednesday"] {
    tab.click(van_day)
  }

  tab.type("Borrowing limit", "24")
  tab.type("Start gathering club sets", "28")
  tab.type("A reader may be passed over", "0")
  tab.type("Pickup period", "1")
}

test "each setting that differs is named, with the value in force and then the draft's" {
  tab = open_paused()
  expect tab.count(css(".draft-bar")) == 0
  tab.type("Pickup period", "1")
  expect tab.is_visible("Draft, not in force")
  expect tab.texts(css(".draft-bar li")) == ["Pickup period: 10 days → 1 day"]

  change_every_setting(tab)
  expect tab.texts(css(".draft-bar li")) == [
    "Hill van: Mon, Thu → Mon, Thu, Sun",
    "Coast van: Mon, Tue → Tue",
    "Vale van: Tue, Fri → Tue, Wed, Fri",
    "Pickup period: 10 days → 1 day",
    "A reader may be passed over: twice → never",
    "Start gathering club sets: 18 days ahead → 28 days ahead",
    "Borrowing limit: none → 24 copies",
  ]
}

test "a draft is compared with the plan in force, and not with the usual one" {
  tab = open_paused()
  apply(tab, "Pickup period", 4)
  tab.click("Back to the usual plan")
  expect tab.texts(css(".draft-bar li")) == ["Pickup period: 4 days → 10 days"]
  tab.click("Discard")
  expect tab.value("Pickup period") == "4" and tab.count(css(".draft-bar")) == 0
}

test "the draft stays in view on every panel and study, even on a phone with a toast showing" {
  set_time_limit(180s)
  (width, height) = each((1280, 720), (360, 640))
  tab = open_paused()
  tab.resize(width, height)
  change_every_setting(tab)
  tab.click("Coast van on Tuesday")
  toast = tab.bounding_box(css(".toast"))
  expect toast.y >= 0.0 and toast.y + toast.height <= tab.bounding_box(css(".draft-bar")).y

  for name in ["Line", "Clubs", "Log", "Plan", "Passing over", "Every copy", "Recent weeks"] {
    tab.click(name)
    bar = tab.bounding_box(css(".draft-bar"))
    expect bar.x >= 0.0 and bar.x + bar.width <= F64(width)
    expect bar.y >= F64(height) * 0.65 and bar.y + bar.height <= F64(height)
    expect not tab.overflows_horizontally(css(".draft-bar"))
  }

  tab.click("Apply")
  expect tab.count(css(".draft-bar")) == 0
}

test "no control moves when the draft's bar appears" {
  tab = open_paused()
  before = tab.bounding_boxes(css(".plan button, [role=tab]"))
  tab.click("Hill van on Thursday")
  expect tab.is_visible("Apply") and tab.bounding_boxes(css(".plan button, [role=tab]")) == before
}

test "the notice that a plan couldn't be saved doesn't cover the next draft" {
  tab = open_paused()
  tab.resize(360, 640)
  tab.set_storage_full(true)
  apply(tab, "Pickup period", 4)
  tab.type("Pickup period", "5")
  notice = tab.bounding_box(css("#notices"))
  expect tab.has_text(css("#notices"), "couldn't be saved")
  expect notice.y >= 0.0 and notice.y + notice.height <= tab.bounding_box(css(".draft-bar")).y
}
