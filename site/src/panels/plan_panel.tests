import test_tabs { css, open_tab, wait }
import ../steps { skip }

with test_tabs

test "a van runs on the days that are chosen for it" {
  tab = open_tab("/")
  expect tab.texts(css(".route-vale [aria-pressed=true]")) == ["Tu", "Fr"]
  expect tab.count(css(".van.route-vale.parked")) == 1
  tab.click("Vale van on Monday")
  tab.click("Vale van on Tuesday")
  tab.click("Apply")
  expect tab.texts(css(".route-vale [aria-pressed=true]")) == ["Mo", "Fr"]
  expect tab.count(css(".van.route-vale.parked")) == 0
  skip(tab, days: 1)
  expect tab.count(css(".van.route-vale.parked")) == 1
}

test "a van's last day can't be taken away" {
  tab = open_tab("/")
  tab.click("Hill van on Monday")
  tab.click("Hill van on Thursday")
  expect tab.texts(css(".route-hill [aria-pressed=true]")) == ["Th"]
  expect tab.is_visible("The Hill van needs at least one day. Add another day first.")
}

test "the plan is kept after a reload, until it's put back" {
  tab = open_tab("/")
  expect tab.is_disabled("Back to the usual plan")
  tab.type("Pickup period", "1")
  tab.type("A reader may be passed over", "0")
  tab.type("Start gathering club sets", "28")
  tab.type("Borrowing limit", "1")
  tab.click("Vale van on Monday")
  tab.click("Apply")
  tab.reload()
  expect tab.texts(css(".route-vale [aria-pressed=true]")) == ["Mo", "Tu", "Fr"]
  expect tab.texts(css(".slider strong")) == ["1 day", "never", "28 days ahead", "1 copy"]
  tab.click("Back to the usual plan")
  expect tab.texts(css(".slider strong")) == ["10 days", "twice", "18 days ahead", "none"]
}

test "a plan that the first version of the page saved still opens" {
  tab = open_tab("/")
  tab.store(
    :local,
    "plan",
    `{"schedule":{"hill":["monday","thursday"],"coast":["sunday"],"vale":["monday","tuesday","friday"]},"pickup_days":4,"pass_limit":0,"gathering_days":28}`,
  )
  tab.reload()
  expect tab.texts(css(".route-sign text:last-child")) == ["Mon, Thu", "Sun", "Mon, Tue, Fri"]
  expect tab.texts(css(".slider strong")) == ["4 days", "never", "28 days ahead", "none"]
}

test "a plan that was saved before there was borrowing has none, and leaves nothing to apply" {
  tab = open_tab("/")
  tab.store(
    :local,
    "plan",
    `{"schedule":{"hill":["monday","thursday"],"coast":["monday","tuesday"],"vale":["tuesday","friday"]},"pickup_days":4,"pass_limit":2,"gathering_days":18}`,
  )
  tab.reload()
  expect tab.texts(css(".slider strong")) == ["4 days", "twice", "18 days ahead", "none"]
  expect not tab.is_visible("Apply")
}

test "a saved plan that would strand a branch is ignored" {
  tab = open_tab("/")
  tab.click("Hill van on Monday")
  tab.click("Apply")
  saved = tab.stored(:local, "plan") else panic("the plan was just saved")
  expect saved.contains(`["thursday"]`)
  tab.store(:local, "plan", saved.replace(`["thursday"]`, "[]"))
  tab.reload()
  expect tab.is_disabled("Back to the usual plan")
}

test "a saved plan whose days repeat, or are out of order, is ignored" {
  set_time_limit(120s)
  days = each(`["thursday","monday","thursday"]`, `["thursday","monday"]`)
  tab = open_tab("/")
  tab.type("Pickup period", "4")
  tab.click("Apply")
  saved = tab.stored(:local, "plan") else panic("the plan was just saved")
  expect saved.contains(`["monday","thursday"]`)
  tab.store(:local, "plan", saved.replace(`["monday","thursday"]`, days))
  tab.reload()
  tab.click("Pause")
  wait(1s)
  expect tab.texts(css(".figure-runs .amount")) == ["6"] and tab.value("Pickup period") == "10"
  expect tab.is_disabled("Back to the usual plan") and not tab.is_visible("Apply")
}

test "a change to the plan in one tab isn't lost to a change in another" {
  (first, second) = (open_tab("/"), open_tab("/"))
  first.click("Vale van on Monday")
  first.click("Apply")
  second.type("Pickup period", "4")
  second.click("Apply")
  first.reload()
  expect first.texts(css(".route-vale [aria-pressed=true]")) == ["Mo", "Tu", "Fr"]
  expect first.value("Pickup period") == "4"
}

test "the plan can still be changed when it can't be saved" {
  tab = open_tab("/")
  tab.set_storage_full(true)
  tab.type("Pickup period", "4")
  tab.click("Apply")
  skip(tab, days: 1)
  expect tab.texts(css(".slider strong"))[0] == "4 days" and not tab.is_visible("Apply")
  expect tab.has_text(css("body"), "couldn't be saved")
}
