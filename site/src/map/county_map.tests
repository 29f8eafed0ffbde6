import test_tabs { becomes_true, css, open_tab }
import ../sim/plan { usual_plan }
import ../sim/session { Session }
import ../steps { open_line, open_paused, skip }

with test_tabs

test "the signs give each van's days, and each club's date and progress" {
  tab = open_tab("/")
  tab.click("Vale van on Sunday")
  for day in ["Friday", "Saturday"] { tab.click("Coast van on {day}") }
  tab.click("Apply")
  expect tab.texts(css(".route-sign text:last-child"))
    == ["Mon, Thu", "4 days a week", "Tue, Fri, Sun"]

  tab.click("Clubs")
  arrived = List.filled_by(3, row => tab.count(css(".coming li:nth-child({row + 1}) .arrived")))
  expect tab.texts(css(".club-flag")) == [
    "Club Jan 19 · {arrived[2]}/8",
    "Club Jan 7 · {arrived[0]}/12",
    "Club Jan 13 · {arrived[1]}/12",
  ]
}

test "opening a title's line dims the rest, and draws a line for each copy that's on its way" {
  tab = open_tab("/")
  expect tab.count(css(".book.dimmed")) == 0
  tab.click("Emma")
  expect tab.count(css(".book.dimmed")) == 150 - 18

  ledger = copy Session(usual_plan).county.ledger(:emma)
  on_the_way = ledger.line.count(
    request => request.promise is some(promise)
      and ledger.items[promise.item].place != :branch(request.branch)
  )
  expect on_the_way > 0 and tab.count(css(".promise")) == on_the_way
  without = tab.texts(css(".map .waiting"))
    .sum(text => text.cut(' ').0.to_int() else panic("it starts with a number"))
  expect without > 0 and without == ledger.line.count(request => request.promise is none)
}

test "clicking a copy follows it" {
  tab = open_paused()
  tab.click(css(`.book[data-tip^="Walden #3:"]`))
  expect tab.texts(css(".side-panel h2")) == ["Walden #3"]
  expect tab.count(css(".halo")) == 1 and tab.count(css(`.book[data-tip^="Walden #3:"] .halo`)) == 1
}

test "a highlight is pointed out on the map, and then goes" {
  tab = open_tab("/")
  tab.click("Log")
  expect becomes_true(30s, () => tab.count(css(".news")) > 0)
  expect tab.texts(css(".news")).has(tab.texts(css(".log .badge"))[0])
  expect becomes_true(30s, () => tab.count(css(".news")) == 0)
}

test "a traveling copy's line ends at its reader's branch" {
  tab = open_tab("/")
  tab.click("Emma")
  ledger = copy Session(usual_plan).county.ledger(:emma)
  for branch in Branch.all {
    door = layout.site(branch)
    coming = ledger.line.count(request => {
      request.branch == branch
        and request.promise is some(promise)
        and ledger.items[promise.item].place != :branch(branch)
    })

    expect tab.count(
      css(`.promise[d$=" ` + "{door.x.to_fixed(0)} {(door.y + 14.0).to_fixed(0)}" + `"]`)
    ) == coming
  }
}

test "each branch where readers have no copy is tagged with how many" {
  tab = open_line("Kidnapped")
  skip(tab, days: 4)
  expect tab.count(css(".map .waiting")) == 2
  for (branch, count) in [(Branch.willowford, 2), (:millbrook, 1)] {
    door = layout.site(branch)
    place = "translate({door.x.to_fixed(0)} {(door.y + 75.0).to_fixed(0)})"
    expect tab.texts(css(`.waiting[transform="` + place + `"]`)) == ["{count} without a copy"]
  }
}
