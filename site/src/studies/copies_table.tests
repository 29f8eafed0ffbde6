import test_tabs { css, wait }
import ../steps { open_line }

with test_tabs

test "a copy that's promised to a new reader can be found by their name, and followed" {
  tab = open_line("Ulysses")
  tab.type("Reader's name", "Molly")
  tab.type("Pickup branch", "Gull Point")
  tab.click("Request")
  progress = tab.texts(css(".line li:last-child .progress"))
  (number, _) = progress[0].cut(' ')

  tab.click("Every copy")
  tab.type(css(".studies input[type=search]"), "Molly")
  wait(1s)
  expect tab.texts(css("tbody td")).first_items(4)
    == ["Ulysses {number}", "On a pickup shelf", "Gull Point", "Molly at Gull Point"]
  expect tab.count(css("tbody tr")) == 1
  tab.click("Ulysses {number}")
  expect tab.texts(css(".side-panel h2")) == ["Ulysses {number}"]
}
