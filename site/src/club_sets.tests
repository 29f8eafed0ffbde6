// A set that's still short in its club's last week, as the page shows it.
import test_tabs
import ./steps { logged, open_line, order_set, progress_of, skip }

with test_tabs

const owls = "The Night Owls"

test "a copy that's returned at the club's branch goes to the member who has none" {
  set_time_limit(120s)
  tab = open_line("Passing")
  skip(tab, weeks: 2, days: 6)
  order_set(tab, 3, "Passing", "Fernhill", 9)
  skip(tab, days: 5, hours: 2)
  expect progress_of(tab, owls) == "1 arrived, 1 on the way, 1 still to find"

  skip(tab, hours: 1)
  expect logged(tab, "Passing", list: "Everything")[0]
    == "Passing #9, already at Fernhill, is promised to {owls}."
  expect progress_of(tab, owls) == "2 arrived, 1 on the way"
  expect progress_of(tab, "Bea Voss") is some(words) and words.starts_with("#11 ")
  expect progress_of(tab, "Raj Diaz") == "No copy yet"

  skip(tab, days: 4, hours: 6)
  expect logged(tab, "Passing").has("All 3 copies of Passing are handed out to {owls}.")
}

test "a club that's short keeps the copies that are on the way, and its set is complete" {
  set_time_limit(120s)
  antonia = "My Ántonia"
  tab = open_line(antonia)
  order_set(tab, 3, antonia, "Old Quay", 7)
  skip(tab, days: 3, hours: 9)
  promises = logged(tab, antonia, list: "Everything")
    .filter(sentence => sentence.contains("promised to {owls}"))
  expect promises[0].starts_with("{antonia} #13,") and not promises[0].contains("in place of")

  skip(tab, days: 4)
  lent = logged(tab, antonia, list: "Everything")
    .filter(sentence => sentence.contains("is lent to {owls}"))
  expect lent.sorted() == [12, 13, 3].map(it => "{antonia} #{it} is lent to {owls} at Old Quay.")
  expect logged(tab, antonia).has("All 3 copies of {antonia} are handed out to {owls}.")
}
