import test_tabs { css }
import ../steps { open_paused }

with test_tabs

test "every title fits its cover, clear of the spine and the edge, at any width" {
  set_time_limit(120s)
  tab = open_paused()

  // After the phones come the narrowest windows for each larger layout.
  for width in [360, 320, 390, 470, 775, 1200] {
    tab.resize(width, 740)
    covers = tab.bounding_boxes(css(".cover"))
    expect covers.size == 10
    for part in ["strong", "small"] {
      for index, words in tab.bounding_boxes(css(".cover {part}")) {
        cover = covers[index]
        expect words.x >= cover.x + 6.0 and words.x + words.width <= cover.x + cover.width - 2.0
      }
    }

    // A title of one word isn't broken to make it fit.
    titles = tab.bounding_boxes(css(".cover strong"))
    expect titles[Int(Title.kidnapped)].height == titles[Int(Title.emma)].height
  }
}
