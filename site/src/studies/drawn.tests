// Reads the sizes of a chart's parts back from the page.
import test_tabs { BrowserTab, css }

// Whether an element's height or width is this percentage, to within rounding.
pub fn is_drawn_at(tab: BrowserTab, selector: Str, percent: F64) -> Bool {
  style = tab.attribute(css(selector), "style") else panic("a chart's part has a style")
  (_, some(size)) = style.cut(':') else panic("the style sets a size")
  drawn = size.cut('%').0.trim().to_float() else panic("the size is a percentage")
  (drawn - percent).abs() < 0.01
}
