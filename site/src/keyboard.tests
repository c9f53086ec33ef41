// Whatever the pointer can pick in the picture, the keys can too.
import test_tabs { BrowserTab, css }
import ./playing { bracket, build, draw, open_at, shown }

with test_tabs

test "the keys can read a piece's load" {
  tab = bracket()
  build(tab)
  tab.press_in(css("#scene"), "down")
  expect shown(tab, ".reading") == "Beam 2 · 15.3 t push · 62%"

  // Enter doesn't draw or erase during a build.
  for key in "enter right enter".words() { tab.press(key) }
  expect shown(tab, "#cost") == "$2,070"
}

// Six pieces, crowded into little more than a square.
fn crossed_braces() -> BrowserTab {
  tab = open_at("Otter Gap")
  draw(tab, (0.0, 0.0), (1.0, 0.0))
  draw(tab, (0.0, 0.0), (0.0, 1.0))
  draw(tab, (0.0, -2.0), (1.0, 0.0))
  draw(tab, (0.0, 0.0), (1.0, 1.0))
  draw(tab, (1.0, 0.0), (1.0, 1.0))
  draw(tab, (0.0, 1.0), (1.0, 0.0))
  tab
}

fn picked(tab: BrowserTab) -> Text { tab.attribute(css(".picked"), "d") else "" }

test "the left and right keys come to every piece, to number it, erase it or read its load" {
  set_time_limit(120s)
  tab = crossed_braces()
  mode = each("Number", "Erase", "Build")
  if mode == "Build" { build(tab) } else { tab.click(mode) }
  tab.focus(css("#scene"))
  for _ in 0..10 { tab.press("left") }

  var found = Set<Text>()
  for _ in 0..10 {
    // The pen is never lost in the open, however long a key is held.
    expect tab.count(css(".reading, .picked")) == 1
    found.add(if mode == "Build" { shown(tab, ".reading") } else { picked(tab) })
    tab.press("right")
  }

  expect found.size == 6
}
