// Whatever the pointer can pick in the picture, the keys can too.
import test_tabs { css }
import ./playing { build, draw, open_at, shown }

with test_tabs

test "the keys can read a piece's load" {
  tab = open_at("Otter Gap")
  draw(tab, (0.0, 0.0), (2.0, 0.0))
  draw(tab, (0.0, -2.0), (2.0, 0.0))
  draw(tab, (2.0, 0.0), (5.0, 0.0))
  build(tab)
  tab.press_in(css("#scene"), "down")
  expect shown(tab, ".reading") == "Beam 2 · 15.3 t push · 62%"

  // Enter doesn't draw or erase during a build.
  for key in "enter right enter".words() { tab.press(key) }
  expect shown(tab, "#cost") == "$2,070"
}
