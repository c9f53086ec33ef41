// These read the drawing of a build back, and compare it with what should be there.
import test_tabs { BrowserTab, css, open_tab }
import ./playing { build, draw, open_at, shown }

with test_tabs

// The numbers in a path or a transform, to the nearest half a square, since the bridge sags. In the
// picture, y points down.
fn squares(tab: BrowserTab, selector: Str, attribute: Str) -> List<F64> {
  text = (tab.attribute(css(selector), attribute) else "").replace("(", " ").replace(")", " ")
  text.words().list().filter_map(word => word.to_float()).map(n => (n / 20.0).round() / 2.0)
}

test "the ring of blame is on the piece that failed" {
  tab = open_tab("/")
  build(tab)
  expect squares(tab, ".culprit", "d") == [4.0, 0.0, 6.0, 0.0]
  expect squares(tab, ".crane", "transform") == [5.0, 0.0, 0.0]
}

test "members stand where they were drawn, glow by their strain, and are fitted by the hook" {
  tab = open_at("Otter Gap")
  draw(tab, (0.0, 0.0), (2.0, 0.0))
  draw(tab, (0.0, -2.0), (2.0, 0.0))
  draw(tab, (2.0, 0.0), (5.0, 0.0))
  build(tab)
  expect squares(tab, ".member.beam path", "d") == [0.0, 2.0, 2.0, 0.0]
  expect squares(tab, ".crane", "transform") == [2.0, 0.0, 0.0]
  expect squares(tab, ".hook", "transform") == [1.5, 0.0]

  // A full glow is 16 wide, and the strains are 25%, 62% and nothing.
  widths = [1, 2, 3].map(n => tab.attribute(css(".glow > :nth-child({n})"), "stroke-width") else "")
  expect widths == ["4", "9.92", "0"]
}

test "the catalog gives each piece's price and strength" {
  tab = open_tab("/")
  expect shown(tab, ".entry strong")
    == "Deck · $150 a meter | Beam · $100 a meter | Stay · $30 a meter"
  for (kind, tonnes) in [("deck", 45), ("beam", 40), ("stay", 35)] {
    expect tab.has_text(css(".entry.{kind}"), "Bears {tonnes} t")
  }
}
