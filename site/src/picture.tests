// These read the drawing of a build back, and compare it with what should be there.
import test_tabs { BrowserTab, css, open_tab }
import ./playing { aim, answer_at, bracket, build, click_at, draw, go_to, open_at, shown, step_row }

with test_tabs

// The numbers in a path or a transform, to the nearest half a square, since the bridge sags. In the
// picture, y points down.
fn squares(tab: BrowserTab, selector: Str, attribute: Str) -> List<F64> {
  text = (tab.attribute(css(selector), attribute) else "").replace("(", " ").replace(")", " ")
  text.words().list().filter_map(word => word.to_float()).map(n => (n / 20.0).round() / 2.0)
}

test "the ring of blame is on the piece that failed" {
  tab = open_tab("/")
  build(tab)
  expect squares(tab, ".culprit", "d") == [4.0, 0.0, 6.0, 0.0]
  expect squares(tab, ".crane", "transform") == [5.0, 0.0, 0.0]
  expect tab.attribute(css(".chart rect[x='20.1']"), "height") == "100"

  // A stage earlier, the same deck is standing and sound.
  tab.type("Stage", "19")
  expect tab.count(css(".member")) == 13 and tab.count(css(".culprit")) == 0
}

test "members stand where they were drawn, glow by their strain, and are fitted by the hook" {
  tab = bracket()
  build(tab)
  expect squares(tab, ".member.beam path", "d") == [0.0, 2.0, 2.0, 0.0]
  expect squares(tab, ".crane", "transform") == [2.0, 0.0, 0.0]
  expect squares(tab, ".hook", "transform") == [1.5, 0.0]

  // A full glow is 16 wide, and the strains are 25%, 62% and nothing.
  widths = [1, 2, 3].map(n => tab.attribute(css(".glow > :nth-child({n})"), "stroke-width") else "")
  expect widths == ["4", "9.92", "0"]
  colors = [1, 2, 3].map(n => tab.attribute(css(".glow > :nth-child({n})"), "stroke") else "")
  expect colors == ["hsl(135 100% 55%)", "hsl(42 100% 55%)", "hsl(215 100% 55%)"]
  expect squares(tab, ".glow > :nth-child(2)", "d") == [0.0, 2.0, 2.0, 0.0]

  expect squares(tab, ".reach", "transform") == [2.0, 0.0]
  aim(tab, 1.0, -1.0)
  expect squares(tab, ".reading", "transform") == [1.0, 1.0]
}

test "the catalog gives each piece's price and strength" {
  tab = open_tab("/")
  expect shown(tab, ".entry strong")
    == "Deck · $150 a meter | Beam · $100 a meter | Stay · $30 a meter"
  for (kind, tonnes) in [("deck", 45), ("beam", 40), ("stay", 35)] {
    expect tab.has_text(css(".entry.{kind}"), "Bears {tonnes} t")
  }
}

test "a build that snags outlines what's left, and blames the piece that's out of reach" {
  tab = open_at("Otter Gap")
  draw(tab, (0.0, 0.0), (2.0, 0.0))
  draw(tab, (6.0, 0.0), (8.0, -2.0))
  build(tab)
  expect shown(tab, ".caption h2") == "Step 2 is out of the crane's reach"
  for outline in [".unbuilt", ".culprit"] {
    expect squares(tab, outline, "d") == [6.0, 0.0, 8.0, 2.0]
  }
}

fn is_drawn_at(tab: BrowserTab, selector: Str, x: Int, y: Int) -> Bool {
  tab.count(css("{selector}[transform^='translate({x * 40} {y * -40})']")) == 1
}

test "the anchors, rings, rock and crane are drawn as the rules have them" {
  tab = open_at("The Stack")
  for (x, y) in [(0, 0), (0, -2), (7, -2), (9, -2), (16, 0)] {
    expect is_drawn_at(tab, ".anchor", x, y)
  }

  expect is_drawn_at(tab, "g:has(> .rock)", 16, 0) and is_drawn_at(tab, "g:has(> .rock)", 7, -2)
  expect shown(tab, ".crane text") == "12 t" and shown(tab, ".reach text") == "9 m reach"

  go_to(tab, "Long Water")
  expect is_drawn_at(tab, ".ring", -1, 7) and is_drawn_at(tab, ".ring", 19, 7)
}

test "a number sits on its piece, and what isn't standing at the gold line is faint" {
  tab = answer_at("Ferry Cut")
  expect shown(tab, "[transform^='translate(120 0)'] > .tag") == "7"

  // Step 13 puts up the second of three stays, and step 14 takes down the first.
  tab.click(step_row(14))
  expect squares(tab, ".drawn.stay:not(.absent) path", "d") == [-1.0, -5.0, 6.0, 0.0]
  expect tab.count(css(".drawn:not(.absent)")) == 12
  expect shown(tab, ".tag.later").starts_with("15 | 16")
}

test "the pen marks where a stroke begins and ends, and the piece that it would erase" {
  tab = open_tab("/")
  click_at(tab, 2.0, -1.0)
  aim(tab, 4.2, -1.8)
  expect is_drawn_at(tab, ".start", 2, -1) and is_drawn_at(tab, ".aim", 4, -2)
  expect squares(tab, ".sketch path", "d") == [2.0, 1.0, 4.0, 2.0]
  tab.click("Erase")
  aim(tab, 3.0, 0.0)
  expect squares(tab, ".picked.doomed", "d") == [2.0, 0.0, 4.0, 0.0]
}

fn crane_opacity(tab: BrowserTab) -> F64 {
  (tab.attribute(css(".crane"), "opacity") else "1").to_float() else panic("it's a number")
}

test "the crane is faint behind the numbers, and in full color for a build" {
  tab = open_at("Long Water")
  tab.resize(1366, 768)
  tab.click("Show an answer")
  expect is_drawn_at(tab, ".crane", 14, 0) and is_drawn_at(tab, ".reach", 14, 0)
  for number in ["34", "37"] {
    expect tab.bounding_box(css(".tag", text: number)).overlaps(tab.bounding_box(css(".crane")))
  }

  expect 0.15 <= crane_opacity(tab) <= 0.3 and tab.count(css(".crane ~ .drawn")) == 45
  tab.click("Build")
  expect crane_opacity(tab) == 1.0
}

test "the crane is faint just when no build is showing, however that came about" {
  set_time_limit(120s)
  tab = open_tab("/")
  expect crane_opacity(tab) <= 0.3
  for button in ["Edit", "Stay", "Erase", "Renumber from here", "Show an answer", "Undo", "Clear"] {
    build(tab)
    expect crane_opacity(tab) == 1.0
    tab.click(button)
    expect 0.15 <= crane_opacity(tab) <= 0.3 and tab.count(css(".reach circle")) == 1
  }
}
