// The load that's read belongs to the piece that's seen under the pointer.
import test_tabs { BrowserTab, becomes_true, css }
import ./playing { build, draw, open_at, open_with_plan, reading_at }
import ./rules/samples { shallow_truss }

with test_tabs

test "a buckled beam is read where it has sagged to" {
  set_time_limit(120s)
  tab = open_with_plan(:long_water, shallow_truss())
  tab.set_frame_rate(10)
  tab.click("Test span")
  expect becomes_true(6s, () => tab.is_visible("Replay"))
  for x in [7.5, 8.0, 8.5] {
    expect reading_at(tab, x, 0.63) == "Beam 31 · 52.7 t push · 132%"
  }
}

test "a beam of a sound bridge is read where it has sagged to" {
  tab = open_at("Long Water")
  tab.click("Show an answer")
  build(tab)
  tab.type("Stage", "46")
  expect reading_at(tab, 13.7, 0.15) == "Beam 34 · 1.0 t pull · 3%"
}

test "a stay that has come down doesn't hide the beams that it lay along" {
  tab = open_at("Otter Gap")
  for button in ["Show an answer", "Stay"] { tab.click(button) }
  draw(tab, (1.0, -2.0), (5.0, -2.0))
  build(tab)
  for x in [2.6, 2.8] {
    expect reading_at(tab, x, -2.0) == "Beam 5 · 0.2 t pull · 1%"
  }

  for x in [3.2, 3.4] {
    expect reading_at(tab, x, -2.0) == "Beam 9 · 1.6 t pull · 4%"
  }
}
