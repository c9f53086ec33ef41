// What lasts through a reload: the plans and the stars.
import test_tabs { css, open_tab }
import ./playing { build, click_at, draw, go_to, kept_costs, open_at, open_with_save, shown }

with test_tabs

test "each crossing keeps its plan through a reload, and so does an undo" {
  tab = open_at("Otter Gap")
  draw(tab, (0.0, 0.0), (2.0, 0.0))
  draw(tab, (0.0, -2.0), (2.0, 0.0))
  tab.click("Undo")
  tab.reload()
  expect shown(tab, ".caption h2") == "Otter Gap, 16 m" and shown(tab, "#cost") == "$600"
  go_to(tab, "Mill Race")
  expect shown(tab, "#cost") == "$8,620"
  go_to(tab, "Otter Gap")
  expect shown(tab, "#cost") == "$600"
}

test "only an opened bridge earns stars, and a dearer one doesn't lose them" {
  tab = open_tab("/")
  build(tab)
  expect shown(tab, "[aria-selected=true] .stars") == "☆☆☆"
  tab.click("Renumber from here")
  click_at(tab, 5.5, 1.0)
  build(tab)
  tab.click("Beam")
  draw(tab, (7.0, 2.0), (9.0, 2.0))
  build(tab)
  expect shown(tab, ".caption h2") == "The bridge is open ★☆☆"
  tab.reload()
  expect shown(tab, "[role=tab] .stars") == "★★☆ | ☆☆☆ | ☆☆☆ | ☆☆☆ | ☆☆☆ | ☆☆☆"
}

test "a redo is kept through a reload" {
  tab = open_at("Otter Gap")
  draw(tab, (0.0, 0.0), (2.0, 0.0))
  tab.click("Undo")
  tab.click("Redo")
  tab.reload()
  expect shown(tab, "#cost") == "$600"
}

test "stars go to the crossing that opened, count its stays, and aren't given for a gap" {
  tab = open_at("Ferry Cut")
  draw(tab, (0.0, 0.0), (2.0, 0.0))
  build(tab)
  expect shown(tab, "[aria-selected=true] .stars") == "☆☆☆"

  // Without its stays, this would cost $11,000 and earn three.
  tab.click("Show an answer")
  tab.click("Build")
  expect shown(tab, "[aria-selected=true] .stars") == "☆☆☆" and tab.count(css(".firework")) == 0
  tab.click("Skip to the result")
  expect shown(tab, "[role=tab] .stars") == "☆☆☆ | ☆☆☆ | ☆☆☆ | ★★☆ | ☆☆☆ | ☆☆☆"
}

test "what was saved before there were shelves is still read" {
  step = `{"job":"fit","piece":{"kind":"deck","from":{"x":0,"y":0},"to":{"x":2,"y":0}}}`
  plans = `"plans":[["mill_race",{"steps":[` + step + `]}]]`
  tab = open_with_save(`{"lowest_costs":[["mill_race",8620]],` + plans + `}`)
  expect shown(tab, "#cost") == "$600" and shown(tab, "[aria-selected=true] .stars") == "★★☆"
}

test "while the storage is full, a plan is still kept until the page is left" {
  tab = open_at("Otter Gap")
  tab.set_storage_full(true)
  draw(tab, (0.0, 0.0), (2.0, 0.0))
  draw(tab, (0.0, -2.0), (2.0, 0.0))
  tab.click("Clear")
  go_to(tab, "Mill Race")
  go_to(tab, "Otter Gap")
  expect kept_costs(tab) == ["$1,170"]
}
