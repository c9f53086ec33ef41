// What the player finds when something in the browser's save is damaged.
import json
import test_tabs { BrowserTab, css, open_blank_tab, open_tab }
import ./playing { draw, go_to, kept_costs, open_with_save, plant_save, save_of, shown }
import ./rules/notation { read_plan }

with test_tabs

fn saved(plan: Str) -> Text { json.encode(read_plan(plan)) }

const fit_deck = `{"job":"fit","piece":{"kind":"deck","from":{"x":0,"y":0},"to":{"x":2,"y":0}}}`
const fitted_twice = `{"steps":[` + fit_deck + "," + fit_deck + "]}"

fn notices(tab: BrowserTab) -> List<Text> { tab.texts(css(".toast")) }

test "one damaged plan leaves the other crossings' plans and stars, and is mentioned once" {
  plans = `[["mill_race",` + saved("deck 0,0 2,0") + `],["otter_gap",` + fitted_twice + "]]"
  tab = open_with_save(`{"lowest_costs":[["mill_race",8620]],"plans":` + plans + "}")
  expect shown(tab, "#cost") == "$600" and shown(tab, "[aria-selected=true] .stars") == "★★☆"
  expect notices(tab).size == 1 and notices(tab)[0].contains("Otter Gap")
  tab.reload()
  expect notices(tab).is_empty() and shown(tab, "#cost") == "$600"
  go_to(tab, "Otter Gap")
  expect shown(tab, "#cost") == "$0"
}

test "a saved plan that fits a piece twice isn't trusted" {
  tab = open_tab("/")
  for (copies, drawn) in [(1, 1), (2, 18)] {
    steps = List.filled(copies, fit_deck).join(",")
    plant_save(tab, `{"plans":[["mill_race",{"steps":[` + steps + `]}]]}`)
    tab.reload()
    expect tab.count(css(".drawn")) == drawn
  }
}

test "a saved deck that leaves the road gives way to the starting plan" {
  tab = open_with_save(`{"plans":[["mill_race",` + saved("deck 0,0 2,1") + "]]}")
  expect shown(tab, "#cost") == "$8,620"
  expect notices(tab).size == 1 and notices(tab)[0].contains("Mill Race")
}

// None of these is a plan that could be made at Ferry Cut.
fn damaged_plans() -> List<Text> {
  unreadable: List<Text> = [
    "null",
    `"a plan"`,
    fitted_twice,
    saved("deck 0,0 2,0").replace("deck", "rope"),
    saved("stay 0,1 2,1").replace("stay", "beam"),
  ]

  undrawable = [
    "deck 0,1 2,1",
    "beam 0,0 2,0",
    "beam 0,1 4,1",
    "beam 0,5 1,5",
    "beam 1,0 2,-1",
    "beam -1,5 0,3",
    "deck 0,0 2,0; beam 1,0 1,1",
  ]

  unreadable + undrawable.map(saved)
}

type Place = desk | shelf | best

// Ferry Cut has $300 on its desk, $60 and $120 on its shelf and $600 as its Best, except that the
// damaged plan is put in one of those places.
fn save_with(damaged: Str, place: Place) -> Text {
  on_desk = if place == :desk { damaged } else { saved("deck 0,0 1,0") }
  best = if place == :best { damaged } else { saved("deck 0,0 2,0") }
  var shelf: List<Text> = [saved("stay 0,1 1,1"), saved("stay 0,1 2,1")]
  if place == :shelf { shelf.insert(1, damaged) }
  other = saved("deck 0,0 3,0")

  `{"last_level":"ferry_cut","lowest_costs":[["mill_race",8620],["ferry_cut",11000]],`
    + `"plans":[["ferry_cut",`
    + on_desk
    + `],["mill_race",`
    + other
    + `]],`
    + `"shelves":[["ferry_cut",[`
    + shelf.join(",")
    + `]],["mill_race",[`
    + other
    + `]]],`
    + `"bests":[["ferry_cut",`
    + best
    + `],["mill_race",`
    + other
    + `]]}`
}

test "however and wherever a plan is damaged, it alone is set aside, with one notice" {
  set_time_limit(120s)
  (damaged, place) = (each(damaged_plans()), each(Place.all))
  tab = open_with_save(save_with(damaged, place))
  expect notices(tab).size == 1 and notices(tab)[0].contains("Ferry Cut")
  tab.reload()
  expect notices(tab).is_empty()
  expect shown(tab, "[role=tab] .stars") == "★★☆ | ☆☆☆ | ☆☆☆ | ★★★ | ☆☆☆ | ☆☆☆"
  expect shown(tab, "#cost") == if place == :desk { "$0" } else { "$300" }
  expect kept_costs(tab).join(" ") == if place == :best { "$120 $60" } else { "$600 $120 $60" }

  go_to(tab, "Mill Race")
  expect shown(tab, "#cost") == "$900" and kept_costs(tab) == ["$900", "$900"]
  expect save_of(tab).contains(damaged)
}

test "a damaged shelf, or a plan with no crossing, is set aside too" {
  sound = `["mill_race",` + saved("deck 0,0 2,0") + "]"
  tab = open_with_save(`{"plans":[["atlantis",17],` + sound + `],"shelves":[["the_stack",18]]}`)
  expect shown(tab, "#cost") == "$600" and notices(tab).size == 2
  expect tab.is_visible("A saved plan was damaged, and has been set aside.")
  expect tab.is_visible("A saved plan for The Stack was damaged, and has been set aside.")
}

test "later damage gets a notice of its own, and doesn't push out what was set aside before" {
  tab = open_with_save(save_with(fitted_twice, :best))
  tab.reload()
  again = save_of(tab).replace(saved("deck 0,0 3,0"), `"torn"`)
  plant_save(tab, again)

  // Three of Mill Race's plans have gone.
  expect notices(tab).size == 1 and notices(tab)[0].contains("Mill Race")
  draw(tab, (1.0, 0.0), (2.0, 0.0))
  now = save_of(tab)
  expect now.contains(fitted_twice) and now.split_text(`"torn"`).list().size == 4
}

test "while the storage is full, a damaged plan stays where it was, and isn't harped on" {
  save = save_with(fitted_twice, :desk)
  tab = open_blank_tab()
  plant_save(tab, save)
  tab.set_storage_full(true)
  tab.visit("/")
  for x in [0.0, 1.0] { draw(tab, (x, 0.0), (x + 1.0, 0.0)) }
  expect notices(tab).count(notice => notice.contains("Ferry Cut")) == 1
  expect shown(tab, "#cost") == "$600" and save_of(tab) == save
}

test "a save that can't be read at all starts every crossing afresh, and its text is kept" {
  cut_short = save_with("null", :desk)[..200]
  tab = open_with_save(cut_short)
  expect shown(tab, "#cost") == "$8,620" and shown(tab, "[aria-selected=true] .stars") == "☆☆☆"
  expect save_of(tab) == cut_short
  draw(tab, (0.0, 0.0), (0.0, -1.0))
  expect tab.stored(:local, "bridges.unread") == cut_short
}
