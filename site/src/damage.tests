// What the player finds when something in the browser's save is damaged.
import json
import test_tabs { BrowserTab, css, open_blank_tab }
import ./playing { go_to, shown }
import ./rules/notation { read_plan }

with test_tabs

fn saved(plan: Str) -> Text { json.encode(read_plan(plan)) }

const fit_deck = `{"job":"fit","piece":{"kind":"deck","from":{"x":0,"y":0},"to":{"x":2,"y":0}}}`
const fitted_twice = `{"steps":[` + fit_deck + "," + fit_deck + "]}"

fn open_with(save: Str) -> BrowserTab {
  tab = open_blank_tab()
  tab.store(:local, "bridges", save)
  tab.visit("/")
  tab
}

fn notices(tab: BrowserTab) -> List<Text> { tab.texts(css(".toast")) }

test "one damaged plan leaves the other crossings' plans and stars, and is mentioned once" {
  plans = `[["mill_race",` + saved("deck 0,0 2,0") + `],["otter_gap",` + fitted_twice + "]]"
  tab = open_with(`{"lowest_costs":[["mill_race",8620]],"plans":` + plans + "}")
  expect shown(tab, "#cost") == "$600" and shown(tab, "[aria-selected=true] .stars") == "★★☆"
  expect notices(tab).size == 1 and notices(tab)[0].contains("Otter Gap")
  tab.reload()
  expect notices(tab).is_empty() and shown(tab, "#cost") == "$600"
  go_to(tab, "Otter Gap")
  expect shown(tab, "#cost") == "$0"
}

test "a saved deck that leaves the road gives way to the starting plan" {
  tab = open_with(`{"plans":[["mill_race",` + saved("deck 0,0 2,1") + "]]}")
  expect shown(tab, "#cost") == "$8,620"
  expect notices(tab).size == 1 and notices(tab)[0].contains("Mill Race")
}
