// The shelf and Best, as Kept plans lists them.
import json
import test_tabs { BrowserTab, css }
import ./acts { replaced_deck }
import ./playing {
  answer_at, build, choose, click_at, draw, draw_by_touch, go_to, kept_costs, open_at,
  open_on_touch_screen, open_with_save, shown, step_row,
}
import ./rules/notation { read_plan }
import ./rules/samples { frail_span }

with test_tabs

// A $900 plan has been cleared, and one of $1,170 is on the desk.
fn second_try() -> BrowserTab {
  tab = open_at("Otter Gap")
  draw(tab, (0.0, 0.0), (3.0, 0.0))
  tab.click("Clear")
  draw(tab, (0.0, 0.0), (2.0, 0.0))
  draw(tab, (0.0, -2.0), (2.0, 0.0))
  tab
}

test "Undo doesn't swap the plan for a cleared one, after a visit elsewhere or a reload" {
  tab = second_try()
  go_to(tab, "Mill Race")
  go_to(tab, "Otter Gap")
  for _ in 0..2 {
    tab.press("ctrl+z")
    expect shown(tab, "#cost") == "$1,170" and tab.is_disabled("Undo")
    tab.reload()
  }
}

test "a cleared plan is listed and can be chosen, which is one change to undo" {
  tab = second_try()
  tab.reload()
  tab.click("Kept plans")
  expect shown(tab, ".choice strong") == "$900" and shown(tab, ".choice .pieces") == "1 piece"
  expect not tab.is_visible("Best")
  expect tab.attribute(css(".thumbnail .deck"), "d") == "M 0 0 L 120 0"
  tab.click(css(".choice"))
  expect shown(tab, "#cost") == "$900" and tab.count(css("dialog")) == 0

  tab.click("Kept plans")
  expect shown(tab, ".choice strong") == "$1,170 | $900"
  expect shown(tab, ".choice .pieces") == "2 pieces | 1 piece"
  expect shown(tab, "li:last-child .choice small") == "On the desk now"
  tab.click("Close")
  tab.click("Undo")
  expect shown(tab, "#cost") == "$1,170"
  tab.click("Redo")
  expect shown(tab, "#cost") == "$900"
}

test "a plan that an answer replaced comes back after a visit to another crossing" {
  tab = replaced_deck("Show an answer")
  go_to(tab, "Mill Race")
  expect kept_costs(tab).is_empty()
  go_to(tab, "Otter Gap")
  choose(tab, "$600")
  expect shown(tab, "#cost") == "$600"
}

test "a cleared plan comes back after a reload, and so does the work that it then replaces" {
  tab = replaced_deck("Clear")
  draw(tab, (0.0, 0.0), (3.0, 0.0))
  for cost in ["$600", "$900"] {
    tab.reload()
    choose(tab, cost)
    expect shown(tab, "#cost") == cost
  }
}

test "changing an answer and then clearing it doesn't push out the player's first plan" {
  tab = replaced_deck("Show an answer")
  draw(tab, (0.0, 0.0), (0.0, 1.0))
  changed_answer = shown(tab, "#cost")
  for button in ["Clear", "Show an answer", "Undo", "Redo"] { tab.click(button) }
  tab.reload()
  expect kept_costs(tab) == [changed_answer, "$600"]
}

test "the plan that a choice replaces can be had back, even after a stroke" {
  tab = replaced_deck("Clear")
  draw(tab, (0.0, 0.0), (3.0, 0.0))
  tab.reload()
  choose(tab, "$600")
  draw(tab, (0.0, 0.0), (0.0, 1.0))
  expect kept_costs(tab) == ["$900", "$600"]
}

test "an empty list says how plans get there, and takes no blank sheet or answer" {
  tab = second_try()
  go_to(tab, "The Stack")
  for button in ["Show an answer", "Clear", "Show an answer", "Kept plans"] { tab.click(button) }
  expect tab.count(css(".choice")) == 0
  expect tab.has_text(css("dialog"), "Your plan is kept when Clear, Show an answer or another")
}

test "a stay counts as one piece, and choosing a plan ends a build" {
  tab = open_at("Ferry Cut")
  tab.click("Stay")
  draw(tab, (-1.0, 5.0), (2.0, 1.0))
  for button in ["Show an answer", "Build", "Kept plans"] { tab.click(button) }
  expect shown(tab, ".choice .pieces") == "1 piece"
  tab.click(css(".choice"))
  expect shown(tab, "#cost") == "$300" and tab.is_visible("Build")
}

test "the keys alone can choose a kept plan, or leave the list" {
  tab = second_try()
  tab.press_in("Kept plans", "enter")
  tab.press("escape")
  expect tab.count(css("dialog")) == 0 and shown(tab, "#cost") == "$1,170"
  for key in ["enter", "tab", "enter"] { tab.press(key) }
  expect shown(tab, "#cost") == "$900" and tab.is_focused("Kept plans")
}

test "a finger can choose a kept plan on a phone" {
  tab = open_on_touch_screen(width: 390, height: 844)
  tab.tap("Stay")
  draw_by_touch(tab, (0.0, 3.0), (1.0, 3.0))
  for button in ["Clear", "Kept plans"] { tab.tap(button) }
  expect not tab.overflows_horizontally(css("dialog"))
  tab.tap(css(".choice"))
  expect shown(tab, "#cost") == "$8,680"
}

// The answer has opened Otter Gap, and then a dearer plan has, which has since been spoiled.
fn spoiled_bridge() -> BrowserTab {
  tab = answer_at("Otter Gap")
  build(tab)
  expect shown(tab, ".caption p").ends_with("You paid $6,670 for 14 pieces.")
  tab.click("Beam")
  draw(tab, (5.0, -2.0), (8.0, -2.0))
  build(tab)
  expect shown(tab, ".caption p").ends_with("You paid $7,270 for 15 pieces.")
  tab.click("Erase")
  click_at(tab, 1.0, 0.0)
  tab.reload()
  tab
}

test "Best is the cheapest plan that has opened the crossing, whatever is on the desk" {
  set_time_limit(120s)
  tab = spoiled_bridge()
  tab.click("Kept plans")
  expect shown(tab, ".choice .facts > *") == "Best | $6,670 | 14 pieces"
  tab.click(css(".best .choice"))
  build(tab)
  expect shown(tab, ".caption h2") == "The bridge is open ★★☆"
  go_to(tab, "Mill Race")
  build(tab)
  expect kept_costs(tab).is_empty()
}

// Draws a plan of one stay, which costs $60 for each square of its length.
fn draw_stay(tab: BrowserTab, length: Int) {
  tab.press("s")
  draw(tab, (-2.0, 1.0), (F64(length) - 2.0, 1.0))
}

test "the list has Best and the last ten, and only choosing Best pushes one out" {
  set_time_limit(240s)
  tab = spoiled_bridge()
  tab.click("Clear")
  for length in 1..=11 {
    draw_stay(tab, length)
    tab.click("Clear")
  }

  listed = "$6,670 $660 $600 $540 $480 $420 $360 $300 $240 $180 $120"
  expect kept_costs(tab).join(" ") == listed
  draw_stay(tab, 12)
  choose(tab, "$120")
  expect kept_costs(tab).join(" ") == "$6,670 $720 $660 $600 $540 $480 $420 $360 $300 $240 $180"
  tab.click("Undo")
  tab.reload()
  expect shown(tab, "#cost") == "$720" and kept_costs(tab).join(" ") == listed

  choose(tab, "$6,670")
  expect kept_costs(tab).join(" ") == "$6,670 $720 $660 $600 $540 $480 $420 $360 $300 $240 $180"
}

test "an opening at the same cost leaves Best as it was, and a cheaper one replaces it" {
  set_time_limit(120s)
  tab = answer_at("Otter Gap")
  for (from, to) in [((5.0, -2.0), (8.0, -2.0)), ((8.0, 0.0), (8.0, -2.0))] { draw(tab, from, to) }
  build(tab)

  // The last two pieces change places.
  tab.click("Edit")
  tab.click(step_row(14))
  tab.click("Number")
  click_at(tab, 8.0, -1.0)
  expect shown(tab, ".charge").ends_with("$400 | $600")
  build(tab)
  expect shown(tab, ".caption h2") == "The bridge is open ★☆☆"
  choose(tab, "$7,670")
  expect shown(tab, ".charge").ends_with("$600 | $400")

  tab.click("Show an answer")
  build(tab)
  tab.click("Kept plans")
  expect shown(tab, ".best strong") == "$6,670"
}

test "an older save keeps its stars, and has no Best until a bridge next opens" {
  tab = open_with_save(`{"last_level":"otter_gap","lowest_costs":[["otter_gap",5000]]}`)
  expect kept_costs(tab).is_empty()
  tab.click("Show an answer")
  build(tab)
  tab.reload()
  expect kept_costs(tab) == ["$6,670"] and shown(tab, "[aria-selected=true] .stars") == "★★★"
}

test "an older Best that fails the test is marked until any bridge replaces it, and keeps its stars" {
  set_time_limit(120s)
  save = json.fill(
    `{"last_level":"long_water","bests":[["long_water",?]],"lowest_costs":[["long_water",14201]]}`,
    read_plan(frail_span),
  )
  tab = open_with_save(save)
  expect tab.count(css(".toast")) == 0 and shown(tab, "[aria-selected=true] .stars") == "★★★"

  // A span that only passes the test doesn't replace it.
  for button in ["Show an answer", "Test span", "Skip to the result", "Kept plans"] {
    tab.click(button)
  }

  expect shown(tab, ".choice .facts > *") == "Best | $14,201 | 25 pieces | Fails the span test"
  tab.click("Close")

  build(tab)
  expect shown(tab, ".caption h2") == "The bridge is open ★★☆"
  for _ in 0..2 {
    tab.click("Kept plans")
    expect shown(tab, ".choice .facts > *") == "Best | $20,981 | 45 pieces | On the desk now"
    expect shown(tab, "[aria-selected=true] .stars") == "★★★"
    tab.reload()
  }
}
