// Two tabs share one save, and neither loses the other's work.
import test_tabs { BrowserTab }
import ./acts { Act, act_out, replaced_deck, with_shelf_of }
import ./playing {
  build, choose, draw, go_to, kept_costs, open_at, open_with_save, plant_save, save_of, shown,
}

with test_tabs

test "two tabs work on one plan, and neither undoes the other's work" {
  (first, second) = (open_at("Otter Gap"), open_at("Otter Gap"))
  draw(first, (0.0, 0.0), (2.0, 0.0))
  build(first)
  draw(second, (0.0, -2.0), (2.0, 0.0))
  expect shown(first, "#cost") == "$1,170" and shown(second, "#cost") == "$1,170"
  expect first.is_disabled("Undo") and first.is_visible("Build")

  // Work on another crossing disturbs nothing.
  go_to(first, "The Stack")
  draw(first, (0.0, 0.0), (2.0, 0.0))
  expect shown(second, "#cost") == "$1,170" and second.is_enabled("Undo")
}

test "either tab can bring back a plan that the other replaced" {
  (first, second) = (open_at("Otter Gap"), replaced_deck("Clear"))
  draw(second, (0.0, 0.0), (3.0, 0.0))
  choose(first, "$600")
  expect shown(first, "#cost") == "$600" and shown(second, "#cost") == "$600"
  choose(second, "$900")
  expect shown(first, "#cost") == "$900" and shown(second, "#cost") == "$900"
}

// What would be saved if another tab drew a $900 deck at a crossing. A tab that's frozen, or in the
// browser's back/forward cache, doesn't hear of that.
fn saved_elsewhere(tab: BrowserTab, crossing: Str) -> Text {
  other = open_with_save(save_of(tab), browser: "other")
  go_to(other, crossing)
  draw(other, (5.0, 0.0), (8.0, 0.0))
  save_of(other)
}

test "a tab that was asleep doesn't save over what another tab has drawn" {
  tab = open_at("Otter Gap")
  plant_save(tab, saved_elsewhere(tab, "Otter Gap"), is_heard: false)
  draw(tab, (0.0, 0.0), (2.0, 0.0))
  tab.reload()
  expect shown(tab, ".charge").contains("$900")
}

test "nor does it save a move over that" {
  tab = open_at("Otter Gap")
  draw(tab, (0.0, 0.0), (2.0, 0.0))
  tab.click("Move")
  plant_save(tab, saved_elsewhere(tab, "Otter Gap"), is_heard: false)
  draw(tab, (2.0, 0.0), (1.0, 0.0))
  expect tab.is_visible("Another tab has changed this plan. Try that again.")
  tab.reload()
  expect shown(tab, ".charge") == "$600 | $900"
}

test "a stroke isn't wiped off because another tab has been at another crossing" {
  tab = open_at("Otter Gap")
  plant_save(tab, saved_elsewhere(tab, "The Stack"), is_heard: false)
  draw(tab, (0.0, 0.0), (2.0, 0.0))
  expect shown(tab, "#cost") == "$600"
}

test "whatever a tab does after missing a save, it keeps that work and shows what it has saved" {
  set_time_limit(120s)

  // Undo and Redo both have somewhere to go, either through edits or through choices.
  tab = with_shelf_of(2)
  first_act = each(Act.choose, :stroke)
  for count in 0..2 { act_out(tab, first_act, count) }

  tab.click("Undo")
  before = shown(tab, ".charge")
  crossing = each("Mill Race", "The Stack")
  plant_save(tab, saved_elsewhere(tab, crossing), is_heard: false)
  act_out(tab, each(Act.stroke, :clear, :choose, :undo, :redo), 2)
  after = shown(tab, ".charge")
  expect after != before

  tab.reload()
  go_to(tab, "Mill Race")
  expect shown(tab, ".charge") == after
  go_to(tab, crossing)
  expect shown(tab, ".charge").contains("$900")
}

test "a plan that another tab has shelved isn't lost, though the desk looks the same" {
  tab = replaced_deck("Clear")
  other = open_with_save(saved_elsewhere(tab, "Otter Gap"), browser: "other")
  other.click("Clear")
  plant_save(tab, save_of(other), is_heard: each(false, true))
  tab.press("ctrl+z")
  draw(tab, (0.0, 0.0), (1.0, 0.0))
  tab.reload()
  expect shown(tab, "#cost") == "$300" and kept_costs(tab) == ["$900", "$600"]
}

test "a bridge that opens in a tab that was asleep is Best, and spoils no other tab's work" {
  tab = open_at("Otter Gap")
  elsewhere = saved_elsewhere(tab, "Otter Gap")
  for button in ["Show an answer", "Build"] { tab.click(button) }
  plant_save(tab, elsewhere, is_heard: false)
  tab.click("Skip to the result")
  expect shown(tab, "#cost") == "$900"
  tab.reload()
  expect shown(tab, "#cost") == "$900" and kept_costs(tab) == ["$6,670"]
}
