import json
import random
import test_tabs { BrowserTab, css, open_tab }
import ./playing {
  build, choose, click_at, draw, go_to, kept_costs, open_at, open_with_save, plant_save, save_of,
  shown,
}
import ./rules/notation { read_plan }

with test_tabs

test "each crossing keeps its plan through a reload, and so does an undo" {
  tab = open_at("Otter Gap")
  draw(tab, (0.0, 0.0), (2.0, 0.0))
  draw(tab, (0.0, -2.0), (2.0, 0.0))
  tab.click("Undo")
  tab.reload()
  expect shown(tab, ".caption h2") == "Otter Gap, 16 m" and shown(tab, "#cost") == "$600"
  go_to(tab, "Mill Race")
  expect shown(tab, "#cost") == "$8,620"
  go_to(tab, "Otter Gap")
  expect shown(tab, "#cost") == "$600"
}

test "only an opened bridge earns stars, and a dearer one doesn't lose them" {
  tab = open_tab("/")
  build(tab)
  expect shown(tab, "[aria-selected=true] .stars") == "☆☆☆"
  tab.click("Renumber from here")
  click_at(tab, 5.5, 1.0)
  build(tab)
  tab.click("Beam")
  draw(tab, (7.0, 2.0), (9.0, 2.0))
  build(tab)
  expect shown(tab, ".caption h2") == "The bridge is open ★☆☆"
  tab.reload()
  expect shown(tab, "[role=tab] .stars") == "★★☆ | ☆☆☆ | ☆☆☆ | ☆☆☆ | ☆☆☆ | ☆☆☆"
}

test "a redo is kept through a reload" {
  tab = open_at("Otter Gap")
  draw(tab, (0.0, 0.0), (2.0, 0.0))
  tab.click("Undo")
  tab.click("Redo")
  tab.reload()
  expect shown(tab, "#cost") == "$600"
}

test "stars go to the crossing that opened, count its stays, and aren't given for a gap" {
  tab = open_at("Ferry Cut")
  draw(tab, (0.0, 0.0), (2.0, 0.0))
  build(tab)
  expect shown(tab, "[aria-selected=true] .stars") == "☆☆☆"

  // Without its stays, this would cost $11,000 and earn three.
  tab.click("Show an answer")
  tab.click("Build")
  expect shown(tab, "[aria-selected=true] .stars") == "☆☆☆" and tab.count(css(".firework")) == 0
  tab.click("Skip to the result")
  expect shown(tab, "[role=tab] .stars") == "☆☆☆ | ☆☆☆ | ☆☆☆ | ★★☆ | ☆☆☆ | ☆☆☆"
}

test "what was saved before there were shelves is still read" {
  step = `{"job":"fit","piece":{"kind":"deck","from":{"x":0,"y":0},"to":{"x":2,"y":0}}}`
  plans = `"plans":[["mill_race",{"steps":[` + step + `]}]]`
  tab = open_with_save(`{"lowest_costs":[["mill_race",8620]],` + plans + `}`)
  expect shown(tab, "#cost") == "$600" and shown(tab, "[aria-selected=true] .stars") == "★★☆"
}

test "two tabs work on one plan, and neither undoes the other's work" {
  (first, second) = (open_at("Otter Gap"), open_at("Otter Gap"))
  draw(first, (0.0, 0.0), (2.0, 0.0))
  build(first)
  draw(second, (0.0, -2.0), (2.0, 0.0))
  expect shown(first, "#cost") == "$1,170" and shown(second, "#cost") == "$1,170"
  expect first.is_disabled("Undo") and first.is_visible("Build")

  // Work on another crossing disturbs nothing.
  go_to(first, "The Stack")
  draw(first, (0.0, 0.0), (2.0, 0.0))
  expect shown(second, "#cost") == "$1,170" and second.is_enabled("Undo")
}

test "a saved plan that fits a piece twice isn't trusted" {
  step = `{"job":"fit","piece":{"kind":"deck","from":{"x":0,"y":0},"to":{"x":2,"y":0}}}`
  tab = open_tab("/")
  for (copies, drawn) in [(1, 1), (2, 18)] {
    steps = List.filled(copies, step).join(",")
    plant_save(tab, `{"plans":[["mill_race",{"steps":[` + steps + `]}]]}`)
    tab.reload()
    expect tab.count(css(".drawn")) == drawn
  }
}

// A deck that costs $600, which is then replaced.
fn replaced_deck(button: Str) -> BrowserTab {
  tab = open_at("Otter Gap")
  draw(tab, (0.0, 0.0), (2.0, 0.0))
  tab.click(button)
  expect shown(tab, "#cost") != "$600"
  tab
}

test "a plan that an answer replaced comes back after a visit to another crossing" {
  tab = replaced_deck("Show an answer")
  go_to(tab, "Mill Race")
  expect kept_costs(tab).is_empty()
  go_to(tab, "Otter Gap")
  choose(tab, "$600")
  expect shown(tab, "#cost") == "$600"
}

test "a cleared plan comes back after a reload, and so does the work that it then replaces" {
  tab = replaced_deck("Clear")
  draw(tab, (0.0, 0.0), (3.0, 0.0))
  for cost in ["$600", "$900"] {
    tab.reload()
    choose(tab, cost)
    expect shown(tab, "#cost") == cost
  }
}

test "changing an answer and then clearing it doesn't push out the player's first plan" {
  tab = replaced_deck("Show an answer")
  draw(tab, (0.0, 0.0), (0.0, 1.0))
  changed_answer = shown(tab, "#cost")
  for button in ["Clear", "Show an answer", "Undo", "Redo"] { tab.click(button) }
  tab.reload()
  expect kept_costs(tab) == [changed_answer, "$600"]
}

test "either tab can bring back a plan that the other replaced" {
  (first, second) = (open_at("Otter Gap"), replaced_deck("Clear"))
  draw(second, (0.0, 0.0), (3.0, 0.0))
  choose(first, "$600")
  expect shown(first, "#cost") == "$600" and shown(second, "#cost") == "$600"
  choose(second, "$900")
  expect shown(first, "#cost") == "$900" and shown(second, "#cost") == "$900"
}

test "the plan that a choice replaces can be had back, even after a stroke" {
  tab = replaced_deck("Clear")
  draw(tab, (0.0, 0.0), (3.0, 0.0))
  tab.reload()
  choose(tab, "$600")
  draw(tab, (0.0, 0.0), (0.0, 1.0))
  expect kept_costs(tab) == ["$900", "$600"]
}

// A plan of one stay, which costs $60 for each square of its length.
fn saved_stay(length: Int) -> Text { json.encode(read_plan("stay 0,1 {length},1")) }

// The shelf has plans of $60, $120 and so on, and the next in that series is on the desk.
fn with_shelf_of(count: Int) -> BrowserTab {
  shelf = List.filled_by(count, n => saved_stay(n + 1)).join(",")
  plans = `"plans":[["mill_race",` + saved_stay(count + 1) + `]]`
  open_with_save(`{"shelves":[["mill_race",[` + shelf + `]]],` + plans + `}`)
}

test "an Undo and a Redo don't push the oldest plan off a full shelf" {
  tab = with_shelf_of(10)
  choose(tab, "$600")
  tab.click("Undo")
  tab.click("Redo")
  tab.reload()
  expect kept_costs(tab).has("$60")
}

test "undoing a single edit doesn't push the oldest plan off a full shelf" {
  tab = with_shelf_of(10)
  draw(tab, (2.0, 0.0), (4.0, 0.0))
  tab.click("Erase")
  click_at(tab, 3.0, 0.0)
  tab.click("Undo")
  tab.click("Undo")
  tab.reload()
  expect kept_costs(tab).has("$60")
}

type Move = stroke | clear | choose | undo | redo | reload | look_away

// Each stroke is a stay of a new length, so the names of a plan's steps tell it from any other.
fn strokes(tab: BrowserTab) -> List<Text> { tab.texts(css(".step:not(.removal) .name")) }

fn make_move(tab: BrowserTab, move: Move, count: Int) {
  match move {
    :stroke => {
      tab.click("Stay")
      draw(tab, (-3.0, 2.0), (F64(count) - 2.0, 3.0))
    }
    :clear => if tab.is_enabled("Clear") { tab.click("Clear") }
    :choose => {
      // This chooses the oldest plan that isn't on the desk.
      tab.click("Kept plans")
      from_end = 1 + tab.count(css("li:last-child .choice small"))
      tab.click(css("li:nth-last-child({from_end}) .choice"))
    }
    :undo => tab.press("ctrl+z")
    :redo => tab.press("ctrl+shift+z")
    :reload => tab.reload()
    :look_away => for crossing in ["Otter Gap", "Mill Race"] { go_to(tab, crossing) }
  }
}

// The costs of the plan on the desk and of those that are kept.
fn within_reach(tab: BrowserTab) -> List<Text> { kept_costs(tab) + [shown(tab, "#cost")] }

test "after any two moves, every plan that was replaced whole is on the desk or kept" {
  set_time_limit(120s)
  tab = with_shelf_of(2)
  moves = [Move.stroke, :clear, :choose, :undo, :redo, :reload]
  var replaced: List<Text> = ["$60", "$120"]
  for count, move in [each(moves), each(moves)] {
    (before, cost) = (strokes(tab), shown(tab, "#cost"))
    make_move(tab, move, count)
    after = strokes(tab)
    is_single_edit = after.starts_with(before) or (before.starts_with(after) and move != :clear)
    if not is_single_edit { replaced.push(cost) }
  }

  reached = within_reach(tab)
  for cost in replaced { expect reached.has(cost) }
}

test "Undo and Redo retrace the changes since the crossing was opened, and go no further" {
  set_time_limit(120s)
  tab = with_shelf_of(2)
  moves = Move.all[..] + [Move.stroke, :undo, :undo, :redo]
  var rng = random.new(each(0..3))
  var earlier = List<List<Text>>(), later = List<List<Text>>(), count = 0
  for _ in 0..24 {
    before = strokes(tab)
    move = moves[rng.below(moves.size)]
    make_move(tab, move, count)
    if move == :stroke { count += 1 }
    var expected = copy before
    match move {
      :stroke | :clear | :choose => if strokes(tab) != before {
        expected = strokes(tab)
        earlier.push(before)
        later.clear()
      }
      :undo => if earlier.pop() is some(plan) { later.push(replace(edit expected, plan)) }
      :redo => if later.pop() is some(plan) { earlier.push(replace(edit expected, plan)) }
      :reload | :look_away => {
        earlier.clear()
        later.clear()
      }
    }

    expect strokes(tab) == expected
    expect tab.is_disabled("Undo") == earlier.is_empty()
    expect tab.is_disabled("Redo") == later.is_empty()
  }
}

test "going back and forth on a full shelf loses none of its plans" {
  set_time_limit(120s)
  tab = with_shelf_of(10)
  var rng = random.new(0)
  for _ in 0..40 {
    make_move(tab, [Move.choose, :undo, :undo, :redo, :reload][rng.below(5)], 0)
  }

  tab.reload()
  expect Set.of(within_reach(tab)).size == 11
}

// What would be saved if another tab drew a $900 deck at a crossing. A tab that's frozen, or in the
// browser's back/forward cache, doesn't hear of that.
fn saved_elsewhere(tab: BrowserTab, crossing: Str) -> Text {
  other = open_with_save(save_of(tab), browser: "other")
  go_to(other, crossing)
  draw(other, (5.0, 0.0), (8.0, 0.0))
  save_of(other)
}

test "a tab that was asleep doesn't save over what another tab has drawn" {
  tab = open_at("Otter Gap")
  plant_save(tab, saved_elsewhere(tab, "Otter Gap"), is_heard: false)
  draw(tab, (0.0, 0.0), (2.0, 0.0))
  tab.reload()
  expect shown(tab, ".charge").contains("$900")
}

test "nor does it save a move over that" {
  tab = open_at("Otter Gap")
  draw(tab, (0.0, 0.0), (2.0, 0.0))
  tab.click("Move")
  plant_save(tab, saved_elsewhere(tab, "Otter Gap"), is_heard: false)
  draw(tab, (2.0, 0.0), (1.0, 0.0))
  expect tab.is_visible("Another tab has changed this plan. Try that again.")
  tab.reload()
  expect shown(tab, ".charge") == "$600 | $900"
}

test "a stroke isn't wiped off because another tab has been at another crossing" {
  tab = open_at("Otter Gap")
  plant_save(tab, saved_elsewhere(tab, "The Stack"), is_heard: false)
  draw(tab, (0.0, 0.0), (2.0, 0.0))
  expect shown(tab, "#cost") == "$600"
}

test "whatever a tab does after missing a save, it keeps that work and shows what it has saved" {
  set_time_limit(120s)

  // Undo and Redo both have somewhere to go, either through edits or through choices.
  tab = with_shelf_of(2)
  first_move = each(Move.choose, :stroke)
  for count in 0..2 { make_move(tab, first_move, count) }

  tab.click("Undo")
  before = shown(tab, ".charge")
  crossing = each("Mill Race", "The Stack")
  plant_save(tab, saved_elsewhere(tab, crossing), is_heard: false)
  make_move(tab, each(Move.stroke, :clear, :choose, :undo, :redo), 2)
  after = shown(tab, ".charge")
  expect after != before

  tab.reload()
  go_to(tab, "Mill Race")
  expect shown(tab, ".charge") == after
  go_to(tab, crossing)
  expect shown(tab, ".charge").contains("$900")
}

test "a plan that another tab has shelved isn't lost, though the desk looks the same" {
  tab = replaced_deck("Clear")
  other = open_with_save(saved_elsewhere(tab, "Otter Gap"), browser: "other")
  other.click("Clear")
  plant_save(tab, save_of(other), is_heard: each(false, true))
  tab.press("ctrl+z")
  draw(tab, (0.0, 0.0), (1.0, 0.0))
  tab.reload()
  expect shown(tab, "#cost") == "$300" and kept_costs(tab) == ["$900", "$600"]
}

test "a bridge that opens in a tab that was asleep is Best, and spoils no other tab's work" {
  tab = open_at("Otter Gap")
  elsewhere = saved_elsewhere(tab, "Otter Gap")
  for button in ["Show an answer", "Build"] { tab.click(button) }
  plant_save(tab, elsewhere, is_heard: false)
  tab.click("Skip to the result")
  expect shown(tab, "#cost") == "$900"
  tab.reload()
  expect shown(tab, "#cost") == "$900" and kept_costs(tab) == ["$6,670"]
}

test "while the storage is full, a plan is still kept until the page is left" {
  tab = open_at("Otter Gap")
  tab.set_storage_full(true)
  draw(tab, (0.0, 0.0), (2.0, 0.0))
  draw(tab, (0.0, -2.0), (2.0, 0.0))
  tab.click("Clear")
  go_to(tab, "Mill Race")
  go_to(tab, "Otter Gap")
  expect kept_costs(tab) == ["$1,170"]
}
