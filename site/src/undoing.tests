// Undo and Redo, and what they do to the shelf.
import random
import test_tabs { BrowserTab, css }
import ./acts { Act, act_out, with_shelf_of }
import ./playing { build, choose, click_at, draw, kept_costs, open_at, shown }

with test_tabs

test "with nothing to undo or redo, their shortcuts don't even end a build" {
  tab = open_at("Mill Race")
  build(tab)
  for keys in ["ctrl+z", "ctrl+shift+z"] { tab.press(keys) }
  expect tab.is_visible("Replay")
}

test "an Undo and a Redo don't push the oldest plan off a full shelf" {
  tab = with_shelf_of(10)
  choose(tab, "$600")
  tab.click("Undo")
  tab.click("Redo")
  tab.reload()
  expect kept_costs(tab).has("$60")
}

test "undoing a single edit doesn't push the oldest plan off a full shelf" {
  tab = with_shelf_of(10)
  draw(tab, (2.0, 0.0), (4.0, 0.0))
  tab.click("Erase")
  click_at(tab, 3.0, 0.0)
  tab.click("Undo")
  tab.click("Undo")
  tab.reload()
  expect kept_costs(tab).has("$60")
}

// Each stroke is a stay of a new length, so the names of a plan's steps tell it from any other.
fn strokes(tab: BrowserTab) -> List<Text> { tab.texts(css(".step:not(.removal) .name")) }

// The costs of the plan on the desk and of those that are kept.
fn within_reach(tab: BrowserTab) -> List<Text> { kept_costs(tab) + [shown(tab, "#cost")] }

test "after any two acts, every plan that was replaced whole is on the desk or kept" {
  set_time_limit(120s)
  tab = with_shelf_of(2)
  acts = [Act.stroke, :clear, :choose, :undo, :redo, :reload]
  var replaced: List<Text> = ["$60", "$120"]
  for count, act in [each(acts), each(acts)] {
    (before, cost) = (strokes(tab), shown(tab, "#cost"))
    act_out(tab, act, count)
    after = strokes(tab)
    is_single_edit = after.starts_with(before) or (before.starts_with(after) and act != :clear)
    if not is_single_edit { replaced.push(cost) }
  }

  reached = within_reach(tab)
  for cost in replaced { expect reached.has(cost) }
}

test "Undo and Redo retrace the changes since the crossing was opened, and go no further" {
  set_time_limit(120s)
  tab = with_shelf_of(2)
  acts = Act.all[..] + [Act.stroke, :undo, :undo, :redo]
  var rng = random.new(each(0..3))
  var earlier = List<List<Text>>(), later = List<List<Text>>(), count = 0
  for _ in 0..24 {
    before = strokes(tab)
    act = acts[rng.below(acts.size)]
    act_out(tab, act, count)
    if act == :stroke { count += 1 }
    var expected = copy before
    match act {
      :stroke | :clear | :choose => if strokes(tab) != before {
        expected = strokes(tab)
        earlier.push(before)
        later.clear()
      }
      :undo => if earlier.pop() is some(plan) { later.push(replace(edit expected, plan)) }
      :redo => if later.pop() is some(plan) { earlier.push(replace(edit expected, plan)) }
      :reload | :look_away => {
        earlier.clear()
        later.clear()
      }
    }

    expect strokes(tab) == expected
    expect tab.is_disabled("Undo") == earlier.is_empty()
    expect tab.is_disabled("Redo") == later.is_empty()
  }
}

test "going back and forth on a full shelf loses none of its plans" {
  set_time_limit(120s)
  tab = with_shelf_of(10)
  var rng = random.new(0)
  for _ in 0..40 {
    act_out(tab, [Act.choose, :undo, :undo, :redo, :reload][rng.below(5)], 0)
  }

  tab.reload()
  expect Set.of(within_reach(tab)).size == 11
}
