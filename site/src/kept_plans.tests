import test_tabs { BrowserTab, css, open_blank_tab }
import ./playing { choose, draw, go_to, kept_costs, open_at, shown }

with test_tabs

// A $900 plan has been cleared, and one of $1,170 is on the desk.
fn second_try() -> BrowserTab {
  tab = open_at("Otter Gap")
  draw(tab, (0.0, 0.0), (3.0, 0.0))
  tab.click("Clear")
  draw(tab, (0.0, 0.0), (2.0, 0.0))
  draw(tab, (0.0, -2.0), (2.0, 0.0))
  tab
}

test "Undo doesn't swap the plan for a cleared one, after a visit elsewhere or a reload" {
  tab = second_try()
  go_to(tab, "Mill Race")
  go_to(tab, "Otter Gap")
  for _ in 0..2 {
    tab.press("ctrl+z")
    expect shown(tab, "#cost") == "$1,170" and tab.is_disabled("Undo")
    tab.reload()
  }
}

test "a cleared plan is listed and can be chosen, which is one change to undo" {
  tab = second_try()
  tab.reload()
  tab.click("Kept plans")
  expect shown(tab, ".choice strong") == "$900" and shown(tab, ".choice .pieces") == "1 piece"
  expect tab.attribute(css(".thumbnail .deck"), "d") == "M 0 0 L 120 0"
  tab.click(css(".choice"))
  expect shown(tab, "#cost") == "$900" and tab.count(css("dialog")) == 0

  tab.click("Kept plans")
  expect shown(tab, ".choice strong") == "$1,170 | $900"
  expect shown(tab, ".choice .pieces") == "2 pieces | 1 piece"
  expect shown(tab, "li:last-child .choice small") == "On the desk now"
  tab.click("Close")
  tab.click("Undo")
  expect shown(tab, "#cost") == "$1,170"
  tab.click("Redo")
  expect shown(tab, "#cost") == "$900"
}

test "an empty list says how plans get there, and takes no blank sheet or answer" {
  tab = second_try()
  go_to(tab, "The Stack")
  for button in ["Show an answer", "Clear", "Show an answer", "Kept plans"] { tab.click(button) }
  expect tab.count(css(".choice")) == 0
  expect tab.has_text(css("dialog"), "Your plan is kept when Clear, Show an answer or another")
}

test "a stay counts as one piece, and choosing a plan ends a build" {
  tab = open_at("Ferry Cut")
  tab.click("Stay")
  draw(tab, (-1.0, 5.0), (2.0, 1.0))
  for button in ["Show an answer", "Build", "Kept plans"] { tab.click(button) }
  expect shown(tab, ".choice .pieces") == "1 piece"
  tab.click(css(".choice"))
  expect shown(tab, "#cost") == "$300" and tab.is_visible("Build")
}

test "the keys alone can choose a kept plan, or leave the list" {
  tab = second_try()
  tab.press_in("Kept plans", "enter")
  tab.press("escape")
  expect tab.count(css("dialog")) == 0 and shown(tab, "#cost") == "$1,170"
  for key in ["enter", "tab", "enter"] { tab.press(key) }
  expect shown(tab, "#cost") == "$900" and tab.is_focused("Kept plans")
}

test "a finger can choose a kept plan on a phone" {
  tab = open_blank_tab()
  tab.add_touch_screen()
  tab.resize(390, 844)
  tab.visit("/")
  tab.tap("Stay")
  tab.finger_down(css("#scene"), 0.0, -120.0)
  tab.finger_move(css("#scene"), 40.0, -120.0)
  tab.finger_up()
  for button in ["Clear", "Kept plans"] { tab.tap(button) }
  expect not tab.overflows_horizontally(css("dialog"))
  tab.tap(css(".choice"))
  expect shown(tab, "#cost") == "$8,680"
}
