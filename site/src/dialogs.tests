// A double click in a dialog acts once, and does nothing to the page behind it.
import test_tabs { BrowserTab, css, open_tab, wait }
import ./playing { draw, go_to, shown }

with test_tabs

// Otter Gap's answer, with a beam added, has been cleared.
fn with_kept_plan() -> BrowserTab {
  tab = open_tab("/")
  tab.resize(1366, 768)
  go_to(tab, "Otter Gap")
  tab.click("Show an answer")
  draw(tab, (5.0, -2.0), (8.0, -2.0))
  tab.click("Clear")
  tab
}

test "a double click on a kept plan erases none of it, and is one change to undo" {
  tab = with_kept_plan()
  for button in ["Erase", "Kept plans"] { tab.click(button) }
  tab.double_click(css(".choice strong"))
  expect shown(tab, "#cost") == "$7,270" and tab.count(css(".drawn")) == 15
  tab.click("Undo")
  expect shown(tab, "#cost") == "$0"
}

test "a double click on a kept plan begins no stroke" {
  tab = with_kept_plan()
  tab.click("Kept plans")
  tab.double_click(css(".choice strong"))
  draw(tab, (2.0, 0.0), (3.0, 2.0))
  expect shown(tab, "#cost") == "$7,720"
}

// The last two are on a dialog's backdrop, over the thing that they name.
table Spot      | opener: Str   | selector: Str {
  plan          | "Kept plans"  | ".choice strong"
  close_plans   | "Kept plans"  | "dialog header button"
  close_help    | "How to play" | "dialog header button"
  over_clear    | "Kept plans"  | "aside footer > :last-child"
  over_crossing | "Kept plans"  | "[role=tab]:nth-child(2)"
}

// Presses so many times in a row, and returns what the page is then like. A finger never lands
// twice on the same pixel.
fn after_presses(count: Int, spot: Spot, is_touch: Bool) -> (Text, Int, Bool) {
  tab = open_tab("/", browser: "{count}")
  tab.resize(1366, 768)
  for button in ["Show an answer", spot.opener] { tab.click(button) }
  box = tab.bounding_box(css(spot.selector))
  (x, y) = (box.x + box.width / 2.0, box.y + box.height / 2.0)
  for press in 0..count {
    under = css(if press == 0 { "dialog" } else { "body" })
    corner = tab.bounding_box(under)
    if is_touch {
      tab.finger_down(under, x - corner.x - F64(press) * 10.0, y - corner.y)
      tab.finger_up()
    } else {
      tab.point_at(under, x - corner.x, y - corner.y)
      tab.pointer_down()
      tab.pointer_up()
    }

    wait(250ms)
  }

  expect tab.count(css("dialog")) == 0
  (tab.screen(), tab.count(css(".start")), tab.is_focused(spot.opener))
}

test "two clicks or taps that close a dialog leave the page just as one does" {
  set_time_limit(120s)
  (spot, is_touch) = (each(Spot.all), each(false, true))
  expect after_presses(2, spot, is_touch) == after_presses(1, spot, is_touch)
}

test "a separate click on the same spot works as usual" {
  tab = with_kept_plan()
  for button in ["Erase", "Kept plans"] { tab.click(button) }
  tab.double_click(css(".choice strong"))
  wait(600ms)
  tab.pointer_down()
  tab.pointer_up()
  expect shown(tab, "#cost") == "$6,670" and tab.is_enabled("Undo")
  tab.click("Undo")
  expect shown(tab, "#cost") == "$7,270"
}

test "a double click on Edit, which lies over the picture, begins no stroke either" {
  tab = open_tab("/")
  tab.click("Build")
  tab.double_click("Edit")
  expect tab.is_visible("Build") and tab.count(css(".start")) == 0
}
