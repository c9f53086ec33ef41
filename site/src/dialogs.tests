// A double click in a dialog acts once, and does nothing to the page behind it.
import test_tabs { BrowserTab, css, open_tab }
import ./playing { draw, go_to, shown }

with test_tabs

// Otter Gap's answer, with a beam added, has been cleared.
fn with_kept_plan() -> BrowserTab {
  tab = open_tab("/")
  tab.resize(1366, 768)
  go_to(tab, "Otter Gap")
  tab.click("Show an answer")
  draw(tab, (5.0, -2.0), (8.0, -2.0))
  tab.click("Clear")
  tab
}

test "a double click on a kept plan erases none of it, and is one change to undo" {
  tab = with_kept_plan()
  for button in ["Erase", "Kept plans"] { tab.click(button) }
  tab.double_click(css(".choice strong"))
  expect shown(tab, "#cost") == "$7,270" and tab.count(css(".drawn")) == 15
  tab.click("Undo")
  expect shown(tab, "#cost") == "$0"
}

test "a double click on a kept plan begins no stroke" {
  tab = with_kept_plan()
  tab.click("Kept plans")
  tab.double_click(css(".choice strong"))
  draw(tab, (2.0, 0.0), (3.0, 2.0))
  expect shown(tab, "#cost") == "$7,720"
}
