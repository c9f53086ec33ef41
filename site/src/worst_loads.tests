// The Worst loads switch, as the player sees it.
import test_tabs { BrowserTab, becomes_true, css, open_tab }
import ./playing {
  answer_at, bracket, build, click_at, draw, go_to, headline, long_water_on_phone, open_with_plan,
  reading_at, shown, step_row, tap_at, test_span, touch,
}
import ./rules/notation { read_plan }
import ./rules/samples { frail_span, shallow_truss }

with test_tabs

fn ferry_cut_built() -> BrowserTab {
  tab = answer_at("Ferry Cut")
  build(tab)
  tab.click("Worst loads")
  tab
}

test "the switch works only at a result, and colors each piece by its worst load" {
  tab = open_tab("/")
  tab.click("Test span")
  tab.press("w")
  expect tab.is_disabled("Worst loads") and not tab.is_checked("Worst loads")
  for button in ["Skip to the result", "Worst loads"] { tab.click(button) }
  expect headline(tab) == "Worst loads in this test" and tab.count(css(".crane")) == 0
  expect reading_at(tab, 0.5, 1.0) == "Beam 4 · 13.6 t push · 34% at stage 4"
  expect tab.attribute(css(".member path[d='M 0 0 L 40 -80']"), "stroke") == "hsl(106 85% 70%)"

  tab.click("Worst loads")
  expect headline(tab) == "The span passes the test" and tab.count(css(".crane")) == 1
}

test "a build's worst loads include a stay that came down, and a click goes to a piece's stage" {
  tab = ferry_cut_built()
  expect tab.count(css(".member")) == 26 and tab.count(css(".member.stay")) == 3
  expect reading_at(tab, -0.4, 4.0) == "Stay 2 · 29.4 t pull · 85% at stage 16"
  expect reading_at(tab, 6.4, 2.0) == "Beam 15 · 32.0 t push · 80% at stage 53"
  expect reading_at(tab, 8.0, 2.0) == "Beam 20 · 28.4 t push · 72% at stage 39"
  expect reading_at(tab, 4.6, 0.0) == "Deck 11 · 42.3 t push · 94% at stage 33"
  expect headline(tab) == shown(tab, ".reading")

  click_at(tab, 4.6, 0.0)
  expect shown(tab, "#stage") == "Stage 33 of 61" and not tab.is_checked("Worst loads")
  expect shown(tab, ".caption p").starts_with("The crane is 16 m out")
  expect shown(tab, ".reading") == "Deck 11 · 42.3 t push · 94%"

  test_span(tab)
  tab.click("Worst loads")
  expect reading_at(tab, 4.6, 0.0) == "Deck 11 · 10.2 t pull · 23% at stage 6"
  expect tab.count(css(".member")) == 23
}

test "the piece that broke shows its overload, and choosing it turns the switch off" {
  tab = open_with_plan(:long_water, read_plan(frail_span))
  build(tab)
  tab.click("Worst loads")
  expect reading_at(tab, 2.6, -0.8) == "Beam 16 · 24.0 t push · 120% at stage 102"
  click_at(tab, 2.6, -0.8)
  expect headline(tab).starts_with("Beam 16 buckled") and not tab.is_checked("Worst loads")
}

test "a piece that bore nothing has no load, and one that never stood isn't shown" {
  tab = open_tab("/")
  build(tab)
  tab.click("Worst loads")
  expect reading_at(tab, 5.0, 0.0) == "Deck 13 · no load" and reading_at(tab, 7.0, 0.0) == ""
  expect tab.count(css(".member")) == 13
}

test "a span that's loose at stage 0 has no worst loads, but one that's overloaded there has" {
  set_time_limit(120s)
  tab = answer_at("Otter Gap")
  tab.click("Erase")
  for x in [2.0, 4.0] { click_at(tab, x, -2.0) }
  tab.click("Test span")
  tab.set_frame_rate(10)
  expect becomes_true(6s, () => tab.is_visible("Replay")) and shown(tab, "#cost") == "$5,870"
  tab.press("w")
  expect headline(tab).starts_with("Beam 5 swung loose") and shown(tab, "#stage") == "Stage 0 of 12"
  expect tab.is_disabled("Worst loads") and not tab.is_checked("Worst loads")

  overloaded = open_with_plan(:long_water, shallow_truss())
  test_span(overloaded)
  overloaded.click("Worst loads")
  expect reading_at(overloaded, 8.0, 1.0) == "Beam 31 · 52.7 t push · 132% at stage 0"
}

test "the keys come to every piece, stays included, and Enter goes to its stage" {
  set_time_limit(120s)
  tab = answer_at("Ferry Cut")
  build(tab)
  tab.press("w")
  tab.focus(css("#scene"))
  for _ in 0..3 { tab.press("left") }
  var found = Set<Text>()
  for _ in 0..26 {
    found.add(shown(tab, ".reading"))
    tab.press("right")
  }

  expect found.size == 26 and found.has("Stay 2 · 29.4 t pull · 85% at stage 16")
  while not shown(tab, ".reading").starts_with("Beam 20") { tab.press("left") }
  tab.press("enter")
  expect shown(tab, "#stage") == "Stage 39 of 61" and not tab.is_checked("Worst loads")
}

test "a row of the list stands for its piece" {
  tab = ferry_cut_built()
  tab.hover(step_row(11))
  expect shown(tab, ".reading") == "Deck 11 · 42.3 t push · 94% at stage 33"
  tab.click(step_row(11))
  expect shown(tab, "#stage") == "Stage 33 of 61"
}

test "the row that removes a stay stands for that stay too" {
  tab = ferry_cut_built()
  tab.hover(step_row(14))
  expect shown(tab, ".steps li:nth-child(14) .name") == "Remove stay 2"
  expect shown(tab, ".reading") == "Stay 2 · 29.4 t pull · 85% at stage 16"
  tab.click(step_row(14))
  expect not tab.is_checked("Worst loads") and shown(tab, "#stage") == "Stage 16 of 61"
  expect headline(tab) == "Fitting beam 12"
  expect shown(tab, ".caption p").contains(", and $5,651 has been paid.")
}

test "the row of a piece that never stood has no load, and leads back to the result" {
  tab = open_tab("/")
  build(tab)
  tab.click("Worst loads")
  tab.hover(step_row(16))
  expect shown(tab, ".reading") == "" and headline(tab) == "Worst loads in this build"
  tab.click(step_row(16))
  expect not tab.is_checked("Worst loads") and shown(tab, "#stage") == "Stage 20 of 42"
  expect shown(tab, ".reading") == "Deck 13 swung loose"
}

test "a deck with a gap has no worst loads in a test, but has them in a build" {
  tab = bracket()
  tab.set_frame_rate(10)
  tab.click("Test span")
  expect headline(tab) == "The deck has a gap" and shown(tab, "#cost") == "$2,070"
  tab.press("w")
  expect headline(tab) == "The deck has a gap"

  tab.press("p")
  expect becomes_true(4s, () => tab.is_visible("Replay")) and shown(tab, "#stage") == "Stage 7 of 7"
  expect headline(tab) == "The deck doesn't reach the far bank"
  tab.press("w")
  expect tab.is_checked("Worst loads")
  expect reading_at(tab, 1.0, 0.0) == "Deck 1 · 10.8 t pull · 25% at stage 7"
  expect reading_at(tab, 1.0, -1.0) == "Beam 2 · 15.3 t push · 62% at stage 7"
  expect reading_at(tab, 3.5, 0.0) == "Deck 3 · no load"
}

test "a drag from a piece moves the picture, and chooses nothing" {
  tab = ferry_cut_built()
  tab.click("Zoom in")
  view_before = tab.attribute(css("#scene"), "viewBox")
  draw(tab, (4.6, 0.0), (6.6, 0.0))
  expect tab.is_checked("Worst loads") and tab.attribute(css("#scene"), "viewBox") != view_before
}

test "going to any stage, or leaving the trial, turns the switch off" {
  set_time_limit(120s)
  tab = ferry_cut_built()
  expect tab.is_checked("Worst loads")
  match each(
    "slider",
    "tab",
    "Go to the start",
    "Go to the last piece",
    "Replay",
    "Test span",
    "Edit",
  ) {
    "slider" => tab.type("Stage", "60")
    "tab" => go_to(tab, "Mill Race")
    button => tab.click(button)
  }

  expect tab.count(css("[role=switch]:checked")) == 0 and tab.count(css(".crane")) == 1
}

fn expect_to_fit(tab: BrowserTab, width: Int) {
  for selector in ["html", ".site"] { expect not tab.overflows_horizontally(css(selector)) }
  site = tab.bounding_box(css(".site"))
  boxes = tab.bounding_boxes(css(".site :is(button, label, .badge, .chart), #scene"))
  for at, box in boxes {
    expect site.x <= box.x and box.x + box.width <= min(site.x + site.width, F64(width))
    expect not boxes[..at].any(other => other.overlaps(box))
  }
}

test "on a phone, a finger tests Long Water, reads a worst load and goes to its stage" {
  set_time_limit(120s)
  (width, uses_button) = each((390, true), (320, false))
  tab = long_water_on_phone(width: width)
  for button in ["Show an answer", "Test span", "Skip to the result"] {
    tab.tap(button)
    expect_to_fit(tab, width)
  }

  expect shown(tab, "#stage") == "Stage 22 of 22" and shown(tab, ".caption p").contains("was 92%")
  for button in ["Worst loads", "Zoom in", "Zoom in"] { tab.tap(button) }
  for x in [10.0, 8.0] {
    tap_at(tab, x, 2.0)
    expect tab.is_checked("Worst loads") and tab.count(css(".chosen")) == 1
  }

  expect headline(tab) == "Beam 22 · 36.6 t push · 92% at stage 10"
  expect_to_fit(tab, width)

  // A pinch that begins on that piece chooses nothing.
  touch(tab, 8.0, 2.0)
  touch(tab, 10.0, 1.0, finger: 2)
  for finger in [2, 1] { tab.finger_up(finger: finger) }
  expect tab.is_checked("Worst loads")

  if uses_button { tab.tap("Go to stage 10") } else { tap_at(tab, 8.0, 2.0) }
  expect shown(tab, "#stage") == "Stage 10 of 22" and not tab.is_checked("Worst loads")
  expect_to_fit(tab, width)
}
