import test_tabs { BrowserTab, becomes_true, css, open_tab, wait }
import ./playing {
  aim, answer_at, bracket, build, click_at, draw, go_to, headline, kept_costs, open_at,
  open_on_touch_screen, open_with_plan, shown, step_row, tap_at,
}
import ./rules/notation { read_plan }
import ./rules/samples { frail_span }

with test_tabs

// This is the example in README.md.
test "the first bridge falls, and opens once one beam is renumbered" {
  tab = open_tab("/")
  build(tab)
  expect headline(tab) == "Deck 13 swung loose while the crane was crawling to step 14"
  expect tab.count(css(".member")) == 13 and tab.count(css(".unbuilt")) == 5
  expect tab.count(css(".firework")) == 0 and shown(tab, "#stage") == "Stage 20 of 42"

  tab.click("Renumber from here")
  expect headline(tab) == "Which piece is step 14?"
  expect shown(tab, "[transform^='translate(220 -40)'] > .tag") == "18"
  click_at(tab, 5.5, 1.0)
  build(tab)
  expect headline(tab) == "The bridge is open ★★☆" and tab.count(css(".firework")) == 5
  expect shown(tab, ".caption p").ends_with("You paid $8,620 for 18 pieces.")
  tab.click("On to Otter Gap")
  expect headline(tab) == "Otter Gap, 16 m"
  draw(tab, (0.0, 0.0), (2.0, 0.0))
  expect shown(tab, "#cost") == "$600"
}

test "the forces and colors are those that statics gives" {
  tab = bracket()
  build(tab)
  expect headline(tab) == "The deck doesn't reach the far bank"

  // The joint carries the crane, the last deck and half of each other piece, which is 10,824 kg.
  aim(tab, 1.0, 0.0)
  expect shown(tab, ".reading") == "Deck 1 · 10.8 t pull · 25%"
  aim(tab, 1.0, -1.0)
  expect shown(tab, ".reading") == "Beam 2 · 15.3 t push · 62%"
  expect tab.attribute(css(".member.beam path"), "stroke") == "hsl(42 85% 70%)"
}

test "an overloaded beam is named, with its load and its limit" {
  tab = open_at("Otter Gap")
  draw(tab, (0.0, 0.0), (2.0, 0.0))
  draw(tab, (0.0, -2.0), (2.0, 0.0))
  draw(tab, (0.0, 0.0), (2.0, 2.0))
  draw(tab, (2.0, 0.0), (2.0, 2.0))
  draw(tab, (2.0, 0.0), (4.0, 0.0))
  draw(tab, (2.0, 2.0), (4.0, 0.0))
  draw(tab, (4.0, 0.0), (7.0, 0.0))
  build(tab)

  // With the crane 6 m out, the moment about the top anchor is 68.5 t m, and the strut's lever is
  // 2.83 m, which gives 24.2 t. It fails one square later.
  expect headline(tab) == "Beam 2 buckled while the crane was crawling to step 7"
  expect shown(tab, ".caption p").starts_with("It was pushed with 29.9 t, and its limit is 25.0 t.")
}

test "a build plays by itself, and can be paused, stepped through and resumed" {
  tab = open_tab("/")
  tab.set_frame_rate(10)
  tab.click("Build")
  wait(1500ms)
  tab.click("Pause")
  wait(2s)
  expect tab.count(css(".member")) == 2

  tab.click(step_row(7))
  expect headline(tab) == "Fitting beam 7" and tab.count(css(".member")) == 7
  expect shown(tab, ".caption p").starts_with("The crane is 2 m out, and $3,320 has been paid.")
  tab.click("Resume")
  wait(900ms)
  expect headline(tab) == "Fitting beam 8"
}

test "the plan can't be drawn on during a build, and any change ends the build" {
  tab = open_at("Otter Gap")
  draw(tab, (0.0, 0.0), (2.0, 0.0))
  tab.click("Build")
  draw(tab, (0.0, -2.0), (2.0, 0.0))
  expect shown(tab, "#cost") == "$600"
  tab.click("Undo")
  expect tab.is_visible("Build") and tab.count(css(".unbuilt")) == 0

  tab.click("Build")
  go_to(tab, "Mill Race")
  wait(200ms)
  expect headline(tab) == "Mill Race, 16 m"
}

test "the timeline has each stage's worst strain, and goes to any stage" {
  tab = bracket()
  tab.click("Build")
  expect tab.count(css(".chart rect[height='62']")) == 0
  tab.click("Skip to the result")
  expect shown(tab, "#stage") == "Stage 7 of 7"

  // The strut bears 25 t, and carries 1.4 t, then 7.1, 12.8 and 15.3.
  heights = [4, 5, 6, 7].map(n => tab.attribute(css(".chart rect[x='{n}.1']"), "height") else "")
  expect heights == ["6", "29", "52", "62"]

  tab.type("Stage", "5")
  expect headline(tab) == "Crawling to step 3" and tab.count(css(".member")) == 2
  expect shown(tab, ".caption p")
    == "The crane is 2 m out, and $1,170 has been paid. Hardest worked is beam 2, at 29% of its limit."
  expect (tab.attribute(css(".crane"), "transform") else "").starts_with("translate(40 ")
  expect tab.count(css(".chart rect[height='62']")) == 1
}

test "a collapse plays out, and then rewinds to the stage and the piece that failed" {
  tab = open_tab("/")
  tab.set_frame_rate(10)
  build(tab)
  at_failure = tab.attribute(css(".crane"), "transform")
  tab.type("Stage", "19")
  tab.click("Resume")
  wait(2500ms)
  expect tab.attribute(css(".crane"), "transform") != at_failure
  expect becomes_true(1s, () => tab.is_visible("◀◀ Rewinding"))
  wait(2s)
  expect shown(tab, "#stage") == "Stage 20 of 42" and tab.is_visible("Replay")
  expect tab.attribute(css(".crane"), "transform") == at_failure
  expect shown(tab, ".reading") == "Deck 13 swung loose" and tab.count(css(".culprit")) == 1
}

// Where the crane and each standing piece are drawn.
fn frame_and_crane(tab: BrowserTab) -> List<Text?> {
  members = List.filled_by(tab.count(css(".member")), at => {
    tab.attribute(css(":nth-child({at + 1} of .member) > path"), "d")
  })

  members + [tab.attribute(css(".crane"), "transform")]
}

test "a fall has no worst loads, and pausing it goes back to the stage that failed" {
  set_time_limit(120s)
  tab = open_tab("/")
  tab.set_frame_rate(10)
  build(tab)
  at_failure = frame_and_crane(tab)
  for button in ["Replay", "Fast"] { tab.click(button) }
  expect becomes_true(4s, () => headline(tab).starts_with("Deck 13"))
  wait(1s)
  expect frame_and_crane(tab) != at_failure and tab.is_disabled("Worst loads")
  tab.press("w")
  expect not tab.is_checked("Worst loads") and headline(tab).starts_with("Deck 13")

  tab.click("Pause")
  expect frame_and_crane(tab) == at_failure and shown(tab, "#stage") == "Stage 20 of 42"
  expect shown(tab, ".reading") == "Deck 13 swung loose"
  expect tab.is_visible("Replay") and tab.is_enabled("Worst loads")
}

test "a device that asks for less motion goes straight to the piece that failed" {
  tab = open_tab("/")
  tab.set_reduced_motion(true)
  tab.set_frame_rate(10)
  build(tab)
  tab.type("Stage", "19")
  tab.click("Resume")
  wait(1s)
  expect shown(tab, ".reading") == "Deck 13 swung loose" and tab.is_visible("Replay")
}

test "a collapse that's cut short leaves nothing behind" {
  tab = open_tab("/")
  tab.set_frame_rate(10)
  tab.click("Build")
  tab.click("Fast")
  expect becomes_true(4s, () => headline(tab).starts_with("Deck 13"))
  wait(1s)
  tab.click("Renumber from here")
  expect headline(tab) == "Which piece is step 14?"
  tab.click("Build")
  expect tab.count(css(".member")) == 0
}

test "dragging over the bars shows the stage under the pointer, and the list keeps up" {
  tab = answer_at("Long Water")
  tab.click("Build")
  tab.point_at(css(".chart svg"), 3.8, 50.0)
  tab.pointer_down()
  expect shown(tab, "#stage") == "Stage 3 of 97"
  tab.point_at(css(".chart svg"), 46.2, 50.0)
  tab.pointer_up()
  tab.point_at(css(".chart svg"), 10.0, 50.0)
  expect shown(tab, "#stage") == "Stage 46 of 97"
  expect shown(tab, "[aria-current=step] .position") == "34"
  expect tab.bounding_box(css("[aria-current=step]")).overlaps(tab.bounding_box(css(".steps")))
}

test "when fitting a piece brings the bridge down, the mend goes in just before that piece" {
  tab = open_at("Otter Gap")
  draw(tab, (0.0, 0.0), (2.0, 0.0))
  draw(tab, (2.0, 0.0), (2.0, 1.0))
  build(tab)
  expect headline(tab) == "Deck 1 swung loose while the crane was fitting beam 2"
  tab.click("Edit")
  expect headline(tab) == "What you draw now becomes step 2"
  draw(tab, (0.0, -2.0), (2.0, 0.0))
  build(tab)
  expect headline(tab) == "The deck doesn't reach the far bank"
}

test "a lone deck holds itself out, but falls once it has a stay from below" {
  tab = open_at("Otter Gap")
  draw(tab, (0.0, 0.0), (2.0, 0.0))
  build(tab)
  expect headline(tab) == "The deck doesn't reach the far bank"
  expect shown(tab, ".caption p").starts_with("Nothing fell")
  tab.click("Stay")
  draw(tab, (0.0, -2.0), (2.0, 0.0))
  build(tab)
  expect headline(tab) == "Stay 2 went slack while the crane was fitting stay 2"
  expect shown(tab, "#stage") == "Stage 3 of 4" and shown(tab, "#cost") == "$771"
}

test "the piece that failed is labeled, and not one that a finger last touched" {
  tab = open_on_touch_screen()
  tap_at(tab, 1.0, 0.0)
  tab.tap("Build")
  tab.tap("Skip to the result")
  expect shown(tab, ".reading") == "Deck 13 swung loose"
}

test "however a collapse is reached, the label is on what failed until another is pointed at" {
  set_time_limit(120s)
  tab = open_tab("/")
  tab.set_frame_rate(10)
  tab.press("p")
  tab.type("Stage", "19")
  tab.press_in(css("#scene"), "up")
  expect shown(tab, ".reading").contains("%")

  match each(0..4) {
    0 => tab.press_in("Skip to the result", "enter")
    1 => tab.type("Stage", "20")
    2 => tab.press_in(step_row(18), "enter")
    else => {
      tab.press("p")
      expect becomes_true(6s, () => tab.is_visible("Replay"))
    }
  }

  expect shown(tab, ".reading") == "Deck 13 swung loose"
  tab.press_in(css("#scene"), "right")
  expect shown(tab, ".reading") == "Beam 3"
  tab.hover(step_row(5))
  expect shown(tab, ".reading") == "Deck 5"
}

test "a row that's undone from under the pointer doesn't keep the label" {
  tab = open_at("Otter Gap")
  draw(tab, (0.0, 0.0), (2.0, 0.0))
  draw(tab, (2.0, 0.0), (2.0, 1.0))
  draw(tab, (0.0, 0.0), (0.0, 1.0))
  tab.hover(step_row(3))
  tab.press("ctrl+z")
  build(tab)
  expect shown(tab, ".reading") == "Deck 1 swung loose"
  aim(tab, 2.0, 0.6)
  expect shown(tab, ".reading") == "Beam 2"
}

test "the bridge opens only once the crane is home again" {
  tab = answer_at("Ferry Cut")
  tab.click("Build")
  for (stage, activity) in [
    ("45", "Driving across"), ("46", "Driving home"), ("60", "Driving home"),
  ] {
    tab.type("Stage", stage)
    expect headline(tab) == activity and shown(tab, "[aria-selected=true] .stars") == "☆☆☆"
  }

  tab.type("Stage", "61")
  expect headline(tab) == "The bridge is open ★★☆" and shown(tab, "#stage") == "Stage 61 of 61"
}

test "the last crossing opens with no next one to go on to" {
  tab = answer_at("Long Water")
  build(tab)
  expect headline(tab) == "The bridge is open ★★☆" and shown(tab, "#stage") == "Stage 97 of 97"
  expect shown(tab, ".caption p")
    == "Every stage held, and the worst strain was 95%. You paid $20,981 for 45 pieces."
  expect tab.count(css(".caption button")) == 0
}

test "a bridge that falls on the drive home says where, and wins nothing" {
  tab = open_with_plan(:long_water, read_plan(frail_span))
  build(tab)
  expect headline(tab) == "Beam 16 buckled while the crane was driving home, 26 m out"
  expect shown(tab, ".caption p").starts_with("It was pushed with 24.0 t, and its limit is 20.0 t.")
  expect shown(tab, "#stage") == "Stage 102 of 117" and shown(tab, "#cost") == "$14,201"
  expect shown(tab, "[aria-selected=true] .stars") == "☆☆☆" and kept_costs(tab).is_empty()
}
