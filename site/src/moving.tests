// The Move tool, as the player sees it.
import test_tabs { BrowserTab, css, open_tab }
import ./playing {
  aim, answer_at, build, click_at, draw, headline, kept_costs, open_at, open_with_plan, shown,
  step_row, test_span,
}
import ./rules/notation { read_plan }

with test_tabs

// Each step in the list, as in "Beam, 4.5 m $450".
fn rows(tab: BrowserTab) -> List<Text> {
  charges = tab.texts(css(".step .charge"))
  var rows = List<Text>()
  for at, name in tab.texts(css(".step .name")) { rows.push("{name} {charges[at]}") }
  rows
}

fn changed(take rows: List<Text>, changes: [(Int, Str)]) -> List<Text> {
  for (number, row) in changes { rows[number - 1] = row }
  rows
}

fn has_piece(tab: BrowserTab, path: Str) -> Bool { tab.count(css(".drawn path[d='{path}']")) == 1 }

fn gold_line(tab: BrowserTab) -> Text { shown(tab, "[aria-current=step] .position") }

test "a drag or two clicks move a joint, and its pieces keep their numbers" {
  tab = answer_at("Otter Gap")
  tab.click("Move")
  answer = rows(tab)
  expect shown(tab, "#cost") == "$6,670" and answer.size == 14
  draw(tab, (3.0, -2.0), (3.0, -1.0))
  (long, short) = ("Beam, 4.5 m $450", "Beam, 2.8 m $280")
  expect rows(tab) == changed(answer, [(5, long), (6, short), (8, short), (9, long)])
  expect shown(tab, "#cost") == "$6,430"

  click_at(tab, 5.0, -2.0)
  click_at(tab, 5.0, -1.0)
  expect shown(tab, "#cost") == "$6,040"
  build(tab)
  expect headline(tab) == "The bridge is open ★★☆" and shown(tab, "#stage") == "Stage 38 of 38"
  expect shown(tab, ".caption p")
    == "Every stage held, and the worst strain was 89%. You paid $6,040 for 14 pieces."
}

test "a move is one change, which is saved and shelves nothing" {
  tab = answer_at("Otter Gap")
  tab.click("Move")
  answer = rows(tab)
  draw(tab, (3.0, -2.0), (3.0, -1.0))
  click_at(tab, 5.0, -2.0)
  click_at(tab, 5.0, -1.0)
  reshaped = rows(tab)
  tab.click("Undo")
  expect shown(tab, "#cost") == "$6,430"
  tab.click("Undo")
  expect shown(tab, "#cost") == "$6,670" and rows(tab) == answer

  for _ in 0..2 { tab.click("Redo") }
  tab.reload()
  expect shown(tab, "#cost") == "$6,040" and rows(tab) == reshaped
  expect not tab.screen().contains("damaged") and kept_costs(tab).is_empty()
}

test "a move leaves Best and the stars alone" {
  tab = answer_at("Otter Gap")
  build(tab)
  tab.click("Move")
  draw(tab, (3.0, -2.0), (3.0, -1.0))
  tab.reload()
  expect shown(tab, "#cost") == "$6,430" and kept_costs(tab) == ["$6,670"]
  expect shown(tab, "[aria-selected=true] .stars") == "★★☆"
}

test "a stay follows its joint and comes down at the same step, and the gold line stays" {
  tab = answer_at("Ferry Cut")
  tab.click(step_row(5))
  answer = rows(tab)
  expect shown(tab, "#cost") == "$12,485"
  tab.click("Move")
  draw(tab, (6.0, 0.0), (5.0, 0.0))
  expect rows(tab) == changed(answer, [
    (11, "Deck, 2.0 m $300"),
    (12, "Beam, 4.0 m $400"),
    (13, "Stay, 15.6 m $468"),
    (16, "Beam, 5.7 m $570"),
    (17, "Deck, 6.0 m $900"),
  ])
  expect rows(tab)[28] == "Remove stay 13 free" and gold_line(tab) == "5"
  expect shown(tab, "#cost") == "$12,507"

  test_span(tab)
  expect headline(tab) == "The span passes the test" and shown(tab, ".caption p").contains("79%")
  build(tab)
  expect headline(tab).starts_with("Deck 17 buckled")
    and shown(tab, "#stage").starts_with("Stage 32 ")
  expect shown(tab, ".caption p").starts_with("It was pushed with 22.5 t")
}

test "a piece's end can be taken off an anchor, which stays, and put back on it" {
  tab = answer_at("Otter Gap")
  tab.click("Move")
  (answer, anchors) = (rows(tab), tab.bounding_boxes(css(".anchor")))
  draw(tab, (8.0, -2.0), (7.0, -2.0))
  expect tab.bounding_boxes(css(".anchor")) == anchors and has_piece(tab, "M 240 0 L 280 80")
  expect rows(tab) == changed(answer, [(13, "Beam, 4.5 m $450")])
    and shown(tab, "#cost") == "$6,550"
  build(tab)
  expect headline(tab).starts_with("Beam 2 buckled")
    and shown(tab, "#stage").starts_with("Stage 22 ")
  expect shown(tab, ".caption p").starts_with("It was pushed with 41.1 t")

  tab.click("Move")
  draw(tab, (7.0, -2.0), (8.0, -2.0))
  expect rows(tab) == answer and has_piece(tab, "M 240 0 L 320 80")
  build(tab)
  expect headline(tab) == "The bridge is open ★★☆" and shown(tab, "#stage") == "Stage 38 of 38"
}

test "a joint that's put on another is joined to it, and Undo parts them again" {
  tab = open_at("Otter Gap")
  draw(tab, (0.0, 0.0), (2.0, 0.0))
  draw(tab, (0.0, 0.0), (1.0, 2.0))
  draw(tab, (2.0, 0.0), (2.0, 2.0))
  expect shown(tab, "#cost") == "$1,450"
  tab.click("Move")
  draw(tab, (1.0, 2.0), (2.0, 2.0))
  expect shown(tab, "#cost") == "$1,570"
  draw(tab, (2.0, 2.0), (1.0, 1.0))
  expect rows(tab) == ["Deck, 4.0 m $600", "Beam, 2.8 m $280", "Beam, 2.8 m $280"]
  expect shown(tab, "#cost") == "$1,160"

  for _ in 0..2 { tab.click("Undo") }
  expect has_piece(tab, "M 0 0 L 40 -80") and has_piece(tab, "M 80 0 L 80 -80")
}

fn pick_up_and_take(tab: BrowserTab, from: (F64, F64), to: (F64, F64)) {
  aim(tab, from.0, from.1)
  tab.pointer_down()
  aim(tab, to.0, to.1)
}

fn expect_starting_plan_and_empty_hand(tab: BrowserTab) {
  expect shown(tab, "#cost") == "$8,620" and tab.is_disabled("Undo")
  expect tab.count(css(".start")) == 0
}

test "an empty dot gives nothing to pick up, and a joint that's let go changes nothing" {
  tab = open_tab("/")
  tab.press("m")
  draw(tab, (4.0, 3.0), (4.0, 2.0))
  expect_starting_plan_and_empty_hand(tab)
  click_at(tab, 4.0, 2.0)
  expect_starting_plan_and_empty_hand(tab)

  for key in ["escape", "b"] {
    pick_up_and_take(tab, (3.0, 2.0), (3.0, 1.0))
    expect tab.count(css(".start")) == 1
    tab.press(key)
    tab.pointer_up()
    expect_starting_plan_and_empty_hand(tab)
  }

  tab.press("m")
  pick_up_and_take(tab, (3.0, 2.0), (3.0, 1.0))
  aim(tab, 3.0, 2.0)
  tab.pointer_up()
  expect_starting_plan_and_empty_hand(tab)
  for _ in 0..2 { click_at(tab, 3.0, 2.0) }
  expect_starting_plan_and_empty_hand(tab)

  // This is let go above the picture.
  draw(tab, (3.0, 2.0), (3.0, 5.7))
  expect_starting_plan_and_empty_hand(tab)
}

test "a joint in hand shows where its pieces would go, and what the plan would cost" {
  tab = answer_at("Otter Gap")
  tab.click("Move")
  pick_up_and_take(tab, (3.0, -2.0), (3.0, -1.0))
  expect tab.count(css(".sketch")) == 4 and tab.count(css(".drawn.absent")) == 4
  for path in ["M 40 80 L 120 40", "M 80 0 L 120 40", "M 120 40 L 160 0", "M 120 40 L 200 80"] {
    expect tab.count(css(".sketch.beam path[d='{path}']")) == 1
  }

  expect shown(tab, ".callout") == "Cost $6,430" and headline(tab) == "The plan would cost $6,430"
  expect shown(tab, "#cost") == "$6,670"

  aim(tab, 4.0, -3.0)
  expect shown(tab, ".callout") == "Too long" and shown(tab, ".caption p") == "Too long."
  expect headline(tab) == "Beam 6 can't follow the joint there"
  expect tab.attribute(css(".sketch.refused path"), "d") == "M 80 0 L 160 120"

  aim(tab, 3.0, -1.0)
  tab.pointer_up()
  expect tab.count(css(".sketch, .callout, .absent")) == 0 and headline(tab) == "Otter Gap, 16 m"
}

test "a move that can't be made says why, and changes nothing" {
  tab = open_tab("/")
  tab.press("m")
  for (joint, to, reason) in [
    ((3.0, 2.0), (4.0, 3.0), "Beam 8 can't follow the joint there. Too long."),
    (
      (7.0, 2.0),
      (7.0, 0.0),
      "Beam 15 can't follow the joint there. Beams only join at their ends.",
    ),
    ((-3.0, 0.0), (-1.0, 2.0), "Beam 1 can't follow the joint there. A piece's ends can't meet."),
    ((-3.0, 0.0), (0.0, 0.0), "Beam 1 can't follow the joint there. There's a piece here already."),
  ] {
    draw(tab, joint, to)
    expect tab.is_visible(reason)
    expect_starting_plan_and_empty_hand(tab)
  }
}

test "deck that's moved off the road is saved as a beam, at a beam's price" {
  tab = open_with_plan(:otter_gap, read_plan("deck 0,0 2,0; beam 2,0 4,1"))
  tab.click("Move")
  draw(tab, (4.0, 1.0), (4.0, 0.0))
  draw(tab, (0.0, 0.0), (0.0, 1.0))
  tab.reload()
  expect rows(tab) == ["Beam, 4.5 m $450", "Deck, 4.0 m $600"]
}

test "the keys alone move a joint, in the whole picture or an enlarged one" {
  set_time_limit(120s)
  tab = answer_at("Ferry Cut")
  answer = rows(tab)
  tab.focus(css("#scene"))
  keys = "m up up {each("", "= = ")}{"right ".repeat(11)}enter down enter"
  for key in keys.words() { tab.press(key) }
  (long, short) = ("Beam, 4.5 m $450", "Beam, 2.8 m $280")
  expect rows(tab) == changed(answer, [(25, short), (26, short), (27, long)])
  build(tab)
  expect headline(tab) == "The bridge is open ★★☆" and shown(tab, "#stage") == "Stage 61 of 61"
  expect shown(tab, "#cost") == "$12,195"
}

test "a joint in hand is let go when another tab changes the plan" {
  (first, second) = (answer_at("Otter Gap"), open_at("Otter Gap"))
  first.click("Move")
  click_at(first, 3.0, -2.0)
  second.click("Move")
  draw(second, (5.0, -2.0), (5.0, -1.0))
  click_at(first, 3.0, -1.0)
  expect has_piece(first, "M 40 80 L 120 80") and rows(first) == rows(second)
}
