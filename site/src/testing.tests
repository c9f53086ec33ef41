// The test of the finished span, as the player sees it.
import test_tabs { BrowserTab, becomes_true, css, open_tab, wait }
import ./playing {
  aim, answer_at, build, click_at, draw, headline, kept_costs, open_at, open_with_plan, save_of,
  shown, step_row, test_span,
}
import ./rules/answers { starting_plan, worked_answer }
import ./rules/levels { Level }
import ./rules/notation { read_piece, read_plan }
import ./rules/samples { decks_first, frail_span, shallow_truss }

with test_tabs

test "the first bridge passes the test, which pays for nothing and opens nothing" {
  tab = open_tab("/")
  test_span(tab)
  expect headline(tab) == "The span passes the test" and shown(tab, "#stage") == "Stage 12 of 12"
  expect shown(tab, ".caption p")
    == "It bore the crane all the way across, and the worst strain was 34%. The bridge still has to be built."
  expect tab.count(css(".member")) == 18 and tab.count(css(".unbuilt, .firework, .reach")) == 0
  expect shown(tab, "[aria-selected=true] .stars") == "☆☆☆" and kept_costs(tab).is_empty()
  expect tab.is_disabled("Undo") and shown(tab, "#cost") == "$8,620"
}

test "a test plays, pauses and goes to any stage as a build does, and is labeled as a test" {
  tab = open_tab("/")
  tab.set_frame_rate(10)
  expect shown(tab, ".trial-bar .badge") == ""
  tab.press("t")
  expect headline(tab) == "Testing the span's own weight" and tab.count(css(".member")) == 18
  wait(1100ms)
  tab.press("p")
  wait(1s)
  expect shown(tab, "#stage") == "Stage 3 of 12" and shown(tab, ".trial-bar .badge") == "Span test"
  tab.type("Stage", "4")
  expect shown(tab, ".caption p")
    == "The crane is 4 m out. Hardest worked is beam 4, at 34% of its limit."

  tab.click("Resume")
  expect becomes_true(4s, () => tab.is_visible("Replay"))
  tab.click("Replay")
  expect shown(tab, "#stage") == "Stage 0 of 12"
  tab.click("Build")
  expect shown(tab, "#stage") == "Stage 0 of 42" and shown(tab, ".trial-bar .badge") == "The build"
}

test "a test has no stays, and one that it leaves out doesn't hide the steel behind it" {
  tab = open_with_plan(:otter_gap, read_plan(decks_first))
  test_span(tab)
  expect headline(tab) == "The span passes the test" and shown(tab, "#cost") == "$6,886"
  expect tab.count(css(".member")) == 14 and tab.count(css(".member.stay")) == 0
  aim(tab, 1.2, -0.8)
  expect shown(tab, ".reading").starts_with("Beam 7")
}

test "a deck with a gap isn't tested, and a chain of decks fails as a loose frame" {
  tab = open_at("Otter Gap")
  tab.set_frame_rate(10)
  draw(tab, (0.0, 0.0), (3.0, 0.0))
  draw(tab, (3.0, 0.0), (5.0, 0.0))
  tab.click("Test span")
  expect headline(tab) == "The deck has a gap" and tab.count(css("#stage, .member")) == 0

  draw(tab, (5.0, 0.0), (8.0, 0.0))
  expect headline(tab) == "Otter Gap, 16 m"
  tab.click("Test span")
  expect becomes_true(4s, () => tab.is_visible("◀◀ Rewinding"))
  wait(2s)
  expect headline(tab)
    == "Deck 1 swung loose under the span's own weight, with the crane on the near bank"
  expect shown(tab, ".caption p").starts_with("The frame is loose")
  expect shown(tab, "#stage") == "Stage 0 of 12" and not tab.is_visible("Renumber from here")
}

test "steel that's joined to no anchor is named and marked, and nothing is tested" {
  tab = answer_at("Otter Gap")
  draw(tab, (2.0, 2.0), (4.0, 2.0))
  build(tab)
  tab.click("Test span")
  expect headline(tab) == "Beam 15 is joined to no anchor"
    and tab.count(css("#stage, .member")) == 0
  expect tab.attribute(css(".culprit"), "d") == "M 80 -80 L 160 -80"
  tab.press("escape")
  expect headline(tab) == "Step 15 has nothing to hold on to"
}

test "a span that can't bear its own weight fails at its first stage" {
  tab = open_with_plan(:long_water, shallow_truss())
  test_span(tab)
  expect headline(tab)
    == "Beam 31 buckled under the span's own weight, with the crane on the near bank"
  expect shown(tab, "#stage") == "Stage 0 of 22" and shown(tab, "#cost") == "$13,640"
  expect shown(tab, ".reading") == "Beam 31 · 52.7 t push · 132%"
  aim(tab, 10.0, 1.0)
  expect shown(tab, ".reading") == "Beam 32 · 52.7 t push · 132%"
}

// All that a test has to leave alone.
fn desk_and_save(tab: BrowserTab) -> (Text, Bool, Bool, Text) {
  marked_step = shown(tab, "[aria-current=step] .position")
  (marked_step, tab.is_enabled("Undo"), tab.is_enabled("Redo"), save_of(tab))
}

test "a test that passes, fails or is refused leaves the gold line, Undo and the save alone" {
  set_time_limit(120s)
  (level, plan) = each(
    (Level.otter_gap, decks_first),
    (Level.long_water, frail_span),
    (Level.otter_gap, "deck 0,0 2,0; beam 0,-2 2,0; deck 2,0 5,0"),
  )
  tab = open_with_plan(level, read_plan(plan))
  for button in ["Clear", "Undo"] { tab.click(button) }
  tab.click(step_row(2))
  before = desk_and_save(tab)
  expect before.0 == "2" and before.2

  tab.click("Test span")
  if tab.is_visible("Pause") {
    for button in ["Go to the start", "Go to the last piece"] { tab.click(button) }
    tab.click(step_row(3))
    expect tab.is_visible("Replay") and shown(tab, ".reading").starts_with("Deck 3")
  }

  expect desk_and_save(tab) == before
  tab.press("escape")
  expect desk_and_save(tab) == before
}

fn diagnosis(tab: BrowserTab) -> Text { shown(tab, ".diagnosis") }

test "a build that falls for its order says that the span passes" {
  (level, plan, stage, fall) = each(
    (Level.mill_race, starting_plan(:mill_race), "Stage 20 of", "Deck 13 swung loose"),
    (Level.otter_gap, read_plan(decks_first), "Stage 4 of", "Deck 1 swung loose"),
  )

  tab = open_with_plan(level, plan)
  test_span(tab)
  expect diagnosis(tab) == ""
  build(tab)
  expect headline(tab).starts_with(fall) and shown(tab, "#stage").starts_with(stage)
  expect diagnosis(tab) == "The finished span passes the test, so look at the order and the stays."
  expect not tab.is_visible("See the test")
}

test "a build whose span fails too has a button that shows that test" {
  tab = open_with_plan(:long_water, read_plan(frail_span))
  build(tab)
  expect diagnosis(tab) == "The finished span fails the test too."
  for button in ["See the test", "Skip to the result"] { tab.click(button) }
  expect headline(tab) == "Beam 16 buckled in the test, with the crane 6 m out"
  expect shown(tab, ".caption p")
    == "It was pushed with 32.4 t, and its limit is 20.0 t. Long beams buckle soonest. Try a deeper truss of shorter beams."
  expect shown(tab, "#stage") == "Stage 5 of 22" and not tab.is_visible("See the test")
}

test "a build that falls with a gap in its deck says that the deck isn't finished" {
  tab = open_with_plan(:otter_gap, read_plan("deck 0,0 3,0; deck 3,0 5,0"))
  build(tab)
  expect headline(tab).starts_with("Deck 1 swung loose") and not tab.is_visible("See the test")
  expect diagnosis(tab) == "The span's deck isn't finished, so it can't be tested yet."
}

test "a build that snags says whether the order or the design is at fault" {
  var plan = worked_answer(:otter_gap)
  plan.add(read_piece("beam 2,2 4,2"), 0)
  tab = open_with_plan(:otter_gap, plan)
  tab.click("Build")
  expect diagnosis(tab) == "The finished span fails the test too."
  tab.click("See the test")
  expect headline(tab) == "Beam 1 is joined to no anchor"

  draw(tab, (2.0, 0.0), (2.0, 2.0))
  tab.click("Erase")
  click_at(tab, 3.0, 2.0)
  tab.click("Go to the start")
  tab.click("Number")
  click_at(tab, 2.0, 1.0)
  tab.click("Build")
  expect headline(tab) == "Step 1 has nothing to hold on to" and diagnosis(tab).contains("passes")
}

test "the instructions list the same shortcuts while a test is showing" {
  tab = open_tab("/")
  tab.click("How to play")
  listed = shown(tab, "dl.shortcuts")
  expect listed.contains("Test the span") and listed.contains("Worst loads")
  for button in ["Close", "Test span", "How to play"] { tab.click(button) }
  expect shown(tab, "dl.shortcuts") == listed
}
