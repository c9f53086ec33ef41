// What the caption advises when a step can't be done.
import test_tabs { BrowserTab }
import ./playing { answer_at, build, draw, headline, open_at, shown }

with test_tabs

fn advice(tab: BrowserTab) -> Text { shown(tab, ".caption p") }

test "a stay that's tied to the middle of a deck is told where one can be tied" {
  tab = answer_at("Ferry Cut")
  tab.click("Stay")
  draw(tab, (-1.0, 5.0), (5.0, 0.0))
  told =
    "A stay can be tied only where steel ends, or to a ring or an anchor. Redraw it, or erase it."
  expect headline(tab) == "Step 28 has nothing to hold on to" and shown(tab, "#cost") == "$12,953"
  expect advice(tab) == told
  build(tab)
  expect headline(tab) == "Step 28 has nothing to hold on to"
  expect shown(tab, "#stage").starts_with("Stage 37 of")
  expect advice(tab) == "{told} The finished span passes the test."
}

test "a beam that touches nothing is told to take a later number only once that would hold it" {
  tab = answer_at("Otter Gap")
  told = "No steel joins it to an anchor. Join it to the rest, or erase it."
  draw(tab, (2.0, 2.0), (4.0, 2.0))
  expect headline(tab) == "Step 15 has nothing to hold on to" and shown(tab, "#cost") == "$7,070"
  expect advice(tab) == told
  draw(tab, (4.0, 2.0), (6.0, 2.0))
  expect advice(tab) == told and shown(tab, "#cost") == "$7,470"

  tab.click("Undo")
  draw(tab, (2.0, 0.0), (2.0, 2.0))
  expect headline(tab) == "Step 15 has nothing to hold on to" and shown(tab, "#cost") == "$7,470"
  expect advice(tab).ends_with("Give it a later number.")
}

test "a beam that's out of reach of the whole road is told to be redrawn" {
  tab = answer_at("Otter Gap")
  for from in [(2.0, 0.0), (4.0, 0.0), (6.0, 3.0)] { draw(tab, from, (3.0, 3.0)) }
  told =
    "The crane can't reach it from anywhere on the road. Redraw it shorter, or nearer the road."
  expect headline(tab) == "Step 17 is out of the crane's reach" and advice(tab) == told
  build(tab)
  expect advice(tab) == "{told} The finished span passes the test."
}

test "a beam that hangs on one that's out of reach names that one, on the desk and in a build" {
  tab = answer_at("Otter Gap")
  draw(tab, (3.0, 3.0), (3.0, 2.0))
  draw(tab, (3.0, 3.0), (6.0, 3.0))
  draw(tab, (6.0, 3.0), (6.0, 0.0))
  told = advice(tab)
  expect headline(tab) == "Step 15 has nothing to hold on to" and shown(tab, "#cost") == "$8,070"
  expect told.starts_with("It depends on beam 16, which the crane can't reach")
  build(tab)
  expect shown(tab, "#stage").starts_with("Stage 22 of") and tab.is_visible("See the test")
  expect advice(tab) == "{told} The finished span fails the test too."
}

test "a stay's advice follows what its far end is tied to" {
  tab = answer_at("Otter Gap")
  tab.click("Stay")
  draw(tab, (0.0, 0.0), (2.0, 2.0))
  expect advice(tab).starts_with("A stay can be tied only where steel ends")
  expect shown(tab, "#cost") == "$6,841"

  tab.click("Beam")
  draw(tab, (2.0, 2.0), (4.0, 2.0))
  expect advice(tab).starts_with("It's tied to beam 16, which no steel joins to an anchor.")
  expect shown(tab, "#cost") == "$7,241"

  draw(tab, (4.0, 2.0), (4.0, 0.0))
  expect advice(tab).starts_with("Both ends of a stay have to meet")
  expect shown(tab, "#cost") == "$7,641"
}

test "a deck that more deck would bring into reach is told to wait for that" {
  tab = open_at("Otter Gap")
  from = each(6.0, 4.0)
  draw(tab, (from, 0.0), (from + 2.0, 0.0))
  expect headline(tab) == "Step 1 is out of the crane's reach"
  expect advice(tab).ends_with("Lay more deck first.")
}
