import test_tabs { BrowserTab, css, wait }
import ./playing { answer_at, click_at, draw, open_at, shown, step_row }

with test_tabs

// A deck, a stay and a strut, in that order.
fn stayed_deck() -> BrowserTab {
  tab = open_at("Otter Gap")
  draw(tab, (0.0, 0.0), (2.0, 0.0))
  tab.click("Stay")
  draw(tab, (2.0, 0.0), (8.0, 0.0))
  tab.click("Beam")
  draw(tab, (0.0, -2.0), (2.0, 0.0))
  tab
}

fn names(tab: BrowserTab) -> Text { shown(tab, ".step .name") }

test "the list and the bill charge for each piece once" {
  tab = stayed_deck()
  expect names(tab) == "Deck, 4.0 m | Stay, 12.0 m | Beam, 5.7 m | Remove stay 2"
  expect shown(tab, ".charge") == "$600 | $360 | $570 | free"
  expect shown(tab, "#cost") == "$1,530"
  expect shown(tab, ".margin") == "$5,470 left | $3,670 left"
  expect shown(open_at("Mill Race"), ".margin") == "$380 left | $2,120 over"
}

test "a cost that meets a target exactly isn't over it" {
  tab = answer_at("Ferry Cut")
  tab.click("Erase")
  for x in [0.0, 1.3, 2.0] { click_at(tab, x, 3.3) }
  expect shown(tab, ".margin") == "$2,000 left | $0 left" and tab.count(css(".over")) == 0
}

test "a new piece goes in after the step that's chosen" {
  tab = stayed_deck()
  tab.click(css(".step.deck"))
  expect tab.count(css(".drawn.absent")) == 2
  draw(tab, (0.0, 0.0), (0.0, 1.0))
  draw(tab, (2.0, 0.0), (2.0, 3.0))
  expect names(tab).starts_with("Deck, 4.0 m | Beam, 2.0 m | Beam, 6.0 m | Stay")
  tab.click("Go to the last piece")
  draw(tab, (2.0, 0.0), (5.0, 0.0))
  expect names(tab).ends_with("Beam, 5.7 m | Deck, 6.0 m | Remove stay 4")
}

test "Number orders pieces as they're clicked, and a second click takes a stay down" {
  tab = stayed_deck()
  tab.click("Number")
  click_at(tab, 1.0, -1.0)
  click_at(tab, 5.0, 0.0)
  click_at(tab, 5.0, 0.0)
  expect names(tab) == "Beam, 5.7 m | Stay, 12.0 m | Remove stay 2 | Deck, 4.0 m"
  expect shown(tab, ".tag.stay") == "2–3" and shown(tab, "#cost") == "$1,530"

  // A piece that has its number already is where the numbering carries on from.
  click_at(tab, 1.0, -1.0)
  click_at(tab, 1.0, 0.0)
  expect names(tab) == "Beam, 5.7 m | Deck, 4.0 m | Stay, 12.0 m | Remove stay 3"
}

fn put_earlier(tab: BrowserTab, row: Int) {
  tab.focus(css(".steps li:nth-child({row}) button:not(.step)"))
  for key in ["space", "up", "space"] { tab.press(key) }
}

test "steps can be moved in the list, but a stay can't come down before it's up" {
  tab = stayed_deck()
  put_earlier(tab, 4)
  expect names(tab) == "Deck, 4.0 m | Stay, 12.0 m | Remove stay 2 | Beam, 5.7 m"
  put_earlier(tab, 3)
  expect names(tab) == "Deck, 4.0 m | Stay, 12.0 m | Remove stay 2 | Beam, 5.7 m"
  expect tab.is_visible("A stay has to go up before it comes down.")
}

test "the crane stands where it would fit the chosen step" {
  tab = open_at("Mill Race")
  for (row, x) in [(1, -80), (5, -40), (7, 40), (13, 120), (14, 200)] {
    tab.click(step_row(row))
    expect tab.attribute(css(".crane"), "transform") == "translate({x} 0) rotate(0)"
    expect tab.attribute(css(".reach"), "transform") == "translate({x} 0)"
  }

  expect tab.attribute(css(".reach circle"), "r") == "140"
}

test "a step that can't be done is pointed out until it's mended" {
  tab = open_at("Otter Gap")
  draw(tab, (2.0, 0.0), (4.0, 0.0))
  draw(tab, (0.0, 0.0), (2.0, 0.0))
  expect shown(tab, ".caption h2") == "Step 1 is out of the crane's reach"
  expect tab.attribute(css(".culprit"), "d") == "M 80 0 L 160 0"
  put_earlier(tab, 2)
  expect shown(tab, ".caption h2") == "Otter Gap, 16 m" and tab.count(css(".culprit")) == 0
  draw(tab, (1.0, 1.0), (2.0, 1.0))
  expect shown(tab, ".caption h2") == "Step 3 has nothing to hold on to"
}

test "a step can be dragged down the list by its name" {
  tab = stayed_deck()
  tab.point_at(css(".step.deck"), 100.0, 14.0)
  tab.pointer_down()
  for y in [24.0, 50.0, 84.0] {
    tab.point_at(css(".steps"), 130.0, y)
    wait(100ms)
  }

  tab.pointer_up()
  expect names(tab) == "Stay, 12.0 m | Beam, 5.7 m | Deck, 4.0 m | Remove stay 1"
}
