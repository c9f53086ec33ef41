import test_tabs { css, open_tab }
import ./playing { aim, click_at, draw, go_to, open_at, open_on_touch_screen, shown, slide, touch }

with test_tabs

test "a drag or two clicks draw a piece between the nearest points" {
  tab = open_at("Otter Gap")
  draw(tab, (0.2, 0.3), (1.7, -0.2))
  expect tab.attribute(css(".drawn.deck path"), "d") == "M 0 0 L 80 0"

  click_at(tab, 2.0, 0.0)
  aim(tab, 0.0, -2.0)
  expect shown(tab, ".sketch text") == "Beam · 5.7 m · $570 | Buckles at 25.0 t"
  click_at(tab, 0.0, -2.0)
  expect tab.attribute(css(".drawn.beam path"), "d") == "M 0 80 L 80 0"

  tab.click("Stay")
  draw(tab, (2.0, 0.0), (8.0, -2.0))
  expect shown(tab, ".tag") == "1 | 2 | 3–4"
}

test "a piece that isn't allowed says why, and isn't drawn" {
  tab = open_at("Otter Gap")
  click_at(tab, 0.0, 0.0)
  aim(tab, 4.0, 0.0)
  expect shown(tab, ".sketch.refused") == "Too long"
  click_at(tab, 4.0, 0.0)
  expect tab.is_visible("Too long.") and tab.count(css(".drawn")) == 0

  draw(tab, (0.0, 0.0), (3.0, 0.0))
  draw(tab, (3.0, 0.0), (0.0, 0.0))
  expect tab.is_visible("There's a piece here already.") and tab.count(css(".drawn")) == 1
}

test "a stroke is dropped by a second click, Escape, another tool or another crossing" {
  tab = open_at("Otter Gap")
  for way in 0..4 {
    click_at(tab, 0.0, 0.0)
    expect tab.count(css(".start")) == 1
    match way {
      0 => click_at(tab, 0.0, 0.0)
      1 => tab.press("escape")
      2 => tab.press("s")
      else => go_to(tab, "Mill Race")
    }

    expect tab.count(css(".start")) == 0 and tab.is_disabled("Undo")
  }
}

test "a drag that's let go outside the picture draws nothing" {
  tab = open_at("Otter Gap")
  draw(tab, (0.0, 2.0), (0.0, 5.7))
  expect tab.count(css(".drawn")) == 0 and tab.count(css(".start")) == 0
}

test "a finger draws, unless it's interrupted or joined by another" {
  tab = open_on_touch_screen()
  go_to(tab, "Otter Gap")
  for way in 0..3 {
    touch(tab, 0.0, 0.0)
    slide(tab, 2.0, 0.0)
    if way == 1 {
      touch(tab, 1.0, 1.0, finger: 2)
      tab.finger_up(finger: 2)
    }

    if way == 0 { tab.cancel_touch() } else { tab.finger_up() }
    expect tab.count(css(".drawn")) == if way == 2 { 1 } else { 0 }
  }
}

test "erasing takes only the piece that's clicked, and can be undone and redone" {
  tab = open_tab("/")
  tab.click("Erase")
  click_at(tab, 4.0, -2.0)
  expect tab.is_disabled("Undo")
  click_at(tab, 3.0, -0.2)
  expect shown(tab, ".tag.deck") == "5 | 12 | 13"
  tab.click("Undo")
  expect shown(tab, ".tag.deck") == "5 | 9 | 13 | 14"
  tab.click("Redo")
  expect shown(tab, ".tag.deck") == "5 | 12 | 13"
}

test "the keyboard alone can draw, reach a mast's ring, and erase" {
  tab = open_at("Ferry Cut")
  tab.focus(css("#scene"))
  for key in "right enter left enter s right enter up up up up up enter".words() { tab.press(key) }
  expect tab.attribute(css(".drawn.deck path"), "d") == "M 0 0 L 40 0"
  expect tab.attribute(css(".drawn.stay path"), "d") == "M -40 -200 L 40 0"
  for key in "e down enter".words() { tab.press(key) }
  expect shown(tab, ".tag") == "1"
}

test "the numbers on two crossed braces don't cover each other" {
  tab = open_at("Otter Gap")
  draw(tab, (0.0, 0.0), (2.0, -2.0))
  draw(tab, (0.0, -2.0), (2.0, 0.0))
  tags = tab.bounding_boxes(css(".tag"))
  expect not tags[0].overlaps(tags[1])
}

test "a piece that lies along a longer one is erased by a click on its number" {
  tab = open_at("Ferry Cut")
  tab.click("Stay")
  draw(tab, (-1.0, 5.0), (4.0, 0.0))
  draw(tab, (-1.0, 5.0), (2.0, 2.0))
  tab.click("Erase")
  click_at(tab, 0.5, 3.5)
  expect shown(tab, ".step:not(.removal) .name") == "Stay, 14.1 m"
}
