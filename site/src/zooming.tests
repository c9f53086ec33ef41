import test_tabs { BrowserTab, css, wait }
import ./playing {
  aim, answer_at, build, click_at, draw, draw_by_touch, go_to, is_inside, long_water_on_phone,
  open_at, open_with_plan, picture_of, shown, slide, tap_at, touch,
}
import ./rules/notation { read_plan }
import ./rules/samples { overworked_stay }

with test_tabs

// The left, top, width and height of what's in view, in squares, with y pointing up.
fn view_of(tab: BrowserTab) -> (F64, F64, F64, F64) {
  numbers = (tab.attribute(css("#scene"), "viewBox") else "").words().list()
  [left, top, width, height] = numbers.filter_map(n => n.to_float()) else panic("it's a box")
  (
    (left / 40.0).round_to(1),
    (top / -40.0).round_to(1),
    (width / 40.0).round_to(1),
    (height / 40.0).round_to(1),
  )
}

const whole_long_water = (-6.0, 9.4, 30.0, 16.9)

test "on a phone, Long Water can be enlarged and drawn on at both banks, and its numbers read" {
  tab = long_water_on_phone()
  for button in ["Zoom in", "Zoom in", "Look left"] { tab.tap(button) }
  expect picture_of(tab).width / view_of(tab).2 >= 30.0
  draw_by_touch(tab, (0.0, 0.0), (2.0, 0.0))
  for _ in 0..3 { tab.tap("Look right") }
  draw_by_touch(tab, (16.0, 0.0), (18.0, 0.0))
  expect shown(tab, "#cost") == "$1,200" and shown(tab, ".tag") == "1 | 2"
  for path in ["M 0 0 L 80 0", "M 640 0 L 720 0"] {
    expect tab.count(css(".drawn.deck path[d='{path}']")) == 1
  }

  // A number's type is 10 units high, in a tag of 16 with an outline of 1.
  for tag in tab.bounding_boxes(css(".tag rect")) { expect tag.height * 10.0 / 17.0 >= 10.0 }
}

test "the buttons and the keys enlarge the picture, move about in it and return to all of it" {
  tab = open_at("Long Water")
  by_keys = each(false, true)
  for (button, key, expected) in [
    ("Zoom in", "+", (-0.4, 6.2, 18.8, 10.5)),
    ("Zoom in", "=", (3.1, 4.3, 11.7, 6.6)),
    ("Look right", "shift+right", (7.0, 4.3, 11.7, 6.6)),
    ("Look up", "shift+up", (7.0, 6.5, 11.7, 6.6)),
    ("Look left", "shift+left", (3.1, 6.5, 11.7, 6.6)),
    ("Look down", "shift+down", (3.1, 4.3, 11.7, 6.6)),
    ("Zoom out", "-", (-0.4, 6.2, 18.8, 10.5)),
    ("Look left", "shift+left", (-6.0, 6.2, 18.8, 10.5)),
    ("Show all", "0", whole_long_water),
  ] {
    if by_keys { tab.press_in(css("#scene"), key) } else { tab.click(button) }
    expect view_of(tab) == expected
  }

  expect tab.is_disabled("Undo")
}

test "each crossing opens on the whole view" {
  tab = open_at("Long Water")
  tab.click("Zoom in")
  go_to(tab, "Otter Gap")
  expect view_of(tab).2 == 20.0
  tab.click("Zoom in")
  go_to(tab, "Long Water")
  expect view_of(tab) == whole_long_water
}

test "every tool works while it's enlarged, and a stay can end out of view of its start" {
  tab = open_at("Long Water")
  for button in ["Zoom in", "Zoom in", "Look left", "Look left"] { tab.click(button) }
  draw(tab, (0.0, 0.0), (2.0, 0.0))
  draw(tab, (0.0, -2.0), (2.0, 0.0))
  tab.click("Number")
  click_at(tab, 1.0, -1.0)
  expect shown(tab, ".step .name") == "Beam, 5.7 m | Deck, 4.0 m"
  tab.click("Erase")
  click_at(tab, 1.0, 0.0)

  tab.click("Stay")
  click_at(tab, 0.0, 0.0)
  tab.click("Look right")
  tab.press_in(css("#scene"), "shift+right")
  click_at(tab, 12.0, 0.0)
  expect shown(tab, ".step:not(.removal) .name") == "Beam, 5.7 m | Stay, 24.0 m"
}

// Slides a finger across the screen, to so many pixels from the picture's top left corner.
fn slide_on_screen(tab: BrowserTab, x: F64, y: F64, finger: Int = 1) {
  (picture, page) = (picture_of(tab), tab.bounding_box(css(".game")))
  tab.finger_move(css(".game"), picture.x - page.x + x, picture.y - page.y + y, finger: finger)
}

test "two fingers enlarge the picture and move it, and keep a stroke that a tap began" {
  tab = long_water_on_phone()
  tab.tap("Stay")
  tap_at(tab, 0.0, 0.0)

  // These land 62 pixels apart, and 117 from the top.
  touch(tab, 4.0, 0.0)
  touch(tab, 9.0, 0.0, finger: 2)
  slide_on_screen(tab, 310.0, 117.0, finger: 2)
  expect view_of(tab).2 == 10.0 and view_of(tab).0 == 0.7
  for (finger, x) in [(1, 12.0), (2, 198.0)] { slide_on_screen(tab, x, 117.0, finger: finger) }
  for finger in [1, 2] { tab.finger_up(finger: finger) }
  expect view_of(tab).0 > 3.0 and shown(tab, "#cost") == "$0"

  tap_at(tab, 10.0, 0.0)
  expect shown(tab, "#cost") == "$600"
}

test "on a phone, two taps move a joint in the enlarged picture, and a pinch between them doesn't" {
  tab = long_water_on_phone()
  for button in ["Show an answer", "Move", "Zoom in", "Look right"] { tab.tap(button) }
  expect shown(tab, "#cost") == "$20,981"
  tap_at(tab, 17.0, 2.0)

  touch(tab, 17.0, 3.0)
  touch(tab, 14.0, 3.0, finger: 2)
  slide(tab, 13.0, 3.0, finger: 2)
  for finger in [1, 2] { tab.finger_up(finger: finger) }
  expect view_of(tab).2 < 18.0 and shown(tab, "#cost") == "$20,981"

  tap_at(tab, 17.0, 1.0)
  expect shown(tab, "#cost") == "$20,691"
}

// A test's wheel doesn't carry a held Ctrl, so this can't try zooming by it.
test "the wheel moves the picture, once it's enlarged" {
  tab = open_at("Long Water")
  tab.resize(1366, 768)
  tab.scroll_by(css("#scene"), 100.0, 100.0)
  expect view_of(tab) == whole_long_water
  tab.click("Zoom in")
  (left, top, width, _) = view_of(tab)
  tab.scroll_by(css("#scene"), 50.0, 30.0)
  expect view_of(tab).0 > left and view_of(tab).1 < top and view_of(tab).2 == width
}

test "during a build, a drag moves the picture" {
  tab = answer_at("Long Water")
  build(tab)

  // The crane is parked on the far bank here, so there's room to move left.
  tab.type("Stage", "75")
  tab.click("Zoom in")
  left = view_of(tab).0
  draw(tab, (left + 4.0, 1.0), (left + 7.0, 1.0))
  expect view_of(tab).0 < left - 2.0 and shown(tab, "#cost") == "$20,981"
}

type Gesture = pinch | three_fingers | first_misses | second_misses | wheel | key

// Each begins on deck 24 of the answer or the joint above it, or drags along an empty row.
fn make(tab: BrowserTab, gesture: Gesture, y: F64) {
  if gesture is :wheel | :key {
    aim(tab, 9.0, y)
    tab.pointer_down()
    aim(tab, 8.0, y)
    if gesture == :key { tab.press("=") } else { tab.scroll_by(css("#scene"), 20.0, 0.0) }
    return tab.pointer_up()
  }

  if gesture == :first_misses { tab.finger_down(css(".caption"), 20.0, 20.0, finger: 2) }
  touch(tab, 9.0, y)
  slide(tab, 8.0, y)
  if gesture == :second_misses { tab.finger_down(css(".caption"), 20.0, 20.0, finger: 2) }
  if gesture is :pinch | :three_fingers { touch(tab, 11.0, y, finger: 2) }
  if gesture == :three_fingers {
    touch(tab, 9.0, y, finger: 3)
    slide(tab, 10.0, y, finger: 3)
    tab.finger_up(finger: 3)
  }

  tab.finger_up(finger: 2)
  slide(tab, 7.5, y)
  tab.finger_up()
}

test "no way of enlarging or moving the picture changes the plan, whatever tool is in hand" {
  set_time_limit(240s)
  tab = long_water_on_phone()
  tab.tap("Show an answer")
  steps = shown(tab, ".step .name")
  (tool, y) = each(("Beam", 3.0), ("Stay", 3.0), ("Number", 0.0), ("Erase", 0.0), ("Move", 2.0))
  tab.tap(tool)
  for gesture in Gesture.all {
    for key in ["0", "="] { tab.press(key) }
    make(tab, gesture, y)
    expect shown(tab, ".step .name") == steps and tab.count(css(".start")) == 0
  }
}

fn zoom_right_in(tab: BrowserTab) {
  for _ in 0..3 { tab.press("=") }
  expect view_of(tab).2 == 7.5
}

test "the keyboard's pen stays in view, as it moves and as the view does" {
  set_time_limit(120s)
  tab = open_at("Long Water")
  tab.focus(css("#scene"))
  for key in [
    "left = = = up up up up up shift+right shift+right shift+right shift+up shift+up",
    "down down down down down down down down right right right right right right right right",
    "shift+down shift+left shift+left shift+left - = shift+up shift+up",
  ].join(" ").words() {
    tab.press(key)
    expect is_inside(tab, ".aim", picture_of(tab))
  }

  expect view_of(tab).2 == 7.5 and shown(tab, "#cost") == "$0"
}

test "the view follows the keys from piece to piece, with Erase or in a build" {
  set_time_limit(120s)
  tab = answer_at("Otter Gap")
  is_building = each(false, true)
  if is_building { build(tab) } else { tab.click("Erase") }
  zoom_right_in(tab)
  tab.focus(css("#scene"))
  for key in List.filled(14, "right") + List.filled(14, "left") {
    tab.press(key)
    expect is_inside(tab, if is_building { ".reading" } else { ".picked" }, picture_of(tab))
  }
}

test "the crane stays in view through a build, which is still enlarged at its end" {
  set_time_limit(120s)
  tab = open_at("Long Water")
  tab.set_frame_rate(10)
  tab.click("Show an answer")
  zoom_right_in(tab)
  for button in ["Build", "Fast"] { tab.click(button) }
  while not tab.is_visible("Replay") {
    expect is_inside(tab, ".crane", picture_of(tab))
    wait(300ms)
  }

  expect view_of(tab).2 < 10.0
  tab.type("Stage", "5")
  expect is_inside(tab, ".crane", picture_of(tab))
}

test "the piece that failed is in view with the crane, even if it's a long stay or far off" {
  set_time_limit(120s)
  plan = read_plan(each(overworked_stay, "deck 0,0 2,0; deck 10,0 12,0"))
  tab = open_with_plan(:ferry_cut, plan)
  zoom_right_in(tab)
  tab.click("Look right")
  build(tab)
  for part in [".culprit", ".crane"] { expect is_inside(tab, part, picture_of(tab)) }
  expect view_of(tab).2 < 20.0
}

test "a collapse comes back to the piece that failed, and zooming in closes on it" {
  tab = open_at("Mill Race")
  tab.set_frame_rate(10)
  build(tab)
  zoom_right_in(tab)
  for part in [".culprit", ".reading"] { expect is_inside(tab, part, picture_of(tab)) }
  tab.type("Stage", "19")
  tab.click("Resume")
  wait(6s)
  for part in [".culprit", ".reading", ".crane"] { expect is_inside(tab, part, picture_of(tab)) }
}

test "the keys start from what's in view, and a stroke's price can be read at its edge" {
  tab = open_at("Long Water")
  zoom_right_in(tab)
  for _ in 0..3 { tab.click("Look right") }
  left = view_of(tab).0
  tab.focus(css("#scene"))
  for key in ["right", "enter", "left"] { tab.press(key) }
  expect view_of(tab).0 > left - 1.0 and is_inside(tab, ".sketch .callout", picture_of(tab))
}
