// How the page fits screens of different sizes.
import test_tabs { BoundingBox, BrowserTab, css, open_tab }
import ./playing {
  build, draw_by_touch, go_to, is_inside, long_water_on_phone, open_at, open_on_touch_screen, shown,
  window_of,
}
import ./rules/levels { Level }

with test_tabs

test "the page fits a phone, while drawing and while building" {
  tab = open_tab("/")
  tab.resize(360, 740)
  for selector in ["html", ".site"] { expect not tab.overflows_horizontally(css(selector)) }
  build(tab)
  for selector in ["html", ".site"] { expect not tab.overflows_horizontally(css(selector)) }
}

test "no button is cut off on a touch screen, where they're larger" {
  width = each(390, 360, 320)
  tab = open_on_touch_screen(width: width, height: 740)
  for button in ["Zoom in", "Build"] {
    tab.tap(button)
    for selector in ["html", ".site", "aside"] {
      expect not tab.overflows_horizontally(css(selector))
    }

    for box in tab.bounding_boxes(css("button")) { expect box.x + box.width <= F64(width) - 8.0 }
  }
}

test "on a phone, all five tools can be read and tapped" {
  tab = open_on_touch_screen(width: each(390, 320), height: 844)
  for box in tab.bounding_boxes(css(".tools button")) { expect min(box.width, box.height) >= 44.0 }
  for tool in ["Stay", "Number", "Erase", "Move", "Beam"] {
    tab.tap(tool)
    chosen = css(".tools [aria-pressed=true]")
    expect tab.texts(chosen) == [tool] and not tab.overflows_horizontally(chosen)
  }

  expect not tab.overflows_horizontally(css("html"))
}

test "on a narrow phone, the view's buttons cover neither the picture nor each other" {
  tab = long_water_on_phone(width: 320)
  tab.tap("Zoom in")
  boxes = tab.bounding_boxes(css("#scene, .view-controls button"))
  expect boxes.size == 8
  for at, box in boxes { expect not boxes[..at].any(other => other.overlaps(box)) }
}

test "on a small laptop, the toolbar keeps to one row" {
  tab = open_tab("/")
  tab.resize(each(1280, 1024), 680)
  expect tab.bounding_box(css(".tools")).y == tab.bounding_box(css(".play")).y
}

test "on a small laptop, starting a trial moves neither the picture nor the button that pauses it" {
  tab = open_tab("/")
  tab.resize(1280, 680)
  before = tab.bounding_boxes(css("#scene, .play"))
  tab.click("Build")
  expect tab.bounding_boxes(css("#scene, .play")) == before
}

fn expect_tab_in_view(tab: BrowserTab, window_width: Int) {
  for frame in [tab.bounding_box(css("[role=tablist]")), window_of(window_width, 844)] {
    expect is_inside(tab, "[aria-selected=true]", frame)
  }
}

test "Long Water's tab stays in view when the window is narrowed" {
  tab = open_at("Long Water")
  tab.resize(390, 844)
  expect_tab_in_view(tab, 390)
}

test "the chosen tab is in view at any width, however the crossing was opened" {
  set_time_limit(120s)
  tab = open_tab("/")
  for level in Level.all {
    tab.resize(1366, 768)
    go_to(tab, level.title)
    for width in [961, 600, 480, 390, 320] {
      tab.resize(width, 844)
      expect_tab_in_view(tab, width)
    }

    tab.reload()
    expect_tab_in_view(tab, 320)
  }

  tab.press_in(css("[aria-selected=true]"), "right")
  expect_tab_in_view(tab, 320)
}

// A phone that's held sideways, whose page is scrolled by swipes.
data Phone { tab: BrowserTab, window: BoundingBox }

fn phone_of(width: Int, height: Int) -> Phone {
  Phone {
    tab: open_on_touch_screen(width: width, height: height),
    window: window_of(width, height),
  }
}

fn Phone.box(self, selector: Str) -> BoundingBox { @tab.bounding_box(css(selector)) }

// Swipes from the middle of the screen's height, `x` pixels from its left edge, to go `down` the
// page.
fn Phone.swipe(self, x: F64, down: F64) {
  page = @box("body")
  @tab.finger_down(css("body"), x - page.x, @window.height / 2.0 - page.y)
  @tab.finger_move(css("body"), x - page.x, @window.height / 2.0 - page.y - down)
  @tab.finger_up()
}

fn Phone.swipe_until_it_shows(self, selector: Str, down: F64) {
  for _ in 0..30 {
    if is_inside(@tab, selector, @window) { return }
    @swipe(22.0, down)
  }

  expect is_inside(@tab, selector, @window)
}

const workplace = "#scene, .toolbar button"

test "the picture fits with its tools, and swipes beside it go to both ends of the page" {
  set_time_limit(240s)
  (width, height) = each((844, 390), (568, 320), (667, 375), (932, 430))
  phone = phone_of(width, height)
  tab = phone.tab
  expect phone.box("#scene").height <= phone.window.height
  phone.swipe_until_it_shows(workplace, 25.0)
  phone.swipe_until_it_shows("aside footer", 140.0)
  for _ in 0..3 { phone.swipe(phone.window.width / 2.0, 140.0) }
  expect is_inside(tab, ".steps li:last-child", phone.window)
  expect phone.box(".steps li:last-child").overlaps(phone.box(".steps"))
  phone.swipe_until_it_shows("[role=tab]", -140.0)
  expect shown(tab, "#cost") == "$8,620" and tab.is_disabled("Undo")

  phone.swipe_until_it_shows(workplace, 25.0)
  draw_by_touch(tab, (4.0, 0.0), (4.0, -2.0))
  expect shown(tab, "#cost") == "$9,020" and not tab.overflows_horizontally(css("html"))
}

test "on any low screen, the picture and its tools fit, and a band at the side scrolls the page" {
  set_time_limit(240s)
  (width, height) = each((568, 320), (740, 320), (956, 440), (1096, 411), (960, 540))
  phone = phone_of(width, height)
  tab = phone.tab
  for box in tab.bounding_boxes(css(workplace)) { expect min(box.width, box.height) >= 44.0 }
  for button in ["Zoom in", "Build", "Pause", "Edit"] {
    tab.tap(button)
    boxes = tab.bounding_boxes(css(workplace))
    for box in boxes {
      expect boxes.all(other => other.y + other.height - box.y <= phone.window.height - 16.0)
      expect boxes.count(other => other.overlaps(box)) == 1
    }

    for selector in ["html", ".site", ".toolbar button"] {
      expect not tab.overflows_horizontally(css(selector))
    }
  }

  // Swipes at each edge of the band take turns, from the top of the page to its foot.
  phone.swipe_until_it_shows("h1", -140.0)
  var x = 1.0
  while not is_inside(tab, "aside footer", phone.window) {
    top = phone.box("body").y
    phone.swipe(x, 90.0)
    expect phone.box("body").y < top
    x = 46.0 - x
  }

  expect tab.is_disabled("Undo")
}
