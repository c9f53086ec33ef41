// A phone that's held sideways.
import test_tabs { BoundingBox, BrowserTab, css }
import ./playing { draw_by_touch, is_inside, open_on_touch_screen, shown, window_of }

with test_tabs

data Phone { tab: BrowserTab, window: BoundingBox }

fn phone_of(width: Int, height: Int) -> Phone {
  Phone {
    tab: open_on_touch_screen(width: width, height: height),
    window: window_of(width, height),
  }
}

fn Phone.box(self, selector: Str) -> BoundingBox { @tab.bounding_box(css(selector)) }

// Swipes from the middle of the screen's height, `x` pixels from its left edge, to go `down` the
// page.
fn Phone.swipe(self, x: F64, down: F64) {
  page = @box("body")
  @tab.finger_down(css("body"), x - page.x, @window.height / 2.0 - page.y)
  @tab.finger_move(css("body"), x - page.x, @window.height / 2.0 - page.y - down)
  @tab.finger_up()
}

fn Phone.swipe_until_it_shows(self, selector: Str, down: F64) {
  for _ in 0..30 {
    if is_inside(@tab, selector, @window) { return }
    @swipe(22.0, down)
  }

  expect is_inside(@tab, selector, @window)
}

const workplace = "#scene, .toolbar button"

test "the picture fits with its tools, and swipes beside it go to both ends of the page" {
  set_time_limit(240s)
  (width, height) = each((844, 390), (568, 320), (667, 375), (932, 430))
  phone = phone_of(width, height)
  tab = phone.tab
  expect phone.box("#scene").height <= phone.window.height
  phone.swipe_until_it_shows(workplace, 25.0)
  phone.swipe_until_it_shows("aside footer", 140.0)
  for _ in 0..3 { phone.swipe(phone.window.width / 2.0, 140.0) }
  expect is_inside(tab, ".steps li:last-child", phone.window)
  expect phone.box(".steps li:last-child").overlaps(phone.box(".steps"))
  phone.swipe_until_it_shows("[role=tab]", -140.0)
  expect shown(tab, "#cost") == "$8,620" and tab.is_disabled("Undo")

  phone.swipe_until_it_shows(workplace, 25.0)
  draw_by_touch(tab, (4.0, 0.0), (4.0, -2.0))
  expect shown(tab, "#cost") == "$9,020" and not tab.overflows_horizontally(css("html"))
}

test "on any low screen, the picture and its tools fit, and a band at the side scrolls the page" {
  set_time_limit(240s)
  (width, height) = each((568, 320), (740, 320), (956, 440), (1096, 411), (960, 540))
  phone = phone_of(width, height)
  tab = phone.tab
  for box in tab.bounding_boxes(css(workplace)) { expect min(box.width, box.height) >= 44.0 }
  for button in ["Zoom in", "Build", "Pause", "Edit"] {
    tab.tap(button)
    boxes = tab.bounding_boxes(css(workplace))
    for box in boxes {
      expect boxes.all(other => other.y + other.height - box.y <= phone.window.height - 16.0)
      expect boxes.count(other => other.overlaps(box)) == 1
    }

    for selector in ["html", ".site", ".toolbar button"] {
      expect not tab.overflows_horizontally(css(selector))
    }
  }

  // Swipes at each edge of the band take turns, from the top of the page to its foot.
  phone.swipe_until_it_shows("h1", -140.0)
  var x = 1.0
  while not is_inside(tab, "aside footer", phone.window) {
    top = phone.box("body").y
    phone.swipe(x, 90.0)
    expect phone.box("body").y < top
    x = 46.0 - x
  }

  expect tab.is_disabled("Undo")
}
