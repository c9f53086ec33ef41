// What the page tests share: ways to play as a person would.
import json
import test_tabs { BoundingBox, BrowserTab, css, open_blank_tab, open_tab }
import ./rules/levels { Level }
import ./rules/plan { Plan }

// Moves the pointer to a place on the grid.
pub fn aim(tab: BrowserTab, x: F64, y: F64) { tab.point_at(css("#scene"), x * 40.0, y * -40.0) }

pub fn click_at(tab: BrowserTab, x: F64, y: F64) {
  aim(tab, x, y)
  tab.pointer_down()
  tab.pointer_up()
}

pub fn draw(tab: BrowserTab, from: (F64, F64), to: (F64, F64)) {
  aim(tab, from.0, from.1)
  tab.pointer_down()
  aim(tab, to.0, to.1)
  tab.pointer_up()
}

// Puts a finger down on a place on the grid.
pub fn touch(tab: BrowserTab, x: F64, y: F64, finger: Int = 1) {
  tab.finger_down(css("#scene"), x * 40.0, y * -40.0, finger: finger)
}

pub fn slide(tab: BrowserTab, x: F64, y: F64, finger: Int = 1) {
  tab.finger_move(css("#scene"), x * 40.0, y * -40.0, finger: finger)
}

pub fn tap_at(tab: BrowserTab, x: F64, y: F64) {
  touch(tab, x, y)
  tab.finger_up()
}

pub fn draw_by_touch(tab: BrowserTab, from: (F64, F64), to: (F64, F64)) {
  touch(tab, from.0, from.1)
  slide(tab, to.0, to.1)
  tab.finger_up()
}

pub fn go_to(tab: BrowserTab, crossing: Str) { tab.click(css("[role=tab] span", text: crossing)) }

pub fn open_at(crossing: Str) -> BrowserTab {
  tab = open_tab("/")
  go_to(tab, crossing)
  tab
}

pub fn answer_at(crossing: Str) -> BrowserTab {
  tab = open_at(crossing)
  tab.click("Show an answer")
  tab
}

// At Otter Gap, a deck on a strut, and a second deck that sticks out from their joint.
pub fn bracket() -> BrowserTab {
  tab = open_at("Otter Gap")
  draw(tab, (0.0, 0.0), (2.0, 0.0))
  draw(tab, (0.0, -2.0), (2.0, 0.0))
  draw(tab, (2.0, 0.0), (5.0, 0.0))
  tab
}

pub fn open_with_save(save: Str, browser: Str = "tab") -> BrowserTab {
  tab = open_blank_tab(browser: browser)
  plant_save(tab, save)
  tab.visit("/")
  tab
}

// Opens a crossing with this plan on its desk, which is quicker than drawing it.
pub fn open_with_plan(level: Level, plan: Plan) -> BrowserTab {
  open_with_save(json.fill(`{"last_level":?,"plans":[[?,?]]}`, level, level, plan))
}

// An open page takes this for another tab's save, and one that's asleep doesn't hear of it.
pub fn plant_save(tab: BrowserTab, save: Str, is_heard: Bool = true) {
  tab.store(:local, "bridges", save, is_heard: is_heard)
}

pub fn save_of(tab: BrowserTab) -> Text {
  tab.stored(:local, "bridges") else panic("nothing has been saved")
}

pub fn open_on_touch_screen(width: Int = 1280, height: Int = 800) -> BrowserTab {
  tab = open_blank_tab()
  tab.add_touch_screen()
  tab.resize(width, height)
  tab.visit("/")
  tab
}

pub fn long_water_on_phone(width: Int = 390) -> BrowserTab {
  tab = open_on_touch_screen(width: width, height: 844)
  tab.tap(css("[role=tab] span", text: "Long Water"))
  tab
}

pub fn shown(tab: BrowserTab, selector: Str) -> Text { tab.texts(css(selector)).join(" | ") }

pub fn reading_at(tab: BrowserTab, x: F64, y: F64) -> Text {
  aim(tab, x, y)
  shown(tab, ".reading")
}

pub fn build(tab: BrowserTab) {
  tab.click("Build")
  tab.click("Skip to the result")
}

pub fn test_span(tab: BrowserTab) {
  tab.click("Test span")
  tab.click("Skip to the result")
}

pub fn headline(tab: BrowserTab) -> Text { shown(tab, ".caption h2") }

// A step's row in the list.
pub fn step_row(number: Int) -> Text { css(".steps li:nth-child({number}) .step") }

// Whether all that the selector finds lies wholly within a frame, such as the picture or the
// window.
pub fn is_inside(tab: BrowserTab, selector: Str, frame: BoundingBox) -> Bool {
  tab.bounding_boxes(css(selector)).all(box => {
    frame.x <= box.x
      and box.x + box.width <= frame.x + frame.width
      and frame.y <= box.y
      and box.y + box.height <= frame.y + frame.height
  })
}

pub fn picture_of(tab: BrowserTab) -> BoundingBox { tab.bounding_box(css("#scene")) }

pub fn window_of(width: Int, height: Int) -> BoundingBox {
  BoundingBox { x: 0.0, y: 0.0, width: F64(width), height: F64(height) }
}

// The costs of the plans that Kept plans lists, from the top.
pub fn kept_costs(tab: BrowserTab) -> List<Text> {
  tab.click("Kept plans")
  costs = tab.texts(css(".choice strong"))
  tab.click("Close")
  costs
}

pub fn choose(tab: BrowserTab, cost: Str) {
  tab.click("Kept plans")
  tab.click(css(".choice strong", text: cost))
}
