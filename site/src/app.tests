import test_tabs { BrowserTab, css, open_tab }
import ./playing {
  answer_at, build, go_to, is_inside, open_at, open_on_touch_screen, shown, window_of,
}

with test_tabs

test "the first crossing comes with a numbered bridge, and the next is blank" {
  tab = open_tab("/")
  expect tab.texts(css(".tag.deck")) == ["5", "9", "13", "14"]
  expect tab.count(css(".drawn.beam")) == 14
  expect tab.count(css(`.drawn.beam path[d="M -120 0 L -40 -80"]`)) == 1
  expect tab.count(css(".anchor")) == 3

  tab.click(css("[role=tab] span", text: "Otter Gap"))
  expect tab.count(css(".drawn")) == 0
  expect tab.count(css(".anchor")) == 4
}

test "Otter Gap is called a blank sheet only until it has pieces" {
  tab = open_at("Otter Gap")
  expect shown(tab, ".caption p").starts_with("A blank sheet. Draw triangles")
  tab.click("Show an answer")
  expect shown(tab, ".caption p").starts_with("Draw triangles")
}

test "a worked answer opens the bridge, with its stays gone and paid for" {
  tab = answer_at("Ferry Cut")
  build(tab)

  // There are six decks, five chords and twelve diagonals, and stays of 11.7, 17.2 and 20.6 m.
  expect 6 * 600 + 5 * 400 + 12 * 450 + 351 + 516 + 618 == 12_485
  expect shown(tab, ".caption p")
    == "Every stage held, and the worst strain was 94%. You paid $12,485 for 26 pieces."
  expect tab.count(css(".member")) == 23 and tab.count(css(".member.stay")) == 0
  tab.click(css(".steps li:nth-child(13) .step"))
  expect tab.count(css(".member.stay")) == 2
}

test "neither clearing nor showing an answer loses the player's plan" {
  tab = open_tab("/")
  tab.click("Show an answer")
  expect shown(tab, ".tag.deck") == "5 | 9 | 13 | 15"
  tab.click("Clear")
  expect shown(tab, "#cost") == "$0" and tab.is_disabled("Clear")
  tab.click("Undo")
  tab.click("Undo")
  expect shown(tab, ".tag.deck") == "5 | 9 | 13 | 14"
}

test "the instructions open and close" {
  tab = open_tab("/")
  tab.click("How to play")
  expect tab.is_visible("The building is the test")
  for topic in ["Test span", "driven home", "Worst loads", "Move a joint"] {
    expect tab.has_text(css("dialog ol"), topic)
  }

  tab.click("Close")
  expect not tab.is_visible("The building is the test")
}

test "the page fits a phone, while drawing and while building" {
  tab = open_tab("/")
  tab.resize(360, 740)
  for selector in ["html", ".site"] { expect not tab.overflows_horizontally(css(selector)) }
  build(tab)
  for selector in ["html", ".site"] { expect not tab.overflows_horizontally(css(selector)) }
}

test "no button is cut off on a touch screen, where they're larger" {
  width = each(390, 360, 320)
  tab = open_on_touch_screen(width: width, height: 740)
  for button in ["Zoom in", "Build"] {
    tab.tap(button)
    for selector in ["html", ".site", "aside"] {
      expect not tab.overflows_horizontally(css(selector))
    }

    for box in tab.bounding_boxes(css("button")) { expect box.x + box.width <= F64(width) - 8.0 }
  }
}

test "on a phone, all five tools can be read and tapped" {
  tab = open_on_touch_screen(width: each(390, 320), height: 844)
  for box in tab.bounding_boxes(css(".tools button")) { expect min(box.width, box.height) >= 44.0 }
  for tool in ["Stay", "Number", "Erase", "Move", "Beam"] {
    tab.tap(tool)
    chosen = css(".tools [aria-pressed=true]")
    expect tab.texts(chosen) == [tool] and not tab.overflows_horizontally(chosen)
  }

  expect not tab.overflows_horizontally(css("html"))
}

test "on a small laptop, the toolbar keeps to one row" {
  tab = open_tab("/")
  tab.resize(each(1280, 1024), 680)
  expect tab.bounding_box(css(".tools")).y == tab.bounding_box(css(".play")).y
}

fn expect_tab_in_view(tab: BrowserTab, window_width: Int) {
  for frame in [tab.bounding_box(css("[role=tablist]")), window_of(window_width, 844)] {
    expect is_inside(tab, "[aria-selected=true]", frame)
  }
}

test "Long Water's tab stays in view when the window is narrowed" {
  tab = open_at("Long Water")
  tab.resize(390, 844)
  expect_tab_in_view(tab, 390)
}

test "the chosen tab is in view at any width, however the crossing was opened" {
  set_time_limit(120s)
  tab = open_tab("/")
  for level in Level.all {
    tab.resize(1366, 768)
    go_to(tab, level.title)
    for width in [961, 600, 480, 390, 320] {
      tab.resize(width, 844)
      expect_tab_in_view(tab, width)
    }

    tab.reload()
    expect_tab_in_view(tab, 320)
  }

  tab.press_in(css("[aria-selected=true]"), "right")
  expect_tab_in_view(tab, 320)
}

test "the page survives being used at random" {
  set_time_limit(120s)
  open_tab("/").run_random_steps(80)
}
