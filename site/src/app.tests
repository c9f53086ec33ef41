import test_tabs { css, open_tab }
import ./playing { answer_at, build, open_at, shown, step_row }

with test_tabs

test "the first crossing comes with a numbered bridge, and the next is blank" {
  tab = open_tab("/")
  expect tab.texts(css(".tag.deck")) == ["5", "9", "13", "14"]
  expect tab.count(css(".drawn.beam")) == 14
  expect tab.count(css(`.drawn.beam path[d="M -120 0 L -40 -80"]`)) == 1
  expect tab.count(css(".anchor")) == 3

  tab.click(css("[role=tab] span", text: "Otter Gap"))
  expect tab.count(css(".drawn")) == 0
  expect tab.count(css(".anchor")) == 4
}

test "Otter Gap is called a blank sheet only until it has pieces" {
  tab = open_at("Otter Gap")
  expect shown(tab, ".caption p").starts_with("A blank sheet. Draw triangles")
  tab.click("Show an answer")
  expect shown(tab, ".caption p").starts_with("Draw triangles")
}

test "a worked answer opens the bridge, with its stays gone and paid for" {
  tab = answer_at("Ferry Cut")
  build(tab)

  // There are six decks, five chords and twelve diagonals, and stays of 11.7, 17.2 and 20.6 m.
  expect 6 * 600 + 5 * 400 + 12 * 450 + 351 + 516 + 618 == 12_485
  expect shown(tab, ".caption p")
    == "Every stage held, and the worst strain was 94%. You paid $12,485 for 26 pieces."
  expect tab.count(css(".member")) == 23 and tab.count(css(".member.stay")) == 0
  tab.click(step_row(13))
  expect tab.count(css(".member.stay")) == 2
}

test "neither clearing nor showing an answer loses the player's plan" {
  tab = open_tab("/")
  tab.click("Show an answer")
  expect shown(tab, ".tag.deck") == "5 | 9 | 13 | 15"
  tab.click("Clear")
  expect shown(tab, "#cost") == "$0" and tab.is_disabled("Clear")
  tab.click("Undo")
  tab.click("Undo")
  expect shown(tab, ".tag.deck") == "5 | 9 | 13 | 14"
}

test "the instructions open and close" {
  tab = open_tab("/")
  tab.click("How to play")
  expect tab.is_visible("The building is the test")
  for topic in ["Test span", "driven home", "Worst loads", "Move a joint"] {
    expect tab.has_text(css("dialog ol"), topic)
  }

  tab.click("Close")
  expect not tab.is_visible("The building is the test")
}

test "the page survives being used at random" {
  set_time_limit(120s)
  open_tab("/").run_random_steps(80)
}
