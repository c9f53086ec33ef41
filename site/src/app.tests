import test_tabs { css, open_tab }

with test_tabs

test "the first crossing comes with a numbered bridge, and the next is blank" {
  tab = open_tab("/")
  expect tab.texts(css(".tag.deck")) == ["5", "9", "13", "14"]
  expect tab.count(css(".drawn.beam")) == 14
  expect tab.count(css(`.drawn.beam path[d="M -120 0 L -40 -80"]`)) == 1
  expect tab.count(css(".anchor")) == 3

  tab.click(css("[role=tab] span", text: "Otter Gap"))
  expect tab.count(css(".drawn")) == 0
  expect tab.count(css(".anchor")) == 4
}
