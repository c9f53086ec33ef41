// What the tests of the shelf, Undo and two tabs share: plans to start from, and acts to mix.
import json
import test_tabs { BrowserTab, css }
import ./playing { draw, go_to, open_at, open_with_save, shown }
import ./rules/notation { read_plan }

// A deck that costs $600, which is then replaced.
pub fn replaced_deck(button: Str) -> BrowserTab {
  tab = open_at("Otter Gap")
  draw(tab, (0.0, 0.0), (2.0, 0.0))
  tab.click(button)
  expect shown(tab, "#cost") != "$600"
  tab
}

// A plan of one stay, which costs $60 for each square of its length.
fn saved_stay(length: Int) -> Text { json.encode(read_plan("stay 0,1 {length},1")) }

// The shelf has plans of $60, $120 and so on, and the next in that series is on the desk.
pub fn with_shelf_of(count: Int) -> BrowserTab {
  shelf = List.filled_by(count, n => saved_stay(n + 1)).join(",")
  plans = `"plans":[["mill_race",` + saved_stay(count + 1) + `]]`
  open_with_save(`{"shelves":[["mill_race",[` + shelf + `]]],` + plans + `}`)
}

pub type Act = stroke | clear | choose | undo | redo | reload | look_away

pub fn act_out(tab: BrowserTab, act: Act, count: Int) {
  match act {
    :stroke => {
      tab.click("Stay")
      draw(tab, (-3.0, 2.0), (F64(count) - 2.0, 3.0))
    }
    :clear => if tab.is_enabled("Clear") { tab.click("Clear") }
    :choose => {
      // This chooses the oldest plan that isn't on the desk.
      tab.click("Kept plans")
      from_end = 1 + tab.count(css("li:last-child .choice small"))
      tab.click(css("li:nth-last-child({from_end}) .choice"))
    }
    :undo => tab.press("ctrl+z")
    :redo => tab.press("ctrl+shift+z")
    :reload => tab.reload()
    :look_away => for crossing in ["Otter Gap", "Mill Race"] { go_to(tab, crossing) }
  }
}
