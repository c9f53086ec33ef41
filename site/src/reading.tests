// The load that's read belongs to the piece that's seen under the pointer.
import test_tabs { BrowserTab, becomes_true, css }
import ./playing {
  aim, answer_at, build, draw, open_with_plan, reading_at, shown, step_row, tap_at, test_span,
}
import ./rules/answers { worked_answer }
import ./rules/levels { Level }
import ./rules/notation { read_piece }
import ./rules/piece { Piece }
import ./rules/plan { Plan }
import ./rules/samples { shallow_truss }
import ./rules/schedule { schedule }
import ./rules/vector { Vector }
import ./words/names { capitalized, piece_name }

with test_tabs

test "a buckled beam is read where it has sagged to" {
  set_time_limit(120s)
  tab = open_with_plan(:long_water, shallow_truss())
  tab.set_frame_rate(10)
  tab.click("Test span")
  expect becomes_true(6s, () => tab.is_visible("Replay"))
  for x in [7.5, 8.0, 8.5] {
    expect reading_at(tab, x, 0.63) == "Beam 31 · 52.7 t push · 132%"
  }

  tab.hover(step_row(31))
  expect tab.attribute(css(".picked"), "d") == tab.attribute(css(".culprit"), "d")
}

test "a beam of a sound bridge is read where it has sagged to" {
  tab = answer_at("Long Water")
  build(tab)
  tab.type("Stage", "46")
  expect reading_at(tab, 13.7, 0.15) == "Beam 34 · 1.0 t pull · 3%"
}

test "a stay that has come down doesn't hide the beams that it lay along" {
  tab = answer_at("Otter Gap")
  tab.click("Stay")
  draw(tab, (1.0, -2.0), (5.0, -2.0))
  build(tab)
  for x in [2.6, 2.8] {
    expect reading_at(tab, x, -2.0) == "Beam 5 · 0.2 t pull · 1%"
  }

  for x in [3.2, 3.4] {
    expect reading_at(tab, x, -2.0) == "Beam 9 · 1.6 t pull · 4%"
  }
}

test "a tap or the keys keep their piece at another stage, and a mouse reads what comes under it" {
  set_time_limit(120s)
  tab = open_with_plan(:long_water, worked_answer(:long_water))
  tab.click("Build")
  tab.type("Stage", "46")
  way = each("tap", "keys", "mouse")
  if way == "tap" { tap_at(tab, 13.8, -0.1) } else { aim(tab, 13.8, -0.1) }

  // Up goes to the middle of the deck, and the beam's is the next to the right.
  if way == "keys" {
    for key in ["up", "right"] { tab.press_in(css("#scene"), key) }
  }

  expect name_in(shown(tab, ".reading")) == "Beam 34"
  tab.type("Stage", "97")
  expect name_in(shown(tab, ".reading")) == if way == "mouse" { "Deck 33" } else { "Beam 34" }
}

test "pointing at the outline of a piece that's still to come reads no other piece" {
  tab = open_with_plan(:otter_gap, worked_answer(:otter_gap))
  tab.click("Build")
  tab.type("Stage", "4")
  expect name_in(reading_at(tab, 1.85, 0.0)) == "Deck 3" and reading_at(tab, 1.85, -0.3) == ""
}

// A piece, and the line that the page has drawn for it.
data Seen { name: Text, from: Vector, to: Vector }

fn Seen.distance_to(self, at: Vector) -> F64 {
  along = @to - @from
  (@from.toward(@to, ((at - @from).dot(along) / along.dot(along)).clamp(0.0, 1.0)) - at).length()
}

fn seen_on(tab: BrowserTab, plan: Plan, standing: [Piece]) -> List<Seen> {
  expect tab.count(css(".member")) == standing.size
  List.filled_by(standing.size, at => {
    path = tab.attribute(css(":nth-child({at + 1} of .member) > path"), "d") else ""
    [a, b, c, d] = path.words().list().filter_map(n => n.to_float()) else panic("it's a line")
    Seen {
      name: capitalized(piece_name(plan, standing[at])),
      from: Vector { x: a, y: -b } / 40.0,
      to: Vector { x: c, y: -d } / 40.0,
    }
  })
}

fn name_in(reading: Str) -> Text { reading.cut_text(" ·").0 }

type Sight = sagging_test | long_arm | before_a_stay | after_a_stay

// Shows a stage, and returns the pieces that are standing in the picture.
fn show(sight: Sight) -> (BrowserTab, List<Seen>) {
  if sight == :sagging_test {
    tab = open_with_plan(:long_water, shallow_truss())
    test_span(tab)
    return (tab, seen_on(tab, shallow_truss(), shallow_truss().steel()))
  }

  level = if sight == :long_arm { Level.long_water } else { Level.otter_gap }
  var plan = worked_answer(level)
  if level == :otter_gap { plan.add(read_piece("stay 1,-2 5,-2"), plan.steps.size) }
  stages = schedule(level.gorge(), plan).stages
  steps_done = match sight {
    :before_a_stay => 12
    :after_a_stay => 16
    else => 34
  }

  stage = stages.find_where(each => each.done == steps_done) else panic("the plan is sound")
  tab = open_with_plan(level, plan)
  tab.click("Build")
  tab.type("Stage", "{stage}")
  (tab, seen_on(tab, plan, stages[stage].standing))
}

test "wherever one piece alone is seen, pointing there reads that piece" {
  set_time_limit(240s)
  (tab, all_seen) = show(each(Sight.all))
  var tried = 0
  for seen in all_seen {
    for share in [0.15, 0.55, 0.85] {
      at = seen.from.toward(seen.to, share)
      if all_seen.count(other => other.distance_to(at) < 0.1) > 1 { continue }
      expect name_in(reading_at(tab, at.x, at.y)) == seen.name
      tried += 1
    }
  }

  expect tried >= 2 * all_seen.size
}

test "the keys come to every piece that's seen, however far it has sagged" {
  set_time_limit(240s)
  (tab, all_seen) = show(each(Sight.all))
  tab.focus(css("#scene"))
  for _ in 0..3 { tab.press("left") }
  var found = Set<Text>()
  for _ in all_seen {
    found.add(name_in(shown(tab, ".reading")))
    tab.press("right")
  }

  expect found == Set.of(all_seen.map(seen => seen.name))
}
