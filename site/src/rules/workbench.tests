import ./notation { read_piece, read_plan }
import ./piece { Point }
import ./samples { creek, plan_of, stayed_bridge }

type Act = stroke | clear | show_answer | choose_oldest | choose_newest | undo | redo

const answer = plan_of(0)

// The shelf has plans 1, 2 and so on, and the next in that series is on the desk.
fn with_shelf_of(count: Size) -> Workbench {
  Workbench(plan_of(count + 1), List.filled_by(count, n => plan_of(n + 1)))
}

// `count` makes each stroke a new piece.
fn act_out(edit bench: Workbench, act: Act, count: Int) {
  match act {
    :stroke => bench.change(it => it.add(read_piece("beam 0,0 {count % 100},{2 + count / 100}")))
    :clear => bench.replace_plan(Plan(), answer)
    :show_answer => bench.replace_plan(answer, answer)
    :choose_oldest => bench.replace_plan(copy bench.shelf()[0], answer)
    :choose_newest => bench.replace_plan(copy bench.shelf()[bench.shelf().size - 1], answer)
    :undo => bench.undo()
    :redo => bench.redo()
  }
}

fn own_plans(bench: Workbench) -> List<Plan> {
  (bench.shelf() + [bench.draft().plan]).filter(plan => plan != Plan() and plan != answer)
}

// Goes through the acts, beside two plain lists of what Undo and Redo would take back and make
// again.
fn expect_no_choice_loses_a_plan(shelved: Size, acts: [Act]) {
  var bench = with_shelf_of(shelved), done = List<Act>(), undone = List<Act>()
  for count, act in acts {
    (plan, plans) = (copy bench.draft().plan, own_plans(bench))
    act_out(edit bench, act, count)
    var change: Act? = act
    if act == :undo {
      change = done.pop()
      if change is some(taken_back) { undone.push(taken_back) }
    } else if act == :redo {
      change = undone.pop()
      if change is some(made_again) { done.push(made_again) }
    } else if bench.draft().plan != plan {
      done.push(act)
      undone.clear()
    }

    if change is none | some(:choose_oldest | :choose_newest) {
      left = own_plans(bench)
      expect plans.all(kept => left.has(kept))
    }

    expect bench.can_undo() != done.is_empty() and bench.can_redo() != undone.is_empty()
    expect shelved <= bench.shelf().size <= 10 and Set.of(bench.shelf()).size == bench.shelf().size
    expect not bench.shelf().has(Plan()) and not bench.shelf().has(answer)
  }
}

fn there_and_back(acts: [Act]) -> List<Act> {
  acts + acts.map(_ => Act.undo) + acts.map(_ => Act.redo)
}

test "no choice loses a plan, and nor does undoing or redoing one" (acts: List<Act>) {
  for shelved in 7..=10 { expect_no_choice_loses_a_plan(shelved, there_and_back(acts)) }
}

test "that holds for every four acts, on a shelf that's full or nearly" {
  for n in 0..7.pow(4) {
    acts = List.filled_by(4, place => Act.all[n / 7.pow(place) % 7])
    for shelved in [9, 10] { expect_no_choice_loses_a_plan(shelved, there_and_back(acts)) }
  }
}

test "it holds when later Clears have pushed out both the plan chosen and the one replaced" {
  var acts: List<Act> = [:choose_oldest]
  for _ in 0..11 { acts += [:stroke, :clear] }
  for shelved in [1, 9, 10] { expect_no_choice_loses_a_plan(shelved, there_and_back(acts)) }
}

test "Undo puts a full shelf back in order, and leaves a plan on one that had room" {
  for act in [Act.clear, :choose_oldest] {
    for (shelved, left) in [(10, 10), (9, 10), (2, 3)] {
      var bench = with_shelf_of(shelved)
      act_out(edit bench, act, 0)
      bench.undo()
      expect bench.draft().plan == plan_of(shelved + 1)
      expect bench.shelf() == with_shelf_of(left).shelf()
    }
  }
}

test "a joint's move is one change, which leaves the gold line and the shelf alone" {
  var bench = Workbench(read_plan(stayed_bridge), with_shelf_of(each(2, 10)).shelf())
  if each(false, true) { bench.change(it => it.place_gold_line(3)) }
  (before, shelf) = (copy bench.draft(), copy bench.shelf())

  // One is put back where it was, and the other is refused.
  for to in [Point(4, 0), Point(2, 0)] {
    _ = bench.move_joint(Move { joint: Point(4, 0), to }, creek())
    expect bench.draft() == before and not bench.can_undo()
  }

  expect bench.move_joint(Move { joint: Point(4, 0), to: Point(4, -1) }, creek()) is none
  after = copy bench.draft()
  expect after.plan != before.plan
    and after.gold_line() == before.gold_line()
    and bench.shelf() == shelf
  bench.undo()
  expect bench.draft() == before and bench.shelf() == shelf and not bench.can_undo()
  bench.redo()
  expect bench.draft() == after and bench.shelf() == shelf
}
