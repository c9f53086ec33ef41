// A crossing's draft and its shelf, with the changes that have been made since it was opened.
import extra/undo { History }
import ./draft { Draft }
import ./gorge { Gorge }
import ./joint { Move, Refusal }
import ./plan { Plan }
import ./shelf { exchanged, is_full }

// Most changes leave the shelf alone, so their versions share it.
data Version { draft: Draft, shelf: Frozen<List<Plan>> }

pub type Workbench { now: Version, history: History<Version> }
  claim @history.max_steps > 0

pub fn Workbench.new(take plan: Plan, take shelf: List<Plan>) -> Workbench {
  Workbench { now: Version { draft: Draft(plan), shelf: Frozen.of(shelf) }, history: History.new() }
}

pub fn Workbench.draft(self) -> read Draft { @now.draft }
pub fn Workbench.shelf(self) -> [Plan] { @now.shelf.value }
pub fn Workbench.can_undo(self) -> Bool { @history.can_undo() }
pub fn Workbench.can_redo(self) -> Bool { @history.can_redo() }

// An edit that only moves the gold line isn't a change to undo.
pub fn Workbench.change(edit self, make_change: fn(edit Draft)) {
  before = copy @now
  make_change(edit @now.draft)
  if @now.draft.plan != before.draft.plan { @history.record(before) }
}

pub fn Workbench.move_joint(edit self, move: Move, gorge: Gorge) -> Refusal? {
  claim @shelf() == old @shelf()

  // One Undo puts back the plan and the gold line. If nothing moved, there's nothing new to undo.
  claim if @draft().plan == old @draft().plan {
    identical(@history, old @history)
  } else {
    undone(self).draft() == old @draft() and undone(self).shelf() == old @shelf()
  }

  var refusal: Refusal? = none
  @change(it => refusal = it.move_joint(move, gorge))
  refusal
}

spec fn undone(bench: Workbench) -> Workbench {
  var after = bench
  after.undo()
  after
}

pub fn Workbench.replace_plan(edit self, wanted: Plan, answer: Plan) {
  claim @draft().plan == wanted
  claim @shelf() == old exchanged(@shelf(), @draft().plan, wanted, answer)

  shelf = exchanged(@shelf(), @now.draft.plan, wanted, answer)
  @change(it => it = Draft(wanted))
  @now.shelf = Frozen.of(shelf)
}

pub fn Workbench.undo(edit self) {
  shelf = copy @now.shelf
  if @history.undo(edit @now) { @keep_additions(shelf) }
}

pub fn Workbench.redo(edit self) {
  shelf = copy @now.shelf
  if @history.redo(edit @now) { @keep_additions(shelf) }
}

// A full shelf gives up a plan for each that it takes, so it's put back just as it was. One with
// room has given up nothing, and keeps what it has been given.
fn Workbench.keep_additions(edit self, take latest: Frozen<List<Plan>>) {
  if not is_full(@shelf()) { @now.shelf = latest }
}
