// The crossing that's being worked on, and every change to its plan.
import extra/undo { History }
import widgets/toasts
import ../rules/draft { Draft }
import ../rules/levels { Level }
import ../rules/piece { Piece }
import ../rules/plan { Plan, Step }
import ../rules/schedule { Snag, latest, schedule }
import ../rules/trial { Trial }
import ./archive

pub var level = archive.last_level()
var current = Draft(archive.plan_for(archive.last_level()))
var history = History<Draft>.new()

pub live gorge = @level.gorge()
pub live plan = @current.plan
pub live pieces = @plan.pieces()
pub live marker = @current.marker()
pub live can_undo = @history.can_undo()
pub live can_redo = @history.can_redo()

// Where the crane goes is known while drawing. Whether the bridge bears it is found by building.
live planned = schedule(@gorge, @plan)

pub live last_stage = @planned.stages.size - 1

pub live crane_x =
  (@planned.stages.first_where(stage => stage.done == @marker) else latest(@planned.stages)).crane_x

pub live snag: (Step, Snag)? = match @planned.ending {
  :snagged(reason) => (@plan.steps[latest(@planned.stages).done], reason)
  else => none
}

pub fn open(level: Level) {
  if level == @level { return }
  @level = level
  archive.keep_level(level)
  load_plan()
}

pub fn load_plan() {
  @current = Draft(archive.plan_for(@level))
  @history.clear()
}

pub fn place_marker(marker: Size) { @current.place_marker(marker) }
pub fn begin_numbering() { @current.begin_numbering() }
pub fn release_marker() { @current.release_marker() }

// Records a success, or leaves the marker where a build went wrong, ready for the mend.
pub fn take_in(trial: Trial) {
  if trial.outcome == :opened { archive.record_opening(@level, latest(trial.stages).paid) }
  if trial.steps_before_trouble() is some(done) { place_marker(done) } else { release_marker() }
}

pub fn add(piece: Piece) { change(it => it.add(piece)) }
pub fn erase(piece: Piece) { change(it => it.erase(piece)) }
pub fn number(piece: Piece) { change(it => it.number(piece)) }

pub fn replace_plan(plan: Plan) {
  if is_overtaken() { return }
  archive.exchange(@level, @plan, plan)
  adopt(Draft(plan))
}

pub fn move_step(from: Size, to: Size) {
  if is_overtaken() { return }
  var moved = copy @current
  if moved.move(from, to) {
    adopt(moved)
  } else {
    toasts.show("A stay has to go up before it comes down.", kind: :warning)
  }
}

fn change(make_change: fn(edit Draft)) {
  if is_overtaken() { return }
  var changed = copy @current
  make_change(edit changed)
  adopt(changed)
}

fn adopt(changed: Draft) {
  if changed.plan != @plan { @history.record(@current) }
  @current = changed
  save()
}

pub fn undo_change() {
  if is_overtaken() { return }
  if @history.undo(edit @current) { save() }
}

pub fn redo_change() {
  if is_overtaken() { return }
  if @history.redo(edit @current) { save() }
}

// Takes up any save that this tab has missed. If that changes the plan, what the player asked for
// was meant for the old one, and has to be dropped.
pub fn is_overtaken() -> Bool {
  seen = copy @plan
  archive.catch_up()
  if @plan == seen { return false }
  toasts.show("Another tab has changed this plan. Try that again.", kind: :warning)
  true
}

fn save() { archive.keep_plan(@level, @plan) }
