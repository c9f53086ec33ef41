// The crossing that's being worked on, and every change to its plan.
import widgets/toasts
import ../rules/answers { worked_answer }
import ../rules/draft { Draft }
import ../rules/drawable { could_be_drawn }
import ../rules/joint { Move }
import ../rules/levels { Level }
import ../rules/piece { Piece }
import ../rules/plan { Plan }
import ../rules/schedule { latest, schedule }
import ../rules/snag { Snag, snag_after }
import ../rules/trial { Trial }
import ../rules/workbench { Workbench }
import ../words/advice { refusal_headline }
import ./archive

pub var level = archive.last_level()
var bench = saved_bench(archive.last_level())

pub live gorge = @level.gorge()
pub live plan = @bench.draft().plan
pub live shelf: List<Plan> = @bench.shelf()
pub live pieces = @plan.pieces()
pub live gold_line = @bench.draft().gold_line()
pub live can_undo = @bench.can_undo()
pub live can_redo = @bench.can_redo()

// Whatever the player has done, the plan will be read back as sound.
tested claim could_be_drawn(@plan, @gorge)

// Where the crane goes is known while drawing. Whether the bridge bears it is found by building.
live planned = schedule(@gorge, @plan)

pub live last_stage = @planned.stages.size - 1

pub live crane_x = @planned.stages.first_where(stage => stage.done == @gold_line)?.crane_x
  else latest(@planned.stages).crane_x

pub live snag: Snag? = match @planned.ending {
  :snagged(reason) => snag_after(@gorge, @plan, @planned.stages, reason)
  else => none
}

pub fn open(level: Level) {
  if level == @level { return }
  @level = level
  archive.keep_level(level)
  load_plan()
}

pub fn load_plan() { @bench = saved_bench(@level) }

fn saved_bench(level: Level) -> Workbench {
  Workbench(archive.plan_for(level), archive.shelf_for(level))
}

pub fn place_gold_line(gold_line: Size) { @bench.change(it => it.place_gold_line(gold_line)) }
pub fn begin_numbering() { @bench.change(it => it.begin_numbering()) }
pub fn release_gold_line() { @bench.change(it => it.release_gold_line()) }

// Records a success, or leaves the gold line where a build went wrong, ready for the mend.
pub fn take_in(trial: Trial) {
  // A test never moves the gold line, or counts toward Best or the stars.
  proved require trial.kind() == :build

  if trial.outcome == :opened { archive.record_opening(@level, trial.plan) }
  if trial.steps_before_trouble() is some(done) {
    place_gold_line(done)
  } else {
    release_gold_line()
  }
}

pub fn add(piece: Piece) { change_draft(it => it.add(piece)) }
pub fn erase(piece: Piece) { change_draft(it => it.erase(piece)) }
pub fn number(piece: Piece) { change_draft(it => it.number(piece)) }

pub fn reorder(from: Size, to: Size) {
  change_draft(it => if not it.reorder(from, to) {
    toasts.show("A stay has to go up before it comes down.", kind: :warning)
  })
}

pub fn move_joint(move: Move) {
  change(it => if it.move_joint(move, @gorge) is some(refusal) {
    toasts.show(
      "{refusal_headline(it.draft().plan, refusal)}. {refusal.objection.text}.",
      kind: :warning,
    )
  })
}

pub fn replace_plan(plan: Plan) {
  answer = worked_answer(@level)
  change(it => it.replace_plan(plan, answer))
}

pub fn undo_change() { change(it => it.undo()) }
pub fn redo_change() { change(it => it.redo()) }

fn change_draft(make_change: fn(edit Draft)) { change(it => it.change(make_change)) }

fn change(make_change: fn(edit Workbench)) {
  if is_overtaken() { return }
  make_change(edit @bench)
  archive.keep_plans(@level, @plan, @shelf)
}

// Takes up any save that this tab has missed. If that changes the plan or the shelf, what the
// player asked for was meant for the old one, and has to be dropped.
pub fn is_overtaken() -> Bool {
  seen = (@plan, @shelf)
  archive.catch_up()
  if (@plan, @shelf) == seen { return false }
  toasts.show("Another tab has changed this plan. Try that again.", kind: :warning)
  true
}
