// The crossing that's being worked on, and every change to its plan.
import extra/undo { History }
import ../rules/answers { starting_plan }
import ../rules/draft { Draft }
import ../rules/levels { Level }
import ../rules/piece { Piece }

pub var level = Level.mill_race
var current = Draft { plan: starting_plan(:mill_race) }
var history = History<Draft>.new()

pub live gorge = @level.gorge()
pub live plan = @current.plan
pub live pieces = @plan.pieces()
pub live can_undo = @history.can_undo()
pub live can_redo = @history.can_redo()

pub fn open(level: Level) {
  if level == @level { return }
  @level = level
  @current = Draft { plan: starting_plan(level) }
  @history.clear()
}

pub fn add(piece: Piece) { change(it => it.add(piece)) }
pub fn erase(piece: Piece) { change(it => it.erase(piece)) }

fn change(make_change: fn(edit Draft)) { @history.change(edit @current, make_change) }

pub fn undo_change() { @history.undo(edit @current) }

pub fn redo_change() { @history.redo(edit @current) }
