// What the buttons and their keyboard shortcuts do.
import widgets/shortcuts { Command }
import ../rules/answers { worked_answer }
import ../rules/levels { Level }
import ../rules/plan { Plan }
import ../rules/trial { TrialKind }
import ./archive
import ./desk
import ./framing { Look }
import ./pen { Tool }
import ./picking
import ./playback
import ./showing

pub type Action =
  | open(Level)
  | pick_up(Tool)
  | go_to(step: Size)
  | go_to_end
  | reorder(from: Size, to: Size)
  | clear
  | show_answer
  | choose(Plan)
  | undo
  | redo
  | look(Look)
  | play(TrialKind)
  | toggle_worst_loads
  | edit_plan

pub live all: List<Command<Action>> = [
  Command { id: :pick_up(:beam), label: "Draw beams", keys: "b" },
  Command { id: :pick_up(:stay), label: "Draw stays", keys: "s" },
  Command { id: :pick_up(:number), label: "Number the pieces", keys: "n" },
  Command { id: :pick_up(:erase), label: "Erase", keys: "e" },
  Command { id: :pick_up(:move), label: "Move a joint", keys: "m" },
  Command { id: :undo, label: "Undo", keys: "mod+z" },
  Command { id: :redo, label: "Redo", keys: "mod+shift+z" },
  Command {
    id: :play(showing.trial?.kind() else :build),
    label: "Build, pause or replay",
    keys: "p",
  },
  Command { id: :play(:span_test), label: "Test the span", keys: "t" },
  Command { id: :toggle_worst_loads, label: "Worst loads, at a result", keys: "w" },
  Command { id: :edit_plan, label: "Drop a stroke or a move, or leave a run", keys: "escape" },
  Command { id: :look(:closer), label: "Zoom in", keys: "plus" },
  Command { id: :look(:further), label: "Zoom out", keys: "-" },
  Command { id: :look(:whole), label: "Show the whole picture", keys: "0" },
]

// On many keyboards, + is typed with Shift, and the same key without it gives =.
pub live with_aliases = @all + [
  Command { id: Action.look(:closer), label: "Zoom in", keys: "shift+plus" },
  Command { id: Action.look(:closer), label: "Zoom in", keys: "=" },
]

pub fn perform(chosen: Action) {
  // A shortcut does no more than its button, which is disabled then.
  if (chosen == :undo and not desk.can_undo) or (chosen == :redo and not desk.can_redo) { return }

  // A stroke lasts through a look, so that its other end can be out of view.
  if chosen is not :look(_) { pen.cancel() }

  match chosen {
    :look(way) => framing.look(way)
    :play(kind) => playback.play_or_pause(kind)
    :toggle_worst_loads => showing.toggle_worst_loads()
    :edit_plan => showing.return_to_drawing()
    :go_to(step) if showing.trial is some(trial) => picking.choose_row(trial, step)
    :go_to(step) => at_desk(() => desk.place_gold_line(step))
    :go_to_end if showing.trial is not none => playback.skip_to_result()
    :go_to_end => at_desk(() => desk.release_gold_line())
    :open(level) => at_desk(() => open_crossing(level))
    :pick_up(tool) => at_desk(() => pen.pick_up(tool))
    :reorder(from, to) => at_desk(() => desk.reorder(from, to))
    :clear => at_desk(() => clear_sheet())
    :show_answer => at_desk(() => desk.replace_plan(worked_answer(desk.level)))
    :choose(plan) => at_desk(() => desk.replace_plan(plan))
    :undo => at_desk(() => desk.undo_change())
    :redo => at_desk(() => desk.redo_change())
  }
}

// A trial shows the plan as it was, so it's put away before anything can change that.
fn at_desk(work: fn()) {
  showing.return_to_drawing()
  work()
}

fn open_crossing(level: Level) {
  desk.open(level)
  pen.pick_up(:beam)
  framing.look(:whole)
}

// A blank sheet has nothing to number, erase or move.
fn clear_sheet() {
  desk.replace_plan(Plan())
  pen.pick_up(:beam)
}

// Takes up a change that another tab has made to this crossing's plan or its shelf.
pub fn follow_other_tab() {
  if archive.plan_for(desk.level) == desk.plan and archive.shelf_for(desk.level) == desk.shelf {
    return
  }

  perform(:edit_plan)
  desk.load_plan()
}
