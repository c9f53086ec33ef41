// What the buttons and their keyboard shortcuts do.
import widgets/shortcuts { Command }
import ../rules/levels { Level }
import ./desk
import ./pen { Tool }

pub type Action =
  | open(Level)
  | pick_up(Tool)
  | go_to(step: Size)
  | go_to_end
  | move(from: Size, to: Size)
  | undo
  | redo
  | cancel

pub live all: List<Command<Action>> = [
  Command { id: :pick_up(:beam), label: "Draw beams", keys: "b" },
  Command { id: :pick_up(:stay), label: "Draw stays", keys: "s" },
  Command { id: :pick_up(:number), label: "Number the pieces", keys: "n" },
  Command { id: :pick_up(:erase), label: "Erase", keys: "e" },
  Command { id: :undo, label: "Undo", keys: "mod+z" },
  Command { id: :redo, label: "Redo", keys: "mod+shift+z" },
  Command { id: :cancel, label: "Cancel", keys: "escape" },
]

pub fn run(chosen: Action) {
  pen.cancel()
  match chosen {
    :open(level) => desk.open(level)
    :pick_up(tool) => pen.pick_up(tool)
    :go_to(step) => desk.place_marker(step)
    :go_to_end => desk.release_marker()
    :move(from, to) => desk.move_step(from, to)
    :undo => desk.undo_change()
    :redo => desk.redo_change()
    :cancel => {}
  }
}
