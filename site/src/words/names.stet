// How amounts, pieces and steps are written.
import ../rules/piece { Piece }
import ../rules/plan { Plan, Step, fitting }

pub fn dollars(amount: Int) -> Text { "${amount.with_commas()}" }

pub fn length_of(piece: Piece) -> Text { "{piece.meters().to_fixed(1)} m" }

pub fn stars(count: Int) -> Text { "★".repeat(count) + "☆".repeat(3 - count) }

// A piece goes by the number of the step that fits it, as in "beam 7".
pub fn piece_name(plan: Plan, piece: Piece) -> Text {
  number = plan.number_of(fitting(piece)) else return piece.kind.name
  "{piece.kind.name} {number}"
}

pub fn step_name(plan: Plan, step: Step) -> Text {
  match step.job {
    :fit => "{step.piece.kind.label}, {length_of(step.piece)}"
    :remove => "Remove {piece_name(plan, step.piece)}"
  }
}

pub fn tonnes(kilograms: Int) -> Text { "{(F64(kilograms.abs()) / 1000.0).to_fixed(1)} t" }

pub fn capitalized(text: Str) -> Text { text[..1].upper_ascii() + text[1..] }
