// A plan while it's being edited, with a gold line where the next piece goes.
import ./gorge { Gorge }
import ./joint { Move, Refusal, try_moving }
import ./piece { Piece }
import ./plan { Plan, fitting }

// Until the gold line is placed, it stays after the last piece that's fitted.
pub type Draft { pub readonly plan: Plan, placed_gold_line: Size? = none }
  claim if @placed_gold_line is some(gold_line) { gold_line <= @plan.steps.size }

pub fn Draft.new(take plan: Plan) -> Draft { Draft { plan } }

// How many steps come before the gold line.
pub fn Draft.gold_line(self) -> Size {
  if @placed_gold_line is some(gold_line) { return gold_line }
  @plan.steps.find_last_where(step => step.job == :fit).map(at => at + 1) else 0
}

pub fn Draft.place_gold_line(edit self, gold_line: Size) {
  @placed_gold_line = min(gold_line, @plan.steps.size)
}

pub fn Draft.release_gold_line(edit self) { @placed_gold_line = none }

// Numbering starts from 1, unless the gold line has been placed before some later step.
pub fn Draft.begin_numbering(edit self) {
  if @placed_gold_line is none or @gold_line() == @plan.steps.size { @place_gold_line(0) }
}

pub fn Draft.add(edit self, piece: Piece) {
  // Drawing a piece again doesn't charge for it again.
  claim every other: Piece {
    @plan.has(other) == (other == piece or (old @plan).has(other))
  }

  claim @plan.cost() == old @plan.cost() + (if old @plan.has(piece) { 0 } else { piece.price() })

  if @plan.has(piece) { return }
  @plan.add(piece, @gold_line())
  if edit @placed_gold_line is some(gold_line) { gold_line += 1 }
}

pub fn Draft.erase(edit self, piece: Piece) {
  claim every other: Piece {
    @plan.has(other) == (other != piece and (old @plan).has(other))
  }

  if edit @placed_gold_line is some(gold_line) {
    gold_line = @plan.steps[..gold_line].count(step => step.piece != piece)
  }

  @plan.erase(piece)
}

pub fn Draft.reorder(edit self, from: Size, to: Size) -> Bool { @plan.reorder(from, to) }

// Returns why the joint can't be moved, if it can't.
pub fn Draft.move_joint(edit self, move: Move, gorge: Gorge) -> Refusal? {
  claim @gold_line() == old @gold_line()
  claim match try_moving(old @plan, move, gorge) {
    :moved(plan) => result is none and @plan == plan
    :refused(refusal) => result == refusal and identical(self, old self)
  }

  match try_moving(@plan, move, gorge) {
    :moved(plan) => @plan = plan
    :refused(refusal) => return refusal
  }

  none
}

// Makes the piece's next step the one at the gold line, so a stay that's already up comes down
// there. If the piece has no step left, numbering carries on from it instead.
pub fn Draft.number(edit self, piece: Piece) {
  claim is_permutation(@plan.steps, old @plan.steps) and @plan.cost() == old @plan.cost()

  gold_line = @gold_line()
  if @plan.steps[gold_line..].find_where(step => step.piece == piece) is some(ahead) {
    if @reorder(gold_line + ahead, gold_line) { @place_gold_line(gold_line + 1) }
  } else if @plan.steps.find(fitting(piece)) is some(at) {
    @place_gold_line(at + 1)
  }
}
