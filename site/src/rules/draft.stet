// A plan while it's being edited, with a marker where the next piece goes.
import ./gorge { Gorge }
import ./joint { Move, Refusal, try_moving }
import ./piece { Piece }
import ./plan { Plan, fitting }

// Until the marker is placed, it stays after the last piece that's fitted.
pub type Draft { pub readonly plan: Plan, placed_marker: Size? = none }
  claim if @placed_marker is some(marker) { marker <= @plan.steps.size }

pub fn Draft.new(take plan: Plan) -> Draft { Draft { plan } }

// How many steps come before the marker.
pub fn Draft.marker(self) -> Size {
  if @placed_marker is some(marker) { return marker }
  @plan.steps.find_last_where(step => step.job == :fit).map(at => at + 1) else 0
}

pub fn Draft.place_marker(edit self, marker: Size) {
  @placed_marker = min(marker, @plan.steps.size)
}

pub fn Draft.release_marker(edit self) { @placed_marker = none }

// Numbering starts from 1, unless the marker has been placed before some later step.
pub fn Draft.begin_numbering(edit self) {
  if @placed_marker is none or @marker() == @plan.steps.size { @place_marker(0) }
}

pub fn Draft.add(edit self, piece: Piece) {
  // Drawing a piece again doesn't charge for it again.
  claim every other: Piece {
    @plan.has(other) == (other == piece or (old @plan).has(other))
  }

  claim @plan.cost() == old @plan.cost() + (if old @plan.has(piece) { 0 } else { piece.price() })

  if @plan.has(piece) { return }
  @plan.add(piece, @marker())
  if edit @placed_marker is some(marker) { marker += 1 }
}

pub fn Draft.erase(edit self, piece: Piece) {
  claim every other: Piece {
    @plan.has(other) == (other != piece and (old @plan).has(other))
  }

  if edit @placed_marker is some(marker) {
    marker = @plan.steps[..marker].count(step => step.piece != piece)
  }

  @plan.erase(piece)
}

pub fn Draft.reorder(edit self, from: Size, to: Size) -> Bool { @plan.reorder(from, to) }

// Returns why the joint can't be moved, if it can't.
pub fn Draft.move_joint(edit self, move: Move, gorge: Gorge) -> Refusal? {
  claim @marker() == old @marker()
  claim match try_moving(old @plan, move, gorge) {
    :moved(plan) => result is none and @plan == plan
    :refused(refusal) => result == refusal and identical(self, old self)
  }

  match try_moving(@plan, move, gorge) {
    :moved(plan) => @plan = plan
    :refused(refusal) => return refusal
  }

  none
}

// Makes the piece's next step the one at the marker, so a stay that's already up comes down there.
// If the piece has no step left, numbering carries on from it instead.
pub fn Draft.number(edit self, piece: Piece) {
  claim is_permutation(@plan.steps, old @plan.steps) and @plan.cost() == old @plan.cost()

  marker = @marker()
  if @plan.steps[marker..].find_where(step => step.piece == piece) is some(ahead) {
    if @reorder(marker + ahead, marker) { @place_marker(marker + 1) }
  } else if @plan.steps.find(fitting(piece)) is some(at) {
    @place_marker(at + 1)
  }
}
