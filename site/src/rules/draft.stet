// A plan while it's being edited, with a marker where the next piece goes.
import ./piece { Piece }
import ./plan { Plan }

// Until the marker is placed, it stays after the last piece that's fitted.
pub data Draft { plan: Plan, placed_marker: Size? = none }

// How many steps come before the marker.
pub fn Draft.marker(self) -> Size {
  if @placed_marker is some(marker) { return marker }
  @plan.steps.find_last_where(step => step.job == :fit).map(at => at + 1) else 0
}

pub fn Draft.add(edit self, piece: Piece) {
  if @plan.has(piece) { return }
  @plan.add(piece, @marker())
  if edit @placed_marker is some(marker) { marker += 1 }
}

pub fn Draft.erase(edit self, piece: Piece) {
  if edit @placed_marker is some(marker) {
    marker -= @plan.steps[..marker].count(step => step.piece == piece)
  }

  @plan.erase(piece)
}
