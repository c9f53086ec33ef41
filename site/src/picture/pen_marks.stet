// What helps the player to aim: the grid, and a preview of what the tool would do.
import ../rules/gorge { Gorge }
import ../rules/joint { Attempt, Move }
import ../rules/piece { Piece }
import ../rules/placement { grid_points, objection_to }
import ../rules/vector { Vector, middle_of }
import ../rules/verdict { pull_limit, push_limit }
import ../state/desk
import ../state/framing
import ../state/pen
import ../state/picking
import ../state/playback
import ../words/names { dollars, length_of, tonnes }
import ./camera { line, line_of, placed, spot }

pub view Grid(gorge: Gorge) {
  live dots = grid_points(gorge).map(point => "M {spot(Vector.at(point))} h 0").join(" ")

  <path class="dots" d={@dots}/>
}

pub view PenMarks() {
  if pen.aims_at_dots {
    if pen.sketch is some(piece) { <Sketch piece={piece}/> }
    if pen.held is some(move) and pen.attempt is some(attempt) {
      <Following move={move} attempt={attempt}/>
    }
    if pen.start is some(start) {
      <circle class="start" transform={placed(Vector.at(start))} r="5"/>
    }
    if pen.point is some(point) {
      <circle class="aim" transform={placed(Vector.at(point))} r="9"/>
    }
  } else if picking.under_pen is some(piece) {
    <path class="picked" class.doomed={pen.tool == :erase} d={line_of(piece)}/>
  }
}

pub view PointedOut() {
  if picking.pointed_out is some(piece) and desk.plan.has(piece) {
    sagged = playback.moment?.rods.first_where(rod => rod.piece == piece)
    <path class="picked" d={sagged.map(it => line(it.from, it.to)) else line_of(piece)}/>
  }
}

view Sketch(piece: Piece) {
  live objection = objection_to(piece, desk.gorge, desk.pieces)

  text = match @objection {
    some(reason) => "{reason.text}"
    none => "{piece.kind.label} · {length_of(piece)} · {dollars(piece.price())}"
  }

  at = framing.viewport.callout_position(middle_of(piece), text)

  <g class="sketch {piece.kind.name}" class.refused={@objection is not none}>
    <path d={line_of(piece)}/>
    <text class="callout" transform={placed(at)} y="-16">{text}</text>
    if @objection is none and not piece.is_stay() and push_limit(piece) < pull_limit(piece.kind) {
      <text class="callout caution" transform={placed(at)} y="24">
        "Buckles at {tonnes(push_limit(piece))}"
      </text>
    }
  </g>
}

// The pieces of the joint in hand, where they would go.
view Following(move: Move, attempt: Attempt) {
  (text, culprit): (Text, Piece?) = match attempt {
    :moved(plan) => ("Cost {dollars(plan.cost())}", none)
    :refused(refusal) => ("{refusal.objection.text}", refusal.piece)
  }

  at = framing.viewport.callout_position(Vector.at(move.to) + Vector { y: 0.6 }, text)

  for piece in desk.pieces.filter(piece => piece.ends_at(move.joint)) key piece {
    moved = move.applied_to(piece, desk.gorge) else continue
    <g class="sketch {moved.kind.name}" class.refused={piece == culprit}>
      <path d={line_of(moved)}/>
    </g>
  }
  <text class="callout" transform={placed(at)}>{text}</text>
}
