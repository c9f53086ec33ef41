// How the grid maps onto the SVG, whose y points down.
import ../rules/gorge { Gorge, bank_width }
import ../rules/piece { Piece }
import ../rules/vector { Vector }

// The side of a square, in the SVG's units.
pub const square = 40.0

// The part of the grid that's in view, in squares.
pub data Camera { left: F64, top: F64, width: F64, height: F64 }

// A wider gorge is seen from further off, and most of the extra height goes to the sky.
pub fn Camera.new(gorge: Gorge) -> Camera {
  margin = F64(bank_width + 1)
  width = F64(gorge.span) + 2.0 * margin
  height = width * 9.0 / 16.0
  Camera { left: -margin, top: height * 0.7 - 2.4, width, height }
}

// Labels shrink less than the gorge does, so that they can still be read from further off.
pub fn Camera.label_scale(self) -> F64 { (@width / 20.0).pow(0.7).round_to(2) }

pub fn Camera.middle(self) -> Vector { Vector { x: @left + @width / 2.0, y: @top - @height / 2.0 } }

// The nearest position that's at least `margin` inside the view.
pub fn Camera.nearest_inside(self, at: Vector, margin: F64) -> Vector {
  Vector {
    x: at.x.clamp(@left + margin, @left + @width - margin),
    y: at.y.clamp(@top - @height + margin, @top - margin),
  }
}

pub fn Camera.shows(self, at: Vector) -> Bool { @nearest_inside(at, 0.0) == at }

pub fn Camera.view_box(self) -> Text {
  "{spot(Vector { x: @left, y: @top })} {units(@width)} {units(@height)}"
}

// The position that's these shares of the way across and down, or none if that's out of view.
pub fn Camera.position_at(self, across: F64, down: F64) -> Vector? {
  if not (0.0 <= across <= 1.0 and 0.0 <= down <= 1.0) { return none }
  Vector { x: @left + across * @width, y: @top - down * @height }
}

// A position as it's written in a path or a transform.
pub fn spot(at: Vector) -> Text { "{units(at.x)} {units(-at.y)}" }

// Adding zero turns a negative zero into a plain one.
fn units(squares: F64) -> F64 { (squares * square).round_to(1) + 0.0 }

pub fn line(from: Vector, to: Vector) -> Text { "M {spot(from)} L {spot(to)}" }
pub fn line_of(piece: Piece) -> Text { line(Vector.at(piece.from), Vector.at(piece.to)) }
pub fn placed(at: Vector) -> Text { "translate({spot(at)})" }
