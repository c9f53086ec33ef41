// The place to be bridged, and the crane that's been hired for it.
import ./piece { Piece, Point, meters_per_square }

// How many squares of each bank belong to the site.
pub const bank_width = 5

// These are heights, in squares.
pub const water_level = -4.4
pub const river_bed = -8

pub type Span = Int where 1 <= it <= 50

pub data Crane { tonnes: Int, reach_meters: Int }

// A rectangle that pieces may touch, but not enter.
pub data Zone { left: Int, right: Int, bottom: Int, top: Int }

pub data Gorge {
  span: Span,
  crane: Crane,
  // Any piece may be pinned to an anchor, but only a stay may be tied to a ring.
  anchors: List<Point>,
  rings: List<Point> = [],
  pier: Zone? = none,
  shipping_lane: Zone? = none,
}

pub fn Gorge.meters(self) -> Int { @span * meters_per_square }

// Whether the ground holds this point still.
pub fn Gorge.holds(self, point: Point) -> Bool { @anchors.has(point) or @rings.has(point) }

// The two banks, and any pier.
pub fn Gorge.rocks(self) -> List<Zone> {
  near_bank = Zone { left: -1000, right: 0, bottom: -1000, top: 0 }
  var rocks: List<Zone> = [near_bank, Zone { ..near_bank, left: @span, right: 1000 }]
  if @pier is some(pier) { rocks.push(pier) }
  rocks
}

pub fn Zone.is_entered_by(self, piece: Piece) -> Bool {
  (from, to) = (piece.from, piece.to)
  if to.x <= @left or from.x >= @right { return false }
  if max(from.y, to.y) <= @bottom or min(from.y, to.y) >= @top { return false }

  // The piece's line goes through the zone if there are corners on both sides of it.
  corners = [(@left, @bottom), (@left, @top), (@right, @bottom), (@right, @top)]
  sides = corners.map(((x, y)) => (x - from.x) * piece.up() - (y - from.y) * piece.across())
  sides.any(side => side < 0) and sides.any(side => side > 0)
}
