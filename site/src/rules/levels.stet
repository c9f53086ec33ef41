// The crossings that come with the game.
import json { Json }
import ./gorge { Crane, Gorge, Zone, river_bed }
import ./piece { Point }

// A bridge earns a star for opening, another within `budget`, and a third within `thrifty`.
pub table Level | title: Str     | budget: Int | thrifty: Int {
  mill_race     | "Mill Race"    | 9_000       | 6_500
  otter_gap     | "Otter Gap"    | 7_000       | 5_200
  the_stack     | "The Stack"    | 13_000      | 10_000
  ferry_cut     | "Ferry Cut"    | 13_000      | 11_000
  ravens_leap   | "Raven's Leap" | 12_500      | 10_500
  long_water    | "Long Water"   | 21_500      | 19_000
}

pub Level is Json

pub fn Level.stars_for(self, cost: Int) -> Int {
  if cost <= @thrifty { 3 } else if cost <= @budget { 2 } else { 1 }
}

pub fn Level.next(self) -> Level? { Level.all.get(Int(self) + 1) }

const short_crane = Crane { tonnes: 8, reach_meters: 7 }
const long_crane = Crane { tonnes: 12, reach_meters: 9 }

pub fn Level.gorge(self) -> Gorge {
  match self {
    :mill_race => Gorge {
      span: 8,
      crane: short_crane,
      anchors: [Point(-3, 0), Point(0, 0), Point(8, 0)],
    }
    :otter_gap => Gorge {
      span: 8,
      crane: short_crane,
      anchors: [Point(0, 0), Point(0, -2), Point(8, 0), Point(8, -2)],
    }
    :the_stack => Gorge {
      span: 16,
      crane: long_crane,
      anchors: [Point(0, 0), Point(0, -2), Point(7, -2), Point(9, -2), Point(16, 0)],
      pier: Zone { left: 7, right: 9, bottom: river_bed, top: -2 },
    }
    :ferry_cut => Gorge {
      span: 12,
      crane: long_crane,
      anchors: [Point(0, 0), Point(12, 0)],
      rings: [Point(-1, 5)],
      shipping_lane: Zone { left: 0, right: 12, bottom: river_bed, top: 0 },
    }
    :ravens_leap => Gorge {
      span: 10,
      crane: long_crane,
      anchors: [Point(0, 0), Point(10, 0)],
      rings: [Point(-5, 0)],
    }
    :long_water => Gorge {
      span: 18,
      crane: long_crane,
      anchors: [Point(0, 0), Point(0, -2), Point(18, 0), Point(18, -2)],
      rings: [Point(-1, 7), Point(19, 7)],
    }
  }
}
