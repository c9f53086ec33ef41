import ./notation { read_piece }
import ./samples { creek, pieces }

fn fate(piece: Str, force: F64) -> Cause? {
  furthest_over([strain_under(read_piece(piece), force)])?.cause
}

// Each piece bears its limit exactly, and not a kilogram more.
test fate {
  "deck 0,0 2,0", 45_000.4  => none
  "deck 0,0 2,0", 45_001.0  => :snapped
  "deck 0,0 2,0", -45_000.0 => none
  "deck 0,0 2,0", -45_001.0 => :buckled
  "beam 0,0 3,1", 40_000.0  => none
  "beam 0,0 3,1", 40_001.0  => :snapped
  "beam 0,0 3,1", -20_000.0 => none
  "beam 0,0 3,1", -20_001.0 => :buckled
  "stay 0,0 9,4", 35_000.0  => none
  "stay 0,0 9,4", 35_001.0  => :snapped
}

test "of pieces with the same whole percentage, the one that's truly furthest over is named" {
  beams = pieces("beam 0,0 1,0; beam 1,0 2,0; beam 2,0 3,0")
  strains = List.filled_by(3, at => strain_under(beams[at], [-52_500.0, -52_700.0, 52_700.0][at]))
  expect strains.map(strain => strain.percent) == [132, 132, 132]
  expect furthest_over(strains) == Failure { piece: beams[1], cause: :buckled }
}

test "a frame that leans on a stay fails, though nothing is overloaded" {
  verdict = judge(creek(), pieces("deck 0,0 2,0; stay 0,-2 2,0"), -1)
  expect verdict.failure == Failure { piece: read_piece("stay 0,-2 2,0"), cause: :slackened }
  expect verdict.is_loose() and verdict.worst_percent() == 0
}
