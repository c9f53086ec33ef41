import ./notation { read_plan }
import ./samples { creek, pieces, stayed_bridge }

fn schedule_of(text: Str) -> Schedule { schedule(creek(), read_plan(text)) }

test "the crane crawls only as far as each step needs, and then crosses and drives home" {
  found = schedule_of(stayed_bridge)
  expect found.ending == :crossed
  expect found.stages.map(stage => "{stage.done}@{stage.crane_x}").join(" ")
    == "0@-2 0@-1 1@-1 2@-1 2@0 2@1 3@1 4@1 4@2 4@3 4@4 5@4 6@4 7@4 7@5 7@6 7@7 7@8"
      + " 7@7 7@6 7@5 7@4 7@3 7@2 7@1 7@0 7@-1 7@-2"
  expect found.stages.find_where(stage => stage.errand == :going_home) == 18
}

test "a crane that finishes at or beyond its parking spot still parks before it drives home" {
  (last_piece, path) = each(("beam 11,0 11,1", "8 7 6"), ("beam 11,2 11,3", "10 9 8 7 6"))
  gorge = Gorge { ..creek(), anchors: creek().anchors + [Point(11, 0), Point(11, 2)] }
  found = schedule(gorge, read_plan("deck 0,0 3,0; deck 3,0 6,0; {last_piece}"))
  finished = found.stages.filter(stage => stage.done == 3)
  expect finished.map(stage => "{stage.crane_x}").join(" ").starts_with(path)
  expect finished.count(stage => stage.errand == :going_home) == 10
}

test "a stay that has come down is gone, and is still paid for" {
  last = latest(schedule_of(stayed_bridge).stages)
  expect last.standing
    == pieces("deck 0,0 2,0; beam 0,-2 2,0; deck 2,0 4,0; beam 4,0 6,-2; deck 4,0 6,0")
  expect last.paid == 3 * 600 + 2 * 570 + 384
}

test "the crane goes back for a piece that it has passed" {
  found = schedule_of("deck 0,0 3,0; deck 3,0 5,0; beam -2,1 0,0")
  expect found.stages.map(stage => stage.crane_x) == [-2, -1, 0, 0, 1, 2, 2, 1, 1]
  expect found.ending == :gap_in_deck
}

test "work stops at a piece that no road leads within reach of" {
  found = schedule_of("deck 0,0 2,0; deck 4,0 6,0; deck 2,0 4,0")
  expect found.ending == :snagged(:out_of_reach)
  expect latest(found.stages).done == 1 and latest(found.stages).paid == 600
}

test "the crane doesn't drive on beams that aren't deck" {
  expect schedule_of("beam 0,0 3,1; beam 3,1 5,1").ending == :snagged(:out_of_reach)
}

test "a beam needs one end to hold it, and a stay needs both" {
  expect schedule_of("beam 1,1 2,1").ending == :snagged(:unattached)
  expect schedule_of("stay -1,4 2,0").ending == :snagged(:unattached)
  expect schedule_of("deck 0,0 2,0; stay -1,4 2,0").ending == :gap_in_deck
}

test "an empty plan leaves the crane on the bank" {
  found = schedule(creek(), Plan())
  expect found.stages.size == 1 and found.ending == :gap_in_deck
}

test "of two spots that are equally near, the crane takes the one toward the near bank" {
  // From 5, the stay's ends are both just out of reach, and a square either way would do.
  gorge = Gorge { ..creek(), span: 10, rings: [Point(1, 1), Point(9, 1)] }
  found = schedule(gorge, read_plan("deck 0,0 3,0; deck 3,0 5,0; deck 5,0 8,0; stay 1,1 9,1"))
  expect found.stages.filter(stage => stage.done == 3).map(stage => stage.crane_x) == [5, 4]
}
