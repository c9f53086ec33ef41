import ./answers { starting_plan, worked_answer }
import ./placement { objection_to, steel_between }
import ./notation { read_plan }
import ./plan { Plan }
import ./trial { try_building }

// The stars that a player would get by drawing this plan.
fn stars_won(level: Level, plan: Plan) -> Int {
  (gorge, pieces) = (level.gorge(), plan.pieces())
  for at, piece in pieces {
    expect objection_to(piece, gorge, pieces[..at]) is none
    expect piece.is_stay() or steel_between(gorge, piece.from, piece.to) == piece
  }

  if try_building(gorge, plan).outcome == :opened { level.stars_for(plan.cost()) } else { 0 }
}

test "every worked answer earns two stars" {
  for level in Level.all { expect stars_won(level, worked_answer(level)) == 2 }
}

test "three stars can be earned at every crossing" {
  for level in Level.all { expect stars_won(level, read_plan(thrifty_plan(level))) == 3 }
}

test "Long Water's third star goes up to $19,000, and a lean bridge can still earn it" {
  expect [19_000, 19_001].map(cost => Level.long_water.stars_for(cost)) == [3, 2]
  plan = read_plan(thrifty_plan(:long_water))
  trial = try_building(Level.long_water.gorge(), plan)
  expect (trial.last_stage(), plan.cost(), trial.peak_percent()) == (127, 18_066, 98)
}

test "the first bridge has the right pieces in the wrong order" {
  (given, answer) = (starting_plan(:mill_race), worked_answer(:mill_race))
  expect Set.of(given.pieces()) == Set.of(answer.pieces())
  expect stars_won(:mill_race, given) == 0
}

test "a price that meets a target exactly earns its star" {
  expect [6_500, 6_501, 9_000, 9_001].map(cost => Level.mill_race.stars_for(cost)) == [3, 2, 2, 1]
}

// These were found by a random search, except that Long Water's is the owner's.
pub fn thrifty_plan(level: Level) -> Text {
  match level {
    :mill_race => """
      beam -1,2 0,0; beam -3,0 -1,2; deck 0,0 2,0; beam 0,0 2,1
      beam -1,2 2,1; beam 2,0 2,1; beam 2,0 3,1; beam 2,1 3,1
      deck 2,0 5,0; beam 3,1 5,0; deck 5,0 8,0
      """
    :otter_gap => """
      deck 0,0 3,0; beam 0,-2 2,-1; beam 0,0 2,-1; beam 2,-1 3,0
      deck 3,0 5,0; beam 2,-1 3,-1; beam 3,-1 3,0; beam 3,-1 5,0
      deck 5,0 8,0
      """
    :the_stack => """
      beam 0,0 1,-1; beam 0,-2 1,-1; beam 1,-1 3,0; deck 0,0 3,0
      beam 6,0 7,-2; deck 3,0 6,0; deck 6,0 9,0; beam 9,-2 9,0
      beam 9,-2 11,-2; deck 9,0 10,0; beam 9,-2 10,0; deck 10,0 13,0
      beam 10,0 11,-2; beam 11,-2 13,0; deck 13,0 16,0
      """
    :ferry_cut => """
      deck 0,0 2,0; beam 0,0 2,1; stay -1,5 2,1; beam 2,0 2,1
      deck 2,0 4,0; beam 2,1 4,1; beam 2,0 4,1; beam 4,0 4,1
      beam 4,1 6,2; stay -1,5 6,2; beam 6,0 6,2; deck 4,0 6,0
      deck 6,0 9,0; beam 6,0 8,2; beam 6,2 8,2; beam 8,2 10,1
      beam 8,2 9,0; beam 9,0 10,1; deck 9,0 12,0; beam 10,1 12,0
      beam 4,1 6,0; remove -1,5 2,1; remove -1,5 6,2
      """
    :ravens_leap => """
      beam 0,0 1,2; stay -5,0 1,2; deck 0,0 2,0; beam 1,2 2,0
      beam 0,0 0,2; stay 0,2 1,2; beam 1,2 4,1; stay -5,0 0,2
      beam 2,0 4,1; deck 2,0 4,0; beam 4,0 4,1; deck 4,0 6,0
      beam 4,1 6,0; beam 8,1 10,0; beam 6,0 8,1; beam 6,2 8,1
      beam 4,1 6,2; beam 7,0 8,1; beam 6,0 6,2; remove -5,0 0,2
      deck 7,0 10,0; remove 0,2 1,2; deck 6,0 7,0; remove -5,0 1,2
      """
    :long_water => """
      beam 0,-2 1,-1; deck 0,0 2,0; beam 0,0 1,-1; beam 1,-1 2,0
      beam 2,0 3,2; deck 2,0 4,0; stay -1,7 4,0; stay 0,0 3,2
      beam 4,0 6,2; beam 3,2 6,2; deck 4,0 6,0; beam 6,2 7,2
      beam 6,0 6,2; deck 6,0 8,0; stay -1,7 8,0; beam 8,0 9,2
      deck 8,0 11,0; beam 7,2 8,0; stay -1,7 11,0; beam 9,2 11,0
      deck 11,0 14,0; beam 11,0 11,2; beam 11,0 13,2; beam 7,2 9,2
      stay 14,0 19,7; beam 9,2 11,2; beam 11,2 13,2; beam 13,2 14,0
      beam 17,-1 18,-2; beam 13,2 15,1; remove 0,0 3,2; beam 17,-1 18,0
      beam 16,0 17,-1; beam 3,2 4,0; beam 6,0 7,2; remove -1,7 11,0
      deck 16,0 18,0; beam 14,0 15,1; beam 15,1 16,0; remove -1,7 4,0
      remove 14,0 19,7; remove -1,7 8,0; deck 14,0 16,0
      """
  }
}
