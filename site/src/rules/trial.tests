import ./answers { worked_answer }
import ./levels { Level }
import ./notation { read_piece, read_plan }
import ./samples { creek, frail_span, overworked_stay, stayed_bridge }
import ./verdict { Cause }

fn trial(text: Str, tonnes: Int = 10) -> Trial {
  try_building(creek(tonnes: tonnes), read_plan(text))
}

fn collapse(piece: Str, cause: Cause) -> Outcome {
  :collapsed(Failure { piece: read_piece(piece), cause })
}

test "a sound plan opens" { expect trial(stayed_bridge).outcome == :opened }

test "the same bridge falls without its stay, as soon as the crane rolls onto the loose deck" {
  found = trial("deck 0,0 2,0; beam 0,-2 2,0; deck 2,0 4,0; beam 4,0 6,-2; deck 4,0 6,0")
  expect found.outcome == collapse("deck 2,0 4,0", :swung)
  expect latest(found.stages).done == 3 and latest(found.stages).crane_x == 3
}

test "a stay that comes down too soon drops the crane" {
  found = trial("deck 0,0 2,0; stay -1,4 2,0; beam 2,0 2,3; remove -1,4 2,0; beam 0,-2 2,0")
  expect found.outcome == collapse("deck 0,0 2,0", :swung)
  expect latest(found.stages).done == 4
}

test "a strut buckles just past its limit" {
  // The strut bears 25,000 kg. Under 16 tonnes it carries 24,925, and under 17 it carries 26,339.
  bracket = "deck 0,0 2,0; beam 0,-2 2,0; beam 2,0 4,0"
  pieces = read_plan(bracket).pieces()
  expect judge(creek(tonnes: 16), pieces, 2).strains.map(strain => strain.percent) == [40, 100, 0]
  expect judge(creek(tonnes: 16), pieces, 2).failure is none
  expect judge(creek(tonnes: 17), pieces, 2).failure
    == Failure { piece: pieces[1], cause: :buckled }
}

test "of two pieces that are overloaded from almost nothing, the one that's further over is blamed" {
  found = trial("deck 0,0 2,0; stay -1,4 2,0; deck 2,0 4,0", tonnes: 140)
  strains = found.verdicts[found.verdicts.size - 1].strains
  expect strains.map(strain => strain.percent) == [118, 253]
  expect found.outcome == collapse("stay -1,4 2,0", :snapped)
}

test "the piece that reaches its limit first is blamed, though another ends up further over" {
  // As the crane crawls from 3 to 4, the stay passes its limit before halfway, and the deck after.
  found = try_building(Level.ferry_cut.gorge(), read_plan(overworked_stay))
  last_two = found.verdicts[found.last_stage() - 1..]
  expect last_two.map(verdict => verdict.strains[0].percent) == [79, 113]
  expect last_two.map(verdict => verdict.strains[2].percent) == [91, 111]
  expect found.outcome == collapse("stay -1,5 2,0", :snapped)
}

test "a frame that leans on a stay falls, however lightly it leans" {
  // Once the second beam hangs from its stay, the first stay would have to push with about 18 kg.
  plan = read_plan("beam 0,0 1,3; stay -1,5 1,3; beam 1,3 2,3; stay -1,5 2,3")
  found = try_building(Level.ferry_cut.gorge(), plan)
  expect found.outcome == collapse("stay -1,5 1,3", :slackened) and latest(found.stages).done == 4
}

test "a bridge that can't bear the crane's drive home doesn't open" {
  found = try_building(Level.long_water.gorge(), read_plan(frail_span))
  expect found.outcome == collapse("beam 2,-1 5,0", :buckled)
  expect found.stages[95].crane_x == 20 and found.last_stage() == 102
  expect latest(found.stages).crane_x == 13 and found.steps_before_trouble() is none
}

test "a bridge that stands but doesn't cross isn't opened" {
  expect trial("deck 0,0 2,0; beam 0,-2 2,0").outcome == :gap_in_deck
  expect trial("deck 4,0 6,0").outcome == :snagged(:out_of_reach)
}

test "however a plan is shuffled, its later steps make no difference to its earlier stages" (
  level: Level,
  reorderings: [(u8, u8); 2],
  kept: u8,
) {
  var plan = worked_answer(level)
  size = plan.steps.size
  for (from, to) in reorderings { _ = plan.reorder(Int(from) % size, Int(to) % size) }

  cut = Int(kept) % size
  var shortened = copy plan
  for step in plan.steps[cut..] {
    if step.job == :fit { shortened.erase(step.piece) }
  }

  (whole, part) = (try_building(level.gorge(), plan), try_building(level.gorge(), shortened))
  shared = whole.stages.find_where(stage => stage.done == cut) else whole.last_stage()
  expect part.verdicts[..shared + 1] == whole.verdicts[..shared + 1]
}
