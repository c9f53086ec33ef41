import random
import ./answers { starting_plan, worked_answer }
import ./levels { Level }
import ./notation { read_piece, read_plan }
import ./samples { altered, creek, frail_span, shallow_truss, tested, thrifty_plan }
import ./trial { try_building }
import ./verdict { Failure }

fn obstacle(plan: Str) -> Obstacle? {
  if test_span(creek(), read_plan(plan)) is :refused(found) { found } else { none }
}

// Only steel joins, and only at its ends. A gap comes first, and then the lowest number.
test obstacle {
  "deck 0,0 3,0; beam 3,0 3,1; beam 3,1 6,0"               => :gap_in_deck
  "beam 1,2 2,2; deck 0,0 2,0; stay 2,0 4,0; deck 4,0 6,0" => :gap_in_deck
  "deck 0,0 3,0; deck 3,0 6,0; beam 4,2 5,2; beam 1,2 2,2" => :unjoined(read_piece("beam 4,2 5,2"))
  "deck 0,0 3,0; deck 3,0 6,0; stay 0,0 1,2; beam 1,2 2,2" => :unjoined(read_piece("beam 1,2 2,2"))
  "deck 0,0 3,0; deck 3,0 6,0; beam 1,-1 1,1"              => :unjoined(read_piece("beam 1,-1 1,1"))
  "beam 1,2 2,2; beam 2,2 5,2; beam 5,2 6,0; deck 3,0 6,0; deck 0,0 3,0; stay 0,3 1,3" => none
}

test "a sound span passes, though its order is unsound" {
  trial = tested(:mill_race, starting_plan(:mill_race))
  expect (trial.outcome, trial.last_stage(), trial.peak_percent()) == (:passed, 12, 34)
}

test "a chain of decks is loose before the crane has moved" {
  trial = tested(:otter_gap, read_plan("deck 0,0 3,0; deck 3,0 5,0; deck 5,0 8,0"))
  expect trial.last_stage() == 0 and trial.verdicts[0].is_loose()
}

test "of two pieces that are equally overloaded from the start, the lower numbered is named" {
  var plan = shallow_truss()
  for piece in ["beam 7,1 9,1", "beam 9,1 11,1"].map(read_piece) {
    trial = tested(:long_water, plan)
    expect trial.outcome == :collapsed(Failure { piece, cause: :buckled })
      and trial.last_stage() == 0
    expect trial.verdicts[0].strains[30..32].map(strain => strain.percent) == [132, 132]
    expect plan.reorder(31, 30)
  }
}

test "a span that falls on the drive home falls in the test, as the crane comes to the same beam" {
  trial = tested(:long_water, read_plan(frail_span))
  expect trial.outcome
    == :collapsed(Failure { piece: read_piece("beam 2,-1 5,0"), cause: :buckled })
  expect trial.last_stage() == 5 and trial.stages[5].crane_x == 3
}

// Each piece's load at each stage, whatever order they're listed in.
fn loads(found: SpanTest) -> List<Map<Piece, Int>> {
  :tried(trial) = found else return []
  trial.verdicts.map(verdict => Map.of(verdict.strains, strain => (strain.piece, strain.kilograms)))
}

test "numbering and stays make no difference to a test, and what opens passes" (
  level: Level,
  seed: u16,
) {
  set_time_limit(120s)
  gorge = level.gorge()
  answer = if seed % 2 == 0 { worked_answer(level) } else { read_plan(thrifty_plan(level)) }
  for plan in [altered(gorge, answer, seed), answer] {
    var steel = plan.steel(), rng = random.new(seed), shuffled = Plan()
    rng.shuffle(edit steel)
    for piece in steel { shuffled.add(piece, 0) }

    (found, again) = (test_span(gorge, plan), test_span(gorge, shuffled))
    expect found.has_passed() == again.has_passed() and loads(found) == loads(again)
    expect found.has_passed() or try_building(gorge, plan).outcome != :opened
  }
}
