import ../rules/answers { starting_plan, worked_answer }
import ../rules/levels { Level }
import ../rules/notation { read_plan }
import ../rules/samples { creek, frail_span, overworked_stay, shallow_truss }
import ../rules/span_test { test_span }
import ../rules/trial { try_building }

test "the crane goes into the river with a loose deck, and the sound truss stays up" {
  gorge = Level.mill_race.gorge()
  film = film_collapse(gorge, try_building(gorge, starting_plan(:mill_race)))
  end = film[film.size - 1]
  expect end.crane.base.y < water_level
  for rod in end.rods[..12] { expect (rod.to - Vector.at(rod.piece.to)).length() < 0.5 }
}

test "whichever piece a bridge lacks, its wreck stays in the gorge" {
  gorge = Level.ravens_leap.gorge()
  for piece in worked_answer(:ravens_leap).pieces() {
    var plan = worked_answer(:ravens_leap)
    plan.erase(piece)
    trial = try_building(gorge, plan)
    if trial.outcome is not :collapsed(_) { continue }

    film = film_collapse(gorge, trial)
    for rod in film[film.size - 1].rods { expect max(rod.from.length(), rod.to.length()) < 15.0 }
  }
}

test "the film starts at the stage that failed, and then the piece that buckled is in two" {
  gorge = creek(tonnes: 17)
  trial = try_building(gorge, read_plan("deck 0,0 2,0; beam 0,-2 2,0; deck 2,0 5,0"))
  film = film_collapse(gorge, trial)
  expect film[0].rods.map(rod => (rod.piece.kind, rod.percent)) == [(:deck, 41.0), (:beam, 102.0)]
  expect film[1].rods.map(rod => rod.piece.kind) == [:deck, :beam, :beam]
}

test "the piece that's seen to break is the one that's blamed" {
  gorge = Level.ferry_cut.gorge()
  trial = try_building(gorge, read_plan(overworked_stay))
  expect pieces_that_break(gorge, trial).map(piece => piece.kind) == [:stay]
}

test "a test's fall can be filmed too, whether it comes at the first stage or a later one" {
  gorge = Level.long_water.gorge()
  var chain = read_plan(frail_span)
  for piece in chain.pieces() {
    if piece.kind != :deck { chain.erase(piece) }
  }

  for plan in [chain, shallow_truss(), read_plan(frail_span)] {
    :tried(trial) = test_span(gorge, plan) else panic("there's a span to test")
    film = film_collapse(gorge, trial)
    expect film[0].rods.map(rod => rod.piece) == plan.steel()

    // It's pinned at both banks, so it only drops until it hangs from them.
    expect film[film.size - 1].rods.any(rod => rod.to.y < F64(rod.piece.to.y) - 0.3)
  }
}
