import ./answers { starting_plan, worked_answer }
import ./levels { Level }
import ./notation { read_piece, read_plan }
import ./samples { decks_first, frail_span, tested }
import ./trial { Trial, try_building }

// The load in hundreds of kilograms, its percentage and its stage.
fn worst_of_step(trial: Trial, number: Size) -> (Int, Int, Int)? {
  worst = try worst_loads(trial.verdicts).get(trial.plan.steps[number - 1].piece)
  ((worst.strain.kilograms + 50).floor_div(100), worst.strain.percent, worst.stage)
}

test "a build's worst loads take in its stays and the drive home, at the earliest of equal stages" {
  trial = try_building(Level.ferry_cut.gorge(), worked_answer(:ferry_cut))
  expect worst_loads(trial.verdicts).size == 26
  expect worst_of_step(trial, 2) == (294, 85, 16)
  expect worst_of_step(trial, 11) == (-423, 94, 33)
  expect worst_of_step(trial, 15) == (-320, 80, 53)
  expect worst_of_step(trial, 20) == (-284, 72, 39)
  expect trial.verdicts[51].strain_on(trial.plan.steps[19].piece).percent == 72
}

test "a test's worst loads are its own, and have no stays" {
  trial = tested(:ferry_cut, worked_answer(:ferry_cut))
  expect worst_of_step(trial, 11) == (102, 23, 6) and worst_of_step(trial, 2) is none
}

test "the same steel has the same worst loads, however it's numbered" {
  loads = worst_loads(tested(:otter_gap, read_plan(decks_first)).verdicts)
  expect loads == worst_loads(tested(:otter_gap, worked_answer(:otter_gap)).verdicts)
  highest = loads.values().max_by(worst => worst.strain.percent) else panic("there are pieces")
  expect (highest.strain.piece, highest.strain.percent, highest.stage)
    == (read_piece("beam 6,0 8,-2"), 61, 8)
}

test "an overloaded stage counts" {
  trial = try_building(Level.long_water.gorge(), read_plan(frail_span))
  expect worst_of_step(trial, 16) == (-240, 120, 102)
}

test "a loose stage has no loads, and a piece that never stood has no worst" {
  trial = try_building(Level.mill_race.gorge(), starting_plan(:mill_race))
  expect worst_loads(trial.verdicts).all((_, worst) => worst.stage < 20)
  expect worst_of_step(trial, 13) == (0, 0, 18) and worst_of_step(trial, 14) is none
}

test "a later stage with a little more load, but the same whole percentage, isn't the worst" {
  piece = read_piece("beam 0,0 1,1")
  strains = [(0, 0), (3_700, 10), (-3_900, 10)].map(((kilograms, percent)) => Strain {
    piece,
    kilograms,
    percent,
  })

  verdicts = strains.map(strain => Verdict { strains: [strain], failure: none })
  expect worst_loads(verdicts).get(piece) == WorstLoad { strain: strains[1], stage: 1 }
}
