import ../rules/notation { read_plan }
import ../rules/samples { creek, stayed_bridge }
import ../rules/trial { try_building }

// The stayed bridge's strut is fitted in stage 3. Its stay goes up in stage 7, with the crane at 1,
// and comes down in stage 12. The crane crawls from 1 to 4 in stages 8 to 10.
fn moment(time: F64) -> Snapshot {
  snapshot_at(try_building(creek(), read_plan(stayed_bridge)), time)
}

fn is_about(found: Vector, x: F64, y: F64) -> Bool { (found - Vector { x, y }).length() < 0.000_1 }

test "a joint is drawn ten times as far off as it has moved, and the crane rides on it" {
  // The tip carries 11,024 kg. That stretches the deck by 0.73 mm and drops the tip by 2.81 mm.
  trial = try_building(creek(), read_plan("deck 0,0 2,0; beam 0,-2 2,0; deck 2,0 5,0"))
  (halfway, at_tip) = (snapshot_at(trial, 5.0), snapshot_at(trial, 6.0))
  expect is_about(at_tip.rods[0].from, 0.0, 0.0) and is_about(at_tip.rods[1].from, 0.0, -2.0)
  for end in [at_tip.rods[0].to, at_tip.rods[1].to, at_tip.crane.base] {
    expect is_about(end, 2.003_67, -0.014_07)
  }

  expect halfway.crane.base == halfway.rods[0].to / 2.0
}

test "each stage shows the pieces that are standing, with their own strains" {
  trial = try_building(creek(), read_plan(stayed_bridge))
  for at, verdict in trial.verdicts {
    expect snapshot_at(trial, F64(at)).rods.map(rod => (rod.piece, rod.percent, rod.opacity))
      == verdict.strains.map(strain => (strain.piece, F64(strain.percent), 1.0))
  }
}

test "nothing jumps as a stage arrives or leaves" {
  for stage in 1..17 {
    still = moment(F64(stage))
    for near in [moment(F64(stage) - 0.000_001), moment(F64(stage) + 0.000_001)] {
      expect is_about(near.crane.base - still.crane.base, 0.0, 0.0)
      expect is_about(near.crane.hook - still.crane.hook, 0.0, 0.0)
      seen = near.rods.filter(rod => rod.opacity > 0.01)
      expect seen.map(rod => rod.piece) == still.rods.map(rod => rod.piece)
      for at, rod in seen {
        expect is_about(rod.from - still.rods[at].from, 0.0, 0.0)
        expect is_about(rod.to - still.rods[at].to, 0.0, 0.0)
        expect rod.percent.is_near(still.rods[at].percent, 0.01)
      }
    }
  }
}

test "the hook holds a beam by its middle, and a stay by its nearer end" {
  for (time, x, y) in [(3.0, 1.0, -1.0), (7.0, 4.0, 0.0), (12.0, 4.0, 0.0)] {
    crane = moment(time).crane
    expect is_about(crane.base + crane.hook, x, y)
  }
}

test "a frame that comes loose keeps the glow that it last had" {
  // The crane rolls onto the second deck. Just before, the bracket had 12,224 and 17,288 kg.
  plan = read_plan("deck 0,0 2,0; beam 0,-2 2,0; deck 2,0 4,0; deck 4,0 6,0")
  trial = try_building(creek(), plan)
  expect trial.verdicts[trial.last_stage()].is_loose()
  expect snapshot_of(trial, trial.last_stage()).rods.map(rod => rod.percent) == [28.0, 70.0, 0.0]
}
