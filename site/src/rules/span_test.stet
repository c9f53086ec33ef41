// Tests the finished span by itself: all of a plan's steel at once, with the crane driving across.
import ./crane { can_drive, has_road }
import ./gorge { Gorge }
import ./piece { Piece, Point }
import ./plan { Plan }
import ./schedule { Stage, parking_distance }
import ./trial { Trial, is_fairly_judged, judge_in_turn }
import ./verdict { arranged, holds_up }

// Why there's nothing to test.
pub type Obstacle = gap_in_deck | unjoined(Piece)

pub type SpanTest = refused(Obstacle) | tried(Trial)

pub fn test_span(gorge: Gorge, plan: Plan) -> SpanTest {
  claim result.has_passed() == is_sound_span(gorge, arranged(plan.steel(), :by_position))

  // A gap is reported before anything else.
  claim (result is :refused(:gap_in_deck)) == not is_decked_over(gorge, plan.steel())

  // Each square from the starting spot on is a stage, with all of the steel and nothing paid.
  claim if result is :tried(trial) {
    trial.plan == plan
      and is_fairly_judged(gorge, trial)
      and trial.outcome is :passed | :collapsed(_)
      and (trial.outcome != :passed or trial.stages.size == gorge.span + 5)
      and every at, stage in trial.stages {
        stage.standing == plan.steel()
          and stage.crane_x == at - 2
          and stage.paid == 0
          and stage.errand == :testing
      }
  }

  steel = plan.steel()
  if not can_drive(gorge, steel, 0, gorge.span) { return :refused(:gap_in_deck) }

  joints = joined_points(gorge, arranged(steel, :by_position))
  if steel.first_where(piece => not touches(piece, joints)) is some(piece) {
    return :refused(:unjoined(piece))
  }

  var stages = List<Stage>()
  for crane_x in -parking_distance..=gorge.span + parking_distance {
    stages.push(Stage {
      done: plan.steps.size,
      crane_x,
      standing: steel,
      paid: 0,
      errand: :testing,
    })
  }

  :tried(judge_in_turn(gorge, plan, stages, :passed))
}

pub fn passes_test(gorge: Gorge, plan: Plan) -> Bool { test_span(gorge, plan).has_passed() }

pub type Finding = passes | fails | unfinished

// Steel that's joined to no anchor is a fault of the design, which no order would mend.
pub fn SpanTest.finding(self) -> Finding {
  if self is :refused(:gap_in_deck) { return :unfinished }
  if @has_passed() { :passes } else { :fails }
}

pub fn SpanTest.has_passed(self) -> Bool { self is :tried(trial) and trial.outcome == :passed }

// What it takes to pass, which asks nothing of a plan but its steel.
spec fn is_sound_span(gorge: Gorge, steel: [Piece]) -> Bool {
  is_decked_over(gorge, steel)
    and (every piece in steel { touches(piece, joined_points(gorge, steel)) })
    and every x in -2..=gorge.span + 2 { holds_up(gorge, steel, x) }
}

spec fn is_decked_over(gorge: Gorge, steel: [Piece]) -> Bool {
  every x in 0..gorge.span { has_road(gorge, steel, x) }
}

// The anchors, and every point that steel joins to one.
fn joined_points(gorge: Gorge, steel: [Piece]) -> Set<Point> {
  var joints = Set.of(gorge.anchors)
  loop {
    next =
      steel.first_where(piece => joints.has(piece.from) != joints.has(piece.to)) else return joints
    joints.add(next.from)
    joints.add(next.to)
  }
}

fn touches(piece: Piece, points: Set<Point>) -> Bool {
  points.has(piece.from) or points.has(piece.to)
}
