// Tests the finished span by itself: all of a plan's steel at once, with the crane driving across.
import ./buildable { can_do_first, road_leads_to }
import ./crane { can_drive, has_road }
import ./drawable { could_be_drawn, drawn_steel_is_in_place, is_in_place }
import ./gorge { Gorge }
import ./joining { is_closed, joined_points, touches }
import ./piece { Piece, Point }
import ./plan { Plan }
import ./schedule { Stage, is_true_to, parking_distance }
import ./trial { Trial, holds, is_fairly_judged, judge_in_turn, try_building }
import ./verdict { arranged, holds_up, position_forgets_order }

// Why there's nothing to test.
pub type Obstacle = gap_in_deck | unjoined(Piece)

pub type SpanTest = refused(Obstacle) | tried(Trial)

pub fn test_span(gorge: Gorge, plan: Plan) -> SpanTest {
  claim result.has_passed() == is_sound_span(gorge, arranged(plan.steel(), :by_position))

  // A gap is reported before anything else.
  claim (result is :refused(:gap_in_deck)) == not is_decked_over(gorge, plan.steel())

  // The piece that's named is the lowest numbered of those that aren't joined to an anchor.
  claim if result is :refused(:unjoined(named)) {
    joined = joined_points(gorge.anchors, arranged(plan.steel(), :by_position))
    plan.steel().first_where(piece => not touches(piece, joined)) == named
  }

  // It's judged as a build is, from the starting spot to the parking spot.
  claim if result is :tried(trial) {
    trial.plan == plan
      and is_fairly_judged(gorge, trial)
      and trial.outcome is :passed | :collapsed(_)
      and (trial.outcome != :passed or trial.stages.size == gorge.span + 5)
      and every at, stage in trial.stages { is_stage_of_test(plan, at, stage) }
  }

  steel = plan.steel()
  if not can_drive(gorge, steel, 0, gorge.span) { return :refused(:gap_in_deck) }

  joints = joined_points(gorge.anchors, arranged(steel, :by_position))
  if steel.first_where(piece => not touches(piece, joints)) is some(piece) {
    return :refused(:unjoined(piece))
  }

  stages = stages_of_test(gorge, plan)
  prove every x in -2..=gorge.span + 2 {
    holds(gorge, stages[x + 2]) == holds_up(gorge, arranged(steel, :by_position), x)
  }

  :tried(judge_in_turn(gorge, plan, stages, :passed))
}

fn stages_of_test(gorge: Gorge, plan: Plan) -> List<Stage> {
  claim result.size == gorge.span + 5
    and every at, stage in result { is_stage_of_test(plan, at, stage) }

  standing = plan.steel()
  var stages = List<Stage>()
  for crane_x in -parking_distance..=gorge.span + parking_distance {
    stages.push(Stage { done: plan.steps.size, crane_x, standing, paid: 0, errand: :testing })
  }

  stages
}

// Each square from the starting spot on is a stage, with all of the steel and nothing paid.
spec fn is_stage_of_test(plan: Plan, at: Size, stage: Stage) -> Bool {
  identical(stage.standing, plan.steel())
    and stage.crane_x == at - 2
    and stage.paid == 0
    and stage.errand == :testing
}

pub fn passes_test(gorge: Gorge, plan: Plan) -> Bool { test_span(gorge, plan).has_passed() }

pub type Finding = passes | fails | unfinished

// Steel that's joined to no anchor is a fault of the design, which no order would mend.
pub fn SpanTest.finding(self) -> Finding {
  if self is :refused(:gap_in_deck) { return :unfinished }
  if @has_passed() { :passes } else { :fails }
}

pub fn SpanTest.has_passed(self) -> Bool { self is :tried(trial) and trial.outcome == :passed }

// What it takes to pass, which asks nothing of a plan but its steel.
spec fn is_sound_span(gorge: Gorge, steel: [Piece]) -> Bool {
  is_decked_over(gorge, steel)
    and (every piece in steel { touches(piece, joined_points(gorge.anchors, steel)) })
    and every x in -2..=gorge.span + 2 { holds_up(gorge, steel, x) }
}

spec fn is_decked_over(gorge: Gorge, steel: [Piece]) -> Bool {
  every x in 0..gorge.span { has_road(gorge, steel, x) }
}

// Passing depends only on a plan's steel, and never on its numbering or its stays.
pub proof fn only_steel_matters(gorge: Gorge, a: Plan, b: Plan) {
  require every piece: Piece { piece.is_stay() or a.has(piece) == b.has(piece) }
  claim if test_span(gorge, a) returns first and test_span(gorge, b) returns second {
    first.has_passed() == second.has_passed()
  }

  position_forgets_order(a.steel(), b.steel())
}

// No bridge that could be drawn opens unless its span passes the test.
pub proof fn opens_only_if_it_passes(gorge: Gorge, plan: Plan) {
  require could_be_drawn(plan, gorge) returns _ and could_be_drawn(plan, gorge)
  require try_building(gorge, plan) returns _ and try_building(gorge, plan).outcome == :opened
  claim if test_span(gorge, plan) returns found { found.has_passed() }

  drawn_steel_is_in_place(gorge, plan)
  (stages, steel) = (try_building(gorge, plan).stages, arranged(plan.steel(), :by_position))
  prove every x in -2..=gorge.span + 1 { holds_up(gorge, steel, x) } by {
    drive_home_is_the_test(gorge, plan, stages[stages.size - 3 - x])
  }

  far_bank_bears_the_crane(gorge, steel)
  deck_is_steel(gorge, plan, steel)
  prove if joined_points(gorge.anchors, steel) returns joints {
    every piece in steel { touches(piece, joints) }
  } by {
    fitted_steel_is_joined(gorge, plan, joined_points(gorge.anchors, steel), plan.steps.size)
  }
}

proof fn deck_is_steel(gorge: Gorge, plan: Plan, steel: [Piece]) {
  require road_leads_to(gorge, plan.steps, gorge.span)
  require every step in plan.steps { step.piece.is_stay() or steel.has(step.piece) }
  claim is_decked_over(gorge, steel)
}

proof fn drive_home_is_the_test(gorge: Gorge, plan: Plan, stage: Stage) {
  require is_true_to(plan, stage) and stage.done == plan.steps.size and stage.errand == :going_home
  require holds(gorge, stage)
  claim holds_up(gorge, arranged(plan.steel(), :by_position), stage.crane_x)

  position_forgets_order(stage.standing, plan.steel())
}

// The drive home's first stage is a square from the parking spot, where the loads are the same.
proof fn far_bank_bears_the_crane(gorge: Gorge, steel: [Piece]) {
  require every piece in steel { piece.kind != :deck or piece.to.x <= gorge.span }
  require holds_up(gorge, steel, gorge.span + 1)
  claim holds_up(gorge, steel, gorge.span + 2)
}

// Each beam is fitted to an anchor, or to one that was fitted before it.
proof fn fitted_steel_is_joined(gorge: Gorge, plan: Plan, joints: Set<Point>, count: Size) {
  require is_in_place(gorge, plan) and is_closed(gorge.anchors, plan.steel(), joints)
  require can_do_first(gorge, plan, count)
  claim every step in plan.steps[..count] {
    step.piece.is_stay() or (joints.has(step.piece.from) and joints.has(step.piece.to))
  }

  if count > 0 { fitted_steel_is_joined(gorge, plan, joints, count - 1) }
}
