// Turns a plan into stages. There's one for each square that the crane crawls, and one for each
// step that it carries out. Whether a stage holds is decided elsewhere.
import ./buildable {
  can_be_reached, can_do_first, has_a_hold, is_buildable, is_decked, is_held, road_leads_to,
}
import ./crane { can_drive, has_road, is_in_reach, is_nearest_stand, nearest_stand }
import ./gorge { Gorge }
import ./piece { Coordinate, Piece, Point, has_no_repeats }
import ./plan { Plan, fitting, removal }

// The crane starts this many squares from the edge, and parks as far onto the other bank.
pub const parking_distance = 2

// In a build, the crane is building until it has parked on the far bank.
pub type Errand = building | going_home | testing

pub data Stage {
  // How many of the plan's steps have been carried out.
  done: Size,
  crane_x: Coordinate,
  standing: List<Piece>,
  paid: Int,
  errand: Errand = :building,
}

// Why the next step can't be carried out.
pub type SnagReason = out_of_reach | unattached

pub type Ending = crossed | gap_in_deck | snagged(SnagReason)

pub data Schedule { stages: List<Stage>, ending: Ending }

// A stage has just the pieces that have been fitted and not removed, and has paid for all that
// have been fitted.
pub spec fn is_true_to(plan: Plan, stage: Stage) -> Bool {
  stage.done <= plan.steps.size and has_no_repeats(stage.standing) and {
    so_far = plan.steps[..stage.done]
    stage.paid == so_far.sum(step => if step.job == :fit { step.piece.price() } else { 0 })
      and every piece: Piece {
        stage.standing.has(piece) == (so_far.has(fitting(piece)) and not so_far.has(removal(piece)))
      }
  }
}

// Between two stages, the crane either crawls one square along a road that's already there, or
// stands still and carries out the next step, which is within its reach.
pub spec fn can_follow(gorge: Gorge, plan: Plan, before: Stage, after: Stage) -> Bool {
  after.errand == next_errand(gorge, plan, before)
    and if after.done == before.done {
      (after.crane_x == before.crane_x + 1 or after.crane_x == before.crane_x - 1)
        and has_road(gorge, before.standing, min(before.crane_x, after.crane_x))
        and is_on_the_way(gorge, plan, before, after.crane_x)
    } else {
      after.done == before.done + 1
        and before.done < plan.steps.size
        and after.crane_x == before.crane_x
        and is_in_reach(gorge, after.crane_x, plan.steps[before.done].piece)
    }
}

// The crane makes no detour, which could bring a sound bridge down. It heads for the nearest spot
// that reaches its next piece, and after the last step, for the far bank and then for home.
spec fn is_on_the_way(gorge: Gorge, plan: Plan, stage: Stage, next_x: Coordinate) -> Bool {
  any goal: Coordinate {
    is_goal(gorge, plan, stage, goal) and (goal - next_x).abs() < (goal - stage.crane_x).abs()
  }
}

spec fn is_goal(gorge: Gorge, plan: Plan, stage: Stage, x: Coordinate) -> Bool {
  if next_errand(gorge, plan, stage) == :going_home { return x == -parking_distance }
  step = plan.steps.get(stage.done) else return x == gorge.span + parking_distance
  is_nearest_stand(gorge, stage.standing, stage.crane_x, step.piece, x)
}

// The crane turns for home once it has parked, with every step done.
spec fn next_errand(gorge: Gorge, plan: Plan, stage: Stage) -> Errand {
  has_parked = stage.done == plan.steps.size and stage.crane_x == gorge.span + parking_distance
  if has_parked { :going_home } else { stage.errand }
}

pub spec fn is_faithful(gorge: Gorge, plan: Plan, stages: [Stage]) -> Bool {
  stages.size > 0
    and stages[0].done == 0
    and stages[0].crane_x == -parking_distance
    and stages[0].errand == :building
    and (every stage in stages { is_true_to(plan, stage) })
    and (every at in 1..stages.size { can_follow(gorge, plan, stages[at - 1], stages[at]) })
}

// The last stages take the finished bridge's crane over every square from the far bank to its
// starting spot.
pub spec fn ends_at_home(gorge: Gorge, plan: Plan, stages: [Stage]) -> Bool {
  squares = gorge.span + 2 * parking_distance
  stages.size > squares and every at in stages.size - 1 - squares..stages.size {
    stages[at].done == plan.steps.size
      and stages[at].crane_x == stages.size - 1 - at - parking_distance
      and (at == stages.size - 1 - squares or stages[at].errand == :going_home)
  }
}

// The step after those that are done can't be carried out, for the reason that's given.
pub spec fn is_real_snag(gorge: Gorge, plan: Plan, done: Size, reason: SnagReason) -> Bool {
  done < plan.steps.size and match reason {
    :out_of_reach => not can_be_reached(gorge, plan.steps[..done], plan.steps[done].piece)
    :unattached => not has_a_hold(gorge, plan.steps[..done], plan.steps[done].piece)
  }
}

// Every step has been done, and some square between the banks has no deck.
pub spec fn is_real_gap(gorge: Gorge, plan: Plan, done: Size) -> Bool {
  done == plan.steps.size and not road_leads_to(gorge, plan.steps, gorge.span)
}

pub fn schedule(gorge: Gorge, plan: Plan) -> Schedule {
  claim is_faithful(gorge, plan, result.stages)
  claim can_do_first(gorge, plan, latest(result.stages).done)
  claim {
    last = latest(result.stages)
    match result.ending {
      :crossed => is_buildable(gorge, plan) and ends_at_home(gorge, plan, result.stages)
      :gap_in_deck => is_real_gap(gorge, plan, last.done)
      :snagged(reason) => is_real_snag(gorge, plan, last.done, reason)
    }
  }

  var stages: List<Stage> = [Stage { done: 0, crane_x: -parking_distance, standing: [], paid: 0 }]
  for at, step in plan.steps {
    invariant is_faithful(gorge, plan, stages) and latest(stages).done == at
    invariant can_do_first(gorge, plan, at) and latest(stages).errand == :building
    invariant road_leads_to(gorge, plan.steps[..at], latest(stages).crane_x)

    now = latest(stages)
    proof steel_stays_up(gorge, plan, now)
    stand = nearest_stand(gorge, now.standing, now.crane_x, step.piece)
      else return Schedule { stages, ending: :snagged(:out_of_reach) }

    if not can_attach(gorge, now.standing, step.piece) {
      return Schedule { stages, ending: :snagged(:unattached) }
    }

    drive(edit stages, gorge, plan, stand)
    stages.push(after_next_step(plan, latest(stages)))
  }

  finished = latest(stages)
  proof steel_stays_up(gorge, plan, finished)
  far_bank = gorge.span + parking_distance
  if not can_drive(gorge, finished.standing, finished.crane_x, far_bank) {
    return Schedule { stages, ending: :gap_in_deck }
  }

  drive(edit stages, gorge, plan, far_bank)
  drive_home(edit stages, gorge, plan)
  Schedule { stages, ending: :crossed }
}

// Only stays come down, so the road and the joints can be read from the steps that are done.
proof fn steel_stays_up(gorge: Gorge, plan: Plan, stage: Stage) {
  require is_true_to(plan, stage)
  claim every x in 0..gorge.span {
    has_road(gorge, stage.standing, x) == is_decked(plan.steps[..stage.done], x)
  }

  claim every point: Point {
    is_joint(gorge, stage.standing, point) == is_held(gorge, plan.steps[..stage.done], point)
  }
}

pub fn latest(stages: [Stage]) -> read Stage { stages[stages.size - 1] }

fn drive(edit stages: List<Stage>, gorge: Gorge, plan: Plan, goal: Coordinate) {
  proved require is_faithful(gorge, plan, stages)
  proved require can_drive(gorge, latest(stages).standing, latest(stages).crane_x, goal)
  proved require is_goal(gorge, plan, latest(stages), goal) or latest(stages).crane_x == goal
  proved require latest(stages).errand == :building
  proved require latest(stages).done < plan.steps.size or goal == gorge.span + parking_distance
  claim is_faithful(gorge, plan, stages) and latest(stages).errand == :building
  claim latest(stages).crane_x == goal and latest(stages).done == old latest(stages).done

  var now = copy latest(stages)
  while now.crane_x != goal {
    invariant is_faithful(gorge, plan, stages) and identical(latest(stages), now)
    invariant can_drive(gorge, now.standing, now.crane_x, goal) and now.errand == :building
    invariant now.crane_x == goal or is_goal(gorge, plan, now, goal)

    now.crane_x += if now.crane_x < goal { 1 } else { -1 }
    stages.push(now)
  }
}

fn drive_home(edit stages: List<Stage>, gorge: Gorge, plan: Plan) {
  proved require is_faithful(gorge, plan, stages) and latest(stages).done == plan.steps.size
  proved require latest(stages).crane_x == gorge.span + parking_distance
  proved require every x in 0..gorge.span { has_road(gorge, latest(stages).standing, x) }
  claim is_faithful(gorge, plan, stages) and ends_at_home(gorge, plan, stages)

  parked = copy latest(stages)
  for crane_x in reverse -parking_distance..parked.crane_x {
    stages.push(Stage { ..parked, crane_x, errand: :going_home })
  }
}

fn after_next_step(plan: Plan, stage: Stage) -> Stage {
  proved require is_true_to(plan, stage) and stage.done < plan.steps.size
  claim is_true_to(plan, result)
  claim result.done == stage.done + 1 and result.crane_x == stage.crane_x
  claim result.errand == stage.errand

  step = plan.steps[stage.done]
  standing = match step.job {
    :fit => stage.standing + [step.piece]
    :remove => stage.standing.filter(piece => piece != step.piece)
  }

  Stage { ..stage, done: stage.done + 1, standing, paid: stage.paid + step.charge() }
}

// A beam can stick out from one joint, but a stay has to be tied at both ends.
fn can_attach(gorge: Gorge, standing: [Piece], piece: Piece) -> Bool {
  held_ends = [piece.from, piece.to].count(end => is_joint(gorge, standing, end))
  held_ends >= if piece.is_stay() { 2 } else { 1 }
}

fn is_joint(gorge: Gorge, standing: [Piece], point: Point) -> Bool {
  gorge.holds(point) or standing.any(piece => not piece.is_stay() and piece.ends_at(point))
}
