// A crossing's shelf holds the plans that were replaced whole, oldest first.
import ./plan { Plan }

// A browser's storage is small, and all of it is written again at each stroke.
const shelf_size = 10

pub fn is_full(shelf: [Plan]) -> Bool { shelf.size >= shelf_size }

fn shelved(shelf: [Plan], plan: Plan, answer: Plan) -> List<Plan> {
  // A blank sheet or the answer can be had again, so neither pushes out the player's own work.
  claim if plan.steps.is_empty() or plan == answer {
    result == shelf
  } else {
    result.last() == plan and result.size <= 10
  }

  // Nothing is dropped while there's room, and then only the oldest.
  claim every at, kept in shelf { at < shelf.size - 9 or result.has(kept) }

  if can_be_had_again(plan, answer) { return shelf }
  plans = shelf.filter(other => other != plan) + [plan]

  // The nine newest and this plan come last, so trimming the front never reaches them.
  spec cut = max(shelf.size - 9, 0)
  spec newest = shelf[cut..].filter(other => other != plan) + [plan]
  prove plans == shelf[..cut].filter(other => other != plan) + newest
  plans[max(plans.size - shelf_size, 0)..]
}

// The shelf once `wanted`, which may have come from it, has replaced `plan` on the desk.
pub fn exchanged(shelf: [Plan], plan: Plan, wanted: Plan, answer: Plan) -> List<Plan> {
  // Bringing a plan back loses no other, even if the shelf is full.
  claim if shelf.has(wanted) {
    (plan.steps.is_empty() or plan == answer or result.has(plan))
      and every kept in shelf { kept == wanted or result.has(kept) }
  }

  claim result.size <= max(shelf.size, 10)

  // The plan that's replaced becomes the newest, unless it needn't be kept.
  claim if plan == wanted or plan.steps.is_empty() or plan == answer {
    result == shelf
  } else {
    result.last() == plan
  }

  if plan == wanted or can_be_had_again(plan, answer) { return shelf }
  if not is_full(shelf) or not shelf.has(wanted) { return shelved(shelf, plan, answer) }
  making_room = if shelf.has(plan) { plan } else { wanted }
  shelf.filter(kept => kept != making_room) + [plan]
}

fn can_be_had_again(plan: Plan, answer: Plan) -> Bool { plan.steps.is_empty() or plan == answer }
