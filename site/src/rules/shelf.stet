// A crossing's shelf holds the plans that were replaced whole, oldest first.
import ./plan { Plan }

// A browser's storage is small, and all of it is written again at each stroke.
const shelf_size = 10

pub fn shelved(shelf: [Plan], plan: Plan, answer: Plan) -> List<Plan> {
  // A blank sheet or the answer can be had again, so neither pushes out the player's own work.
  claim if plan.steps.is_empty() or plan == answer {
    result == shelf
  } else {
    result.last() == plan and result.size <= 10
  }

  // Nothing is dropped while there's room, and then only the oldest.
  claim every at, kept in shelf { at < shelf.size - 9 or result.has(kept) }

  if plan.steps.is_empty() or plan == answer { return shelf }
  plans = shelf.filter(other => other != plan) + [plan]

  // The nine newest and this plan come last, so trimming the front never reaches them.
  spec cut = max(shelf.size - 9, 0)
  spec newest = shelf[cut..].filter(other => other != plan) + [plan]
  prove plans == shelf[..cut].filter(other => other != plan) + newest
  plans[max(plans.size - shelf_size, 0)..]
}
