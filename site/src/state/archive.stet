// What's kept in the browser between visits.
import json { Json }
import storage
import ../rules/answers { starting_plan }
import ../rules/best { best_after }
import ../rules/levels { Level }
import ../rules/plan { Plan }
import ./commands

data Archive {
  last_level: Level = :mill_race,
  plans: Map<Level, Plan> = Map(),
  shelves: Map<Level, List<Plan>> = Map(),
  bests: Map<Level, Plan> = Map(),
  // Stars go by these, since an older save has them and no Best.
  lowest_costs: Map<Level, Int> = Map(),
}

Archive is Json

live slot = storage.slot("bridges", Archive {}, on.outside_change: commands.follow_other_tab())

pub fn last_level() -> Level { @slot.value.last_level }

pub fn plan_for(level: Level) -> Plan { @slot.value.plans.get(level) else starting_plan(level) }

pub fn shelf_for(level: Level) -> List<Plan> { @slot.value.shelves.get(level) else [] }

pub fn best_for(level: Level) -> Plan? { @slot.value.bests.get(level) }

pub fn stars_at(level: Level) -> Int {
  @slot.value.lowest_costs.get(level).map(cost => level.stars_for(cost)) else 0
}

// A tab that's frozen, or in the back/forward cache, doesn't hear of other tabs' saves.
pub fn catch_up() { @slot.read_again() }

pub fn keep_level(level: Level) { @slot.change(it => it.last_level = level) }

pub fn keep_plans(level: Level, plan: Plan, shelf: [Plan]) {
  @slot.change(it => {
    it.plans[level] = plan
    it.shelves[level] = shelf
  })
}

pub fn record_opening(level: Level, plan: Plan) {
  cost = plan.cost()
  @slot.change(it => {
    it.bests[level] = best_after(it.bests.get(level), plan)
    it.lowest_costs[level] = min(cost, it.lowest_costs.get(level) else cost)
  })
}
