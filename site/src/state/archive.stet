// What's kept in the browser between visits.
import json { Json, RawJson }
import storage
import widgets/toasts
import ../rules/answers { starting_plan }
import ../rules/best { best_after }
import ../rules/drawable { could_be_drawn }
import ../rules/levels { Level }
import ../rules/plan { Plan }
import ./commands
import ./salvage { SetAside, sound_plans, sound_shelves }

data Archive {
  last_level: Level = :mill_race,
  plans: Map<Level, Plan> = Map(),
  shelves: Map<Level, List<Plan>> = Map(),
  bests: Map<Level, Plan> = Map(),
  // Stars go by these, since an older save may have no Best, or one that a dearer bridge replaces.
  lowest_costs: Map<Level, Int> = Map(),
  set_aside: List<SetAside> = [],
}

Archive is Json { is_saved = true }

fn Archive.is_sound(self) -> Bool {
  Level.all.all(level => {
    plans = [@plans.get(level), @bests.get(level)].filter_map(plan => plan)
    (plans + (@shelves.get(level) else [])).all(plan => could_be_drawn(plan, level.gorge()))
  })
}

// An Archive whose plans haven't been read yet.
data Unchecked {
  last_level: Level = :mill_race,
  plans: List<RawJson> = [],
  shelves: List<RawJson> = [],
  bests: List<RawJson> = [],
  lowest_costs: Map<Level, Int> = Map(),
  set_aside: List<SetAside> = [],
}

Unchecked is Json

// This is none if the save can't be read at all.
fn read_archive(text: Str) -> Archive? {
  if json.try_decode<Archive>(text) is some(whole) and whole.is_sound() { return whole }

  saved = try json.try_decode<Unchecked>(text)
  var set_aside = saved.set_aside
  plans = sound_plans(saved.plans, edit set_aside)
  shelves = sound_shelves(saved.shelves, edit set_aside)
  bests = sound_plans(saved.bests, edit set_aside)
  (last_level, lowest_costs) = (saved.last_level, saved.lowest_costs)
  Archive { last_level, plans, shelves, bests, lowest_costs, set_aside }
}

live slot = storage.slot(
  "bridges",
  Archive {},
  from_text: read_archive,
  on.outside_change: commands.follow_other_tab(),
)

// What has been announced is saved too, so that a reload doesn't say it again.
task announce_damage {
  run while @slot.value.set_aside.any(plan => not plan.is_announced)

  crossings = @slot.change(it => {
    var levels = Set<Level?>()
    for edit plan in it.set_aside {
      if not plan.is_announced { levels.add(plan.level) }
      plan.is_announced = true
    }

    levels
  })

  for level in crossings {
    place = level.map(known => " for {known.title}") else ""
    notice = "A saved plan{place} was damaged, and has been set aside."
    toasts.show(notice, kind: :warning, duration: 0s)
  }
}

pub fn last_level() -> Level { @slot.value.last_level }

pub fn plan_for(level: Level) -> Plan { @slot.value.plans.get(level) else starting_plan(level) }

pub fn shelf_for(level: Level) -> List<Plan> { @slot.value.shelves.get(level) else [] }

pub fn best_for(level: Level) -> Plan? { @slot.value.bests.get(level) }

pub fn stars_at(level: Level) -> Int {
  @slot.value.lowest_costs.get(level).map(cost => level.stars_for(cost)) else 0
}

// A tab that's frozen, or in the back/forward cache, doesn't hear of other tabs' saves.
pub fn catch_up() { @slot.read_again() }

pub fn keep_level(level: Level) { @slot.change(it => it.last_level = level) }

pub fn keep_plans(level: Level, plan: Plan, shelf: [Plan]) {
  @slot.change(it => {
    it.plans[level] = plan
    it.shelves[level] = shelf
  })
}

pub fn record_opening(level: Level, plan: Plan) {
  cost = plan.cost()
  @slot.change(it => {
    it.bests[level] = best_after(level.gorge(), it.bests.get(level), plan)
    it.lowest_costs[level] = min(cost, it.lowest_costs.get(level) else cost)
  })
}
