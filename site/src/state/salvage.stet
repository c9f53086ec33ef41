// Reads a save's plans one by one, so that a damaged one costs the player nothing else.
import json { Json, RawJson }
import ../rules/drawable { could_be_drawn }
import ../rules/levels { Level }
import ../rules/plan { Plan }

// A damaged plan, just as it was saved. It has no crossing if that couldn't be read either.
pub data SetAside { level: Level? = none, saved: RawJson, is_announced: Bool = false }
pub SetAside is Json

// Each entry is a crossing and its plan.
pub fn sound_plans(entries: [RawJson], edit set_aside: List<SetAside>) -> Map<Level, Plan> {
  var plans = Map<Level, Plan>()
  for entry in entries {
    (level, saved) = read_part<(Level, RawJson)>(entry, none, edit set_aside) else continue
    plans[level] = sound_plan(saved, level, edit set_aside) else continue
  }

  plans
}

// Each entry is a crossing and a list of plans.
pub fn sound_shelves(entries: [RawJson], edit set_aside: List<SetAside>) -> Map<Level, List<Plan>> {
  var shelves = Map<Level, List<Plan>>()
  for entry in entries {
    (level, saved) = read_part<(Level, RawJson)>(entry, none, edit set_aside) else continue
    shelf = read_part<List<RawJson>>(saved, level, edit set_aside) else continue
    shelves[level] = shelf.filter_map(plan => sound_plan(plan, level, edit set_aside))
  }

  shelves
}

fn sound_plan(saved: RawJson, level: Level, edit set_aside: List<SetAside>) -> Plan? {
  plan = try read_part<Plan>(saved, level, edit set_aside)
  if could_be_drawn(plan, level.gorge()) { return plan }
  set_aside.push(SetAside { level, saved })
  none
}

fn read_part<T: Json + Owned>(saved: RawJson, level: Level?, edit set_aside: List<SetAside>) -> T? {
  part = json.try_decode<T>(saved.text())
  if part is none { set_aside.push(SetAside { level, saved }) }
  part
}
