// The crossing that's being worked on, and its plan.
import ../rules/answers { starting_plan }
import ../rules/levels { Level }

pub var level = Level.mill_race
pub live gorge = @level.gorge()
pub live plan = starting_plan(@level)

pub fn open(level: Level) { @level = level }
