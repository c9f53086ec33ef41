// The plans that come with the game. Each line is about one panel of a truss.
import ./levels { Level }
import ./notation { read_plan }
import ./plan { Plan }

// The first crossing starts with a sound bridge, one of whose diagonals is fitted far too late.
const misordered_bridge = """
  beam -3,0 -1,2; beam -1,2 0,0
  beam -1,2 1,2; beam 0,0 1,2; deck 0,0 2,0; beam 1,2 2,0
  beam 1,2 3,2; beam 2,0 3,2; deck 2,0 4,0; beam 3,2 4,0
  beam 3,2 5,2; beam 4,0 5,2; deck 4,0 6,0
  deck 6,0 8,0; beam 7,2 8,0; beam 6,0 7,2; beam 5,2 7,2
  beam 5,2 6,0
  """

pub fn starting_plan(level: Level) -> Plan {
  if level == :mill_race { read_plan(misordered_bridge) } else { Plan() }
}

// Each of these opens within its budget, and leaves the third star to the player.
pub fn worked_answer(level: Level) -> Plan {
  read_plan(match level {
    :mill_race => mill_race
    :otter_gap => otter_gap
    :the_stack => the_stack
    :ferry_cut => ferry_cut
    :ravens_leap => ravens_leap
    :long_water => long_water
  })
}

const mill_race = """
  beam -3,0 -1,2; beam -1,2 0,0
  beam -1,2 1,2; beam 0,0 1,2; deck 0,0 2,0; beam 1,2 2,0
  beam 1,2 3,2; beam 2,0 3,2; deck 2,0 4,0; beam 3,2 4,0
  beam 3,2 5,2; beam 4,0 5,2; deck 4,0 6,0; beam 5,2 6,0
  deck 6,0 8,0; beam 7,2 8,0; beam 6,0 7,2; beam 5,2 7,2
  """

const otter_gap = """
  beam 0,0 1,-2; beam 0,-2 1,-2; deck 0,0 2,0; beam 1,-2 2,0
  beam 1,-2 3,-2; beam 2,0 3,-2; deck 2,0 4,0; beam 3,-2 4,0
  beam 3,-2 5,-2; beam 4,0 5,-2; deck 4,0 6,0; beam 5,-2 6,0
  beam 6,0 8,-2; deck 6,0 8,0
  """

const the_stack = """
  beam 0,0 1,-2; beam 0,-2 1,-2; deck 0,0 2,0; beam 1,-2 2,0
  beam 1,-2 3,-2; beam 2,0 3,-2; deck 2,0 4,0; beam 3,-2 4,0
  beam 3,-2 5,-2; beam 4,0 5,-2; deck 4,0 6,0; beam 5,-2 6,0
  beam 5,-2 7,-2; beam 6,0 7,-2; deck 6,0 8,0; beam 7,-2 8,0
  deck 8,0 10,0; beam 9,-2 10,0
  beam 9,-2 11,-2; beam 10,0 11,-2; deck 10,0 12,0; beam 11,-2 12,0
  beam 11,-2 13,-2; beam 12,0 13,-2; deck 12,0 14,0; beam 13,-2 14,0
  deck 14,0 16,0
  """

const ferry_cut = """
  deck 0,0 2,0; stay -1,5 2,0; beam 0,0 1,2; beam 1,2 2,0
  beam 1,2 3,2; beam 2,0 3,2; deck 2,0 4,0; beam 3,2 4,0
  beam 3,2 5,2; beam 4,0 5,2; deck 4,0 6,0; beam 5,2 6,0
  stay -1,5 6,0; remove -1,5 2,0
  beam 5,2 7,2; beam 6,0 7,2; deck 6,0 8,0; beam 7,2 8,0
  stay -1,5 8,0
  beam 7,2 9,2; beam 8,0 9,2; deck 8,0 10,0; beam 9,2 10,0
  deck 10,0 12,0; beam 11,2 12,0; beam 10,0 11,2; beam 9,2 11,2
  remove -1,5 8,0; remove -1,5 6,0
  """

const ravens_leap = """
  beam 0,0 1,2; stay -5,0 1,2; deck 0,0 2,0; beam 1,2 2,0
  beam -1,2 0,0; beam -1,2 1,2; beam -1,2 0,4; beam 0,4 1,2; stay -5,0 0,4
  beam 1,2 3,2; beam 2,0 3,2; deck 2,0 4,0; beam 3,2 4,0
  stay 0,4 4,0
  beam 3,2 5,2; beam 4,0 5,2; deck 4,0 6,0; beam 5,2 6,0
  beam 5,2 7,2; beam 6,0 7,2; deck 6,0 8,0; beam 7,2 8,0
  deck 8,0 10,0; beam 9,2 10,0; beam 8,0 9,2; beam 7,2 9,2
  remove 0,4 4,0; remove -5,0 1,2; remove -5,0 0,4
  """

const long_water = """
  beam 0,-2 1,-1; beam 0,0 1,-1; deck 0,0 2,0; beam 1,-1 2,0
  beam 0,0 1,2; beam 1,2 2,0
  beam 1,2 3,2; beam 2,0 3,2; deck 2,0 4,0; beam 3,2 4,0
  stay -1,7 4,0
  beam 3,2 5,2; beam 4,0 5,2; deck 4,0 6,0; beam 5,2 6,0
  beam 5,2 7,2; beam 6,0 7,2; deck 6,0 8,0; beam 7,2 8,0
  stay -1,7 8,0; remove -1,7 4,0
  beam 7,2 9,2; beam 8,0 9,2; deck 8,0 10,0; beam 9,2 10,0
  beam 9,2 11,2; beam 10,0 11,2; deck 10,0 12,0; beam 11,2 12,0
  stay -1,7 12,0
  beam 11,2 13,2; beam 12,0 13,2; deck 12,0 14,0; beam 13,2 14,0
  stay 19,7 14,0
  beam 13,2 15,2; beam 14,0 15,2; deck 14,0 16,0; beam 15,2 16,0
  beam 15,2 17,2; beam 16,0 17,2; deck 16,0 18,0; beam 17,2 18,0
  beam 17,-1 18,-2; beam 17,-1 18,0; beam 16,0 17,-1
  remove -1,7 8,0; remove -1,7 12,0; remove 19,7 14,0
  """
