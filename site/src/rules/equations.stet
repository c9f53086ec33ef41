// Solves the linear equations of a frame: stiffness times movement equals load.

pub type Solution =
  // How far each unknown moves under the loads.
  | settled(List<F64>)
  // A way for the unknowns to move that nothing resists.
  | free(List<F64>)

// This is Gaussian elimination. A stiffness matrix needs no swapping of rows, and a pivot that's no
// larger than `tolerance` shows that the frame is a mechanism.
pub fn solve(take rows: List<List<F64>>, take loads: List<F64>, tolerance: F64) -> Solution {
  size = loads.size
  for pivot in 0..size {
    if rows[pivot][pivot] <= tolerance { return :free(free_movement(rows, pivot)) }

    pivot_row = copy rows[pivot]
    for below in pivot + 1..size {
      edit row = rows[below]
      if row[pivot] == 0.0 { continue }
      factor = row[pivot] / pivot_row[pivot]
      for column in pivot..size { row[column] -= factor * pivot_row[column] }
      loads[below] -= factor * loads[pivot]
    }
  }

  substitute_back(rows[..], edit loads)
  :settled(loads)
}

// Moves one unknown, holds those after it still, and lets those before it follow.
fn free_movement(rows: [List<F64>], moved: Int) -> List<F64> {
  var movement = List.filled(rows.size, 0.0)
  movement[moved] = 1.0
  substitute_back(rows[..moved], edit movement)
  movement
}

// Replaces each row's load with its movement.
fn substitute_back(rows: [List<F64>], edit values: List<F64>) {
  for at, row in reverse rows {
    for column in at + 1..values.size { values[at] -= row[column] * values[column] }
    values[at] /= row[at]
  }
}
