import ./notation { read_plan }

fn plan_of(length: Int) -> Plan { read_plan("stay 0,0 {length},1") }

test "a shelf has the last ten plans of the player's own, once each" {
  answer = plan_of(0)
  var shelf = List<Plan>()
  for length in [1, 2, 3, 4, 5, 6, 7, 8, 9, 10, 1, 1, 0, 11] {
    shelf = shelved(shelf, plan_of(length), answer)
  }

  expect shelf == [3, 4, 5, 6, 7, 8, 9, 10, 1, 11].map(plan_of)
  expect shelved(shelf, Plan(), answer) == shelf
}

test "going back through a full shelf keeps its order, so the newest work is the last to go" {
  var shelf = List.filled_by(10, n => plan_of(n + 1))
  for length in reverse 1..=10 {
    shelf = exchanged(shelf, plan_of(length + 1), plan_of(length), plan_of(0))
  }

  expect shelf == [2, 3, 4, 5, 6, 7, 8, 9, 10, 11].map(plan_of)
}
