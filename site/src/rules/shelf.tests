import ./samples { plan_of }

test "a shelf has the last ten plans of the player's own, once each" {
  answer = plan_of(0)
  var shelf = List<Plan>()
  for length in [1, 2, 3, 4, 5, 6, 7, 8, 9, 10, 1, 1, 0, 11] {
    shelf = shelved(shelf, plan_of(length), answer)
  }

  expect shelf == [3, 4, 5, 6, 7, 8, 9, 10, 1, 11].map(plan_of)
  expect shelved(shelf, Plan(), answer) == shelf
}

test "a chosen plan leaves the shelf only if it's full, and the one it replaces is the newest" {
  full = List.filled_by(10, n => plan_of(n + 1))
  for (shelf, on_desk, chosen, expected) in [
    (full[..2], 11, 1, [1, 2, 11][..]),
    (full[..], 11, 1, [2, 3, 4, 5, 6, 7, 8, 9, 10, 11][..]),
    (full[..], 11, 4, [1, 2, 3, 5, 6, 7, 8, 9, 10, 11][..]),
    (full[..], 2, 4, [1, 3, 4, 5, 6, 7, 8, 9, 10, 2][..]),
    (full[..], 11, 11, [1, 2, 3, 4, 5, 6, 7, 8, 9, 10][..]),
  ] {
    expect exchanged(shelf, plan_of(on_desk), plan_of(chosen), plan_of(0)) == expected.map(plan_of)
  }
}
