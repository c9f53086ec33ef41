import ./notation { read_piece, read_plan }

fn stayed_deck() -> Plan { read_plan("deck 0,0 2,0; stay -1,4 2,0; beam 0,-2 2,0") }

fn outline(plan: Plan) -> Text {
  plan.steps.map(step => "{step.job.name} {step.piece.kind.name}").join(", ")
}

test "a stay takes two steps, and is paid for once" {
  expect outline(stayed_deck()) == "fit deck, fit stay, fit beam, remove stay"
  expect stayed_deck().cost() == 600 + 300 + 570
  expect Plan().cost() == 0
}

test "a piece can be added in the middle" {
  var plan = stayed_deck()
  plan.add(read_piece("deck 2,0 4,0"), 2)
  expect outline(plan) == "fit deck, fit stay, fit deck, fit beam, remove stay"
}

test "erasing a stay erases its removal too" {
  var plan = stayed_deck()
  plan.erase(read_piece("stay -1,4 2,0"))
  expect outline(plan) == "fit deck, fit beam"
}

test "a step can be put earlier or later" {
  var plan = stayed_deck()
  expect plan.reorder(3, 2)
  expect plan == read_plan("deck 0,0 2,0; stay -1,4 2,0; remove -1,4 2,0; beam 0,-2 2,0")
  expect plan.reorder(0, 3)
  expect outline(plan) == "fit stay, remove stay, fit beam, fit deck"
}

test "a stay can't come down before it goes up" {
  var plan = stayed_deck()
  expect not plan.reorder(3, 1)
  expect not plan.reorder(1, 3)
  expect plan == stayed_deck()
}
