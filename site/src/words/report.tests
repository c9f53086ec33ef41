import ../rules/answers { worked_answer }
import ../rules/joint { Move, try_moving }
import ../rules/levels { Level }
import ../rules/notation { read_plan }
import ../rules/piece { Point }
import ../rules/samples { creek }
import ../rules/trial { try_building }

fn report_on(plan: Str, crane: Int = 10) -> Text {
  trial = try_building(creek(tonnes: crane), read_plan(plan))
  :collapsed(failure) = trial.outcome else return "It stood."
  "{failure_headline(creek(), trial, failure)}. {failure_advice(creek(), trial, failure)}"
}

test "a stay that's pulled too hard is said to snap" {
  // Half of the crane and half of the deck hang from a 3-4-5 triangle, which gives 88,875 kg.
  report = report_on("deck 0,0 2,0; stay -1,4 2,0; deck 2,0 4,0", crane: 141)
  expect report.starts_with("Stay 2 snapped while the crane was crawling to step 3.")
  expect report.contains("It was pulled with 88.9 t, and its limit is 35.0 t.")
}

test "a stay that's leaned on is said to go slack" {
  report = report_on("deck 0,0 2,0; stay -1,4 2,0; stay 0,-2 2,0; remove -1,4 2,0")
  expect report.starts_with(
    "Stay 3 went slack while the crane was removing stay 2. The frame leaned"
  )
}

test "the crane is on a bank up to its very edge" {
  expect [0, 1, 5, 6].map(x => whereabouts(creek(), x))
    == ["on the near bank", "2 m out", "10 m out", "on the far bank"]
}

test "a piece that's only just over its limit isn't said to be at it" {
  report = report_on("deck 0,0 2,0; beam 0,-2 2,0; beam 2,0 3,2; deck 2,0 5,0", crane: 16)
  expect report.contains("It was pushed with 25,025 kg, and its limit is 25,000 kg.")
}

test "a report's load always reads as more than its limit" {
  var trial =
    try_building(creek(tonnes: 17), read_plan("deck 0,0 2,0; beam 0,-2 2,0; deck 2,0 5,0"))
  :collapsed(failure) = trial.outcome else panic("the strut should buckle")
  for excess in 1..=200 {
    trial.verdicts[trial.last_stage()].strains[1].kilograms = -25_000 - excess
    advice = failure_advice(creek(), trial, failure).replace(",", "")
    figures = advice.words().list().filter_map(word => word.to_float())
    expect figures[0] > figures[1]
  }
}

test "a bridge that falls on the drive across isn't told to try a stay" {
  gorge = Level.otter_gap.gorge()
  move = Move { joint: Point(8, -2), to: Point(7, -2) }
  :moved(plan) = try_moving(worked_answer(:otter_gap), move, gorge) else panic("it can be moved")
  trial = try_building(gorge, plan)
  :collapsed(failure) = trial.outcome else panic("the span has lost its far strut")
  expect failure_headline(gorge, trial, failure)
    == "Beam 2 buckled while the crane was driving across"
  expect failure_advice(gorge, trial, failure).ends_with("Try a deeper truss of shorter beams.")
}

test "a stay is advised just when the frame that fell isn't yet the finished span" {
  set_time_limit(120s)
  var finished = 0
  for level in Level.all {
    for piece in worked_answer(level).steel() {
      var plan = worked_answer(level)
      plan.erase(piece)
      trial = try_building(level.gorge(), plan)
      :collapsed(failure) = trial.outcome else continue
      if failure.cause == :slackened { continue }
      is_finished = latest(trial.stages).done == plan.steps.size and piece.kind != :deck
      advice = failure_advice(level.gorge(), trial, failure)
      expect (advice.contains("a stay") or advice.contains("stay it")) == not is_finished
      if is_finished { finished += 1 }
    }
  }

  expect finished >= 5
}
