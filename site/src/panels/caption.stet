// The words under the picture, which say what's happening and what to do about it.
import ../rules/schedule { latest }
import ../rules/snag { Snag, snag_after }
import ../rules/span_test { test_span }
import ../rules/trial { Trial }
import ../state/commands { perform }
import ../state/desk
import ../state/pen
import ../state/picking
import ../state/playback
import ../state/showing
import ../words/advice {
  diagnosis, introduction, obstacle_advice, obstacle_headline, refusal_headline, snag_advice,
  snag_headline,
}
import ../words/names { capitalized, dollars, piece_name, stars }
import ../words/report { activity, failure_advice, failure_headline, whereabouts, worst_reading }

pub view Caption() {
  // While it's busy, a screen reader waits and doesn't read out every stage.
  <div class="caption" role="status" aria-busy={showing.is_moving}>
    match showing.now {
      :drawing(_) => <WhileDrawing/>
      :stages(trial, _) if playback.stage < trial.last_stage() => <Progress trial={trial}/>
      :stages(trial, _) => <Outcome trial={trial}/>
      :worst_loads(trial, _) => <Worst trial={trial}/>
    }
  </div>
}

view WhileDrawing() {
  if pen.attempt is some(:moved(plan)) {
    <Message title="The plan would cost {dollars(plan.cost())}">
      "Put the joint down on another dot, or back where it was to change nothing."
    </Message>
  } else if pen.attempt is some(:refused(refusal)) {
    <Message title={refusal_headline(desk.plan, refusal)} is_alarm>
      "{refusal.objection.text}."
    </Message>
  } else if showing.obstacle is some(obstacle) {
    <Message title={obstacle_headline(desk.plan, obstacle)} is_alarm>
      {obstacle_advice(obstacle)}
    </Message>
  } else if desk.snag is some(snag) {
    <Message title={snag_headline(desk.plan, snag)} is_alarm>
      {snag_advice(desk.plan, snag)}
    </Message>
  } else if pen.tool == :number and desk.gold_line < desk.plan.steps.size {
    <Message title="Which piece is step {desk.gold_line + 1}?">
      "Click a faint piece to fit it next, or a stay that's up to take it down next."
    </Message>
  } else if desk.plan.steps[desk.gold_line..].any(step => step.job == :fit) {
    <Message title="What you draw now becomes step {desk.gold_line + 1}">
      "Faint pieces aren't standing at this point. Choose a step in the list to work from there."
    </Message>
  } else {
    <Message title="{desk.level.title}, {desk.gorge.meters()} m">
      {introduction(desk.level, desk.plan)}
    </Message>
  }
}

view Message(title: Str, is_alarm: Bool = false, children: view()) {
  <div class="message" class.alarm={is_alarm}>
    <h2>{title}</h2>
    <p>children()</p>
  </div>
}

view Progress(trial: Trial) {
  stage = trial.stages[playback.stage]
  paid = if trial.kind() == :span_test { "" } else { ", and {dollars(stage.paid)} has been paid" }

  <Message title={capitalized(activity(trial, playback.stage))}>
    "The crane is {whereabouts(desk.gorge, stage.crane_x)}{paid}."
    if trial.verdicts[playback.stage].worst() is some(worst) and worst.percent > 0 {
      " Hardest worked is {piece_name(trial.plan, worst.piece)}, at {worst.percent}% of its limit."
    }
  </Message>
}

view Worst(trial: Trial) {
  if picking.worst_load is some(load) {
    way = if pen.is_on_touch { "Tap it again" } else { "Click it, or press Enter," }
    <Message title={worst_reading(trial.plan, load)}>"{way} to see that stage."</Message>

    // A mouse would stop pointing at its piece on the way to this.
    if pen.is_on_touch {
      <button on.click={playback.stop_at(load.stage)}>"Go to stage {load.stage}"</button>
    }
  } else {
    <Message title="Worst loads in this {if trial.kind() == :span_test { "test" } else { "build" }}">
      "Each piece is colored by the nearest that it came to its limit, so blue steel has strength to spare. Point at one, or tap it, to read its load."
    </Message>
  }
}

view Outcome(trial: Trial) {
  last = latest(trial.stages)

  match trial.outcome {
    :opened => {
      <Message title="The bridge is open {stars(desk.level.stars_for(last.paid))}">
        "Every stage held, and the worst strain was {trial.peak_percent()}%. You paid {dollars(last.paid)} for {trial.plan.pieces().size.with_noun("piece", "pieces")}."
      </Message>
      if desk.level.next() is some(next) {
        <button on.click={perform(:open(next))}>"On to {next.title}"</button>
      }
    }
    :passed => <Message title="The span passes the test">
      "It bore the crane all the way across, and the worst strain was {trial.peak_percent()}%. The bridge still has to be built."
    </Message>
    :gap_in_deck => <Message title="The deck doesn't reach the far bank" is_alarm>
      "Nothing fell, but the crane has to drive all the way across. Lay deck along the whole road."
    </Message>
    :snagged(reason) => {
      snag = snag_after(desk.gorge, trial.plan, trial.stages, reason)
      (title, advice) = (snag_headline(trial.plan, snag), snag_advice(trial.plan, snag))
      <Setback trial={trial} title={title} advice={advice} snag={snag}/>
    }
    :collapsed(failure) => {
      (title, advice) =
        (failure_headline(desk.gorge, trial, failure), failure_advice(desk.gorge, trial, failure))
      if trial.kind() == :span_test {
        <Message title={title} is_alarm>{advice}</Message>
      } else {
        <Setback trial={trial} title={title} advice={advice}/>
      }
    }
  }
}

// A build that has gone wrong, and whether the design or the order is at fault.
view Setback(trial: Trial, title: Str, advice: Str, snag: Snag? = none) {
  live finding = test_span(desk.gorge, trial.plan).finding()

  <Message title={title} is_alarm>
    "{advice} "
    <strong class="diagnosis">{diagnosis(@finding, snag)}</strong>
  </Message>
  if @finding == :fails {
    <button on.click={perform(:play(:span_test))}>"See the test"</button>
  }
  if trial.outcome is :collapsed(_) and trial.steps_before_trouble() is not none {
    <button on.click={perform(:pick_up(:number))}>"Renumber from here"</button>
  }
}
