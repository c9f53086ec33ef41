// The words under the picture, which say what's happening and what to do about it.
import ../state/desk
import ../state/pen
import ../words { brief, snag_advice, snag_headline }

pub view Caption() {
  <div class="caption" role="status"><WhileDrawing/></div>
}

view WhileDrawing() {
  if desk.snag is some((step, snag)) {
    <Message title={snag_headline(desk.plan, step, snag)} is_alarm>
      {snag_advice(step, snag)}
    </Message>
  } else if pen.tool == :number and desk.marker < desk.plan.steps.size {
    <Message title="Which piece is step {desk.marker + 1}?">
      "Click a faint piece to fit it next, or a stay that's up to take it down next."
    </Message>
  } else if desk.plan.steps[desk.marker..].any(step => step.job == :fit) {
    <Message title="What you draw now becomes step {desk.marker + 1}">
      "Faint pieces aren't standing at this point. Choose a step in the list to work from there."
    </Message>
  } else {
    <Message title="{desk.level.title}, {desk.gorge.meters()} m">{brief(desk.level)}</Message>
  }
}

view Message(title: Str, is_alarm: Bool = false, children: view()) {
  <div class="message" class.alarm={is_alarm}>
    <h2>{title}</h2>
    <p>children()</p>
  </div>
}
