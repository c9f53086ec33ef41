// The plan as a list of steps, which can be dragged into another order.
import browser
import icons { Icon }
import extra/sortable { Sortable }
import ../rules/plan { Step }
import ../state/commands { perform }
import ../state/desk
import ../state/picking
import ../state/playback
import ../state/showing
import ../words/names { dollars, step_name }
import ./kept_plans { KeptPlans }

// The gold line keeps up with a build. A test follows no order, so it leaves the line alone.
live steps_done = if showing.trial is some(trial) and trial.kind() == :build {
  trial.stages[playback.stage].done
} else {
  desk.gold_line
}

pub view Order() {
  task follow_gold_line {
    restart on @steps_done

    await next_draw()
    scroll_to_gold_line()
  }

  <section class="order">
    <header>
      <h2>"Order of work"</h2>
      <button
        class="ghost icon small"
        aria-label="Go to the start"
        data-tip="Go to the start"
        on.click={perform(:go_to(0))}
      >
        <Icon name={icons.arrow_up_to_line}/>
      </button>
      <button
        class="ghost icon small"
        aria-label="Go to the last piece"
        data-tip="Go to the last piece"
        on.click={perform(:go_to_end)}
      >
        <Icon name={icons.arrow_down_to_line}/>
      </button>
    </header>
    <div class="steps" class.at-start={@steps_done == 0}>
      if desk.plan.steps.is_empty() {
        <p>"Nothing is drawn yet. Drag from a green anchor to draw the first piece."</p>
      }
      <Sortable
        items={desk.plan.steps}
        id={step => step}
        name={step => step_name(desk.plan, step)}
        label="Steps"
        on.move={perform(:reorder(value.from.index, value.to.index))}
      >
        view row(step) { <Row step={step}/> }
      </Sortable>
    </div>
    <footer>
      <div class="shelf"><KeptPlans/></div>
      <button
        class="ghost small"
        data-tip="Replaces your plan. Undo brings it back."
        on.click={perform(:show_answer)}
      >
        <Icon name={icons.lightbulb}/>"Show an answer"
      </button>
      <button class="ghost small" disabled={desk.plan.steps.is_empty()} on.click={perform(:clear)}>
        <Icon name={icons.trash_2}/>"Clear"
      </button>
    </footer>
  </section>
}

view Row(step: Step) {
  live number = desk.plan.number_of(step) else 0

  <button
    class="plain step {step.piece.kind.name}"
    class.later={@number > @steps_done}
    class.removal={step.job == :remove}
    aria-current={if @number == @steps_done { "step" } else { "false" }}
    on.click={perform(:go_to(@number))}
    on.pointerenter={picking.point_out(step.piece)}
    on.pointerleave={picking.point_out(none)}
  >
    <span class="position">"{@number}"</span>
    <span class="swatch"></span>
    <span class="name">{step_name(desk.plan, step)}</span>
    <span class="charge">
      if step.job == :fit { "{dollars(step.charge())}" } else { "free" }
    </span>
  </button>
}

// This scrolls only the list, since scrolling the page would take the picture off a phone's screen.
fn scroll_to_gold_line() {
  list = document.query_selector(".steps") else return
  row = list.query_selector("[aria-current=step]") else {
    list.scroll_top = 0.0
    return
  }

  (frame, place) = (list.get_bounding_client_rect(), row.get_bounding_client_rect())
  if place.top < frame.top or place.bottom > frame.bottom {
    list.scroll_top += place.top - frame.top - frame.height / 2.0
  }
}
