// The button that lists a crossing's kept plans, and its dialog.
import icons { Icon }
import widgets/dialog
import ../picture/thumbnail { Thumbnail }
import ../rules/plan { Plan }
import ../rules/span_test { passes_test }
import ../state/archive
import ../state/commands { perform }
import ../state/desk
import ../words/names { dollars }
import ./shield

pub view KeptPlans() {
  var is_open = false

  fn choose(plan: Plan) {
    @is_open = false
    perform(:choose(plan))
  }

  <button class="small" on.click={@is_open = true}><Icon name={icons.library}/>"Kept plans"</button>
  if @is_open {
    <dialog.Dialog
      class="kept"
      aria-labelledby="kept-title"
      on.click={shield.raise(event)}
      on.close={@is_open = false}
    >
      <header>
        <h2 id="kept-title">"Kept plans for {desk.level.title}"</h2>
        <button class="ghost icon" aria-label="Close" on.click={@is_open = false}>
          <Icon name={icons.x}/>
        </button>
      </header>
      <Choices on.choose={choose(value)}/>
    </dialog.Dialog>
  }
}

view Choices(on.choose: Plan) {
  live best = archive.best_for(desk.level)
  live newest_first = desk.shelf.reversed()

  if @best is none and @newest_first.is_empty() {
    <p>
      "Nothing is kept here yet. Your plan is kept when Clear, Show an answer or another kept plan "
      "replaces it. So is the cheapest plan that opens this crossing."
    </p>
  } else {
    <p>"Choose one to work on. The plan that it replaces is kept here, among the last ten."</p>
    <ul>
      if @best is some(plan) {
        <Choice plan={plan} is_best on.choose={on.choose(plan)}/>
      }
      for at, plan in @newest_first key at { <Choice plan={plan} on.choose={on.choose(plan)}/> }
    </ul>
  }
}

view Choice(plan: Plan, is_best: Bool = false, on.choose) {
  live is_failing = is_best and not passes_test(desk.gorge, plan)

  <li class.best={is_best}>
    <button class="plain choice" on.click={on.choose()}>
      <Thumbnail gorge={desk.gorge} plan={plan}/>
      <span class="facts">
        if is_best { <span class="badge primary">"Best"</span> }
        <strong>{dollars(plan.cost())}</strong>
        <span class="pieces">{plan.pieces().size.with_noun("piece", "pieces")}</span>
        if @is_failing { <span class="badge danger">"Fails the span test"</span> }
        if plan == desk.plan { <small>"On the desk now"</small> }
      </span>
    </button>
  </li>
}
