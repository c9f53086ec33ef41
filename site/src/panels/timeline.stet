// The strip under the picture. It has a bar for each stage of a trial, and otherwise the catalog.
import ../picture/works { hue_for }
import ../rules/piece { Kind }
import ../rules/schedule { parking_distance }
import ../rules/trial { Trial }
import ../rules/verdict { pull_limit }
import ../state/commands { perform }
import ../state/desk
import ../state/playback
import ../state/showing
import ../words/names { dollars }
import ../words/report { activity }

pub view Strip() {
  <div class="strip">
    if showing.trial is some(trial) { <Timeline trial={trial}/> } else { <Catalog/> }
  </div>
}

// The scale has room for every planned stage, so that its length doesn't give the ending away.
view Timeline(trial: Trial) {
  var is_dragging = false

  // The stage that would come last if nothing failed.
  live planned_last_stage = match trial.kind() {
    :build => desk.last_stage
    :span_test => desk.gorge.span + 2 * parking_distance
  }

  fn scrub(event: PointerEvent) {
    playback.stop_at((event.x / event.width * F64(@planned_last_stage + 1)).to_int_clamped())
  }

  <p>
    <strong id="stage">"Stage {playback.stage} of {@planned_last_stage}"</strong>
    "Worst strain in each"
  </p>
  <label class="worst">
    <input
      type="checkbox"
      role="switch"
      disabled={not showing.has_worst_loads}
      checked={showing.now is :worst_loads(_, _)}
      on.change={perform(:toggle_worst_loads)}
    />
    "Worst loads"
  </label>
  <div
    class="chart"
    on.pointerdown={
      @is_dragging = true
      scrub(event)
    }
    on.pointermove={if @is_dragging { scrub(event) }}
    on.pointerup={
      @is_dragging = false
      Window.focus("stage-slider")
    }
    on.pointercancel={@is_dragging = false}
  >
    <svg viewBox="0 0 {@planned_last_stage + 1} 100" preserveAspectRatio="none" aria-hidden="true">
      for stage, verdict in trial.verdicts key stage {
        if stage > playback.furthest_stage { continue }
        height = if verdict.failure is none { verdict.worst_percent() } else { 100 }
        <rect
          x={F64(stage) + 0.1}
          y={100 - height}
          width="0.8"
          height={height}
          fill="hsl({hue_for(F64(height))} 80% 62%)"
        />
      }
      <path class="now" d="M {playback.stage} 0 h 1 v 100 h -1 Z"/>
    </svg>
    <input
      id="stage-slider"
      type="range"
      aria-label="Stage"
      aria-valuetext={activity(trial, playback.stage)}
      min="0"
      max={trial.last_stage()}
      value={Int(playback.stage)}
      on.input={playback.stop_at(value)}
    />
  </div>
}

table strength_note(kind: Kind) -> Str {
  :deck or :beam => ", or less if it buckles"
  :stay          => ", and only pulls"
}

view Catalog() {
  for kind in Kind.all {
    <p class="entry {kind.name}">
      <strong>"{kind.label} · {dollars(kind.dollars_a_meter)} a meter"</strong>
      "Bears {pull_limit(kind) / 1000} t{strength_note(kind)}"
    </p>
  }
}
