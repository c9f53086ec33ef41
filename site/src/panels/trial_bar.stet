// The row that says whether a test or a build is showing, with the buttons for either.
import icons { Icon }
import ../rules/trial { TrialKind }
import ../state/commands { perform }
import ../state/playback
import ./shield

pub view TrialBar(kind: TrialKind) {
  <div class="trial-bar">
    match kind {
      :build => <span class="badge">"The build"</span>
      :span_test => <span class="badge testing">"Span test"</span>
    }
    <button
      on.click={
        shield.raise(event)
        perform(:edit_plan)
      }
    >
      <Icon name={icons.pencil}/>"Edit"
    </button>
    <button
      class="icon"
      aria-label="Fast"
      data-tip="Fast"
      aria-pressed={playback.is_fast}
      on.click={playback.toggle_speed()}
    >
      <Icon name={icons.fast_forward}/>
    </button>
    <button
      class="icon"
      aria-label="Skip to the result"
      data-tip="Skip to the result"
      disabled={playback.is_at_result}
      on.click={playback.skip_to_result()}
    >
      <Icon name={icons.skip_forward}/>
    </button>
  </div>
}
