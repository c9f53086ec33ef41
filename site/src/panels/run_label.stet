// The label on the picture, which says whether a test or a build is showing.
import ../state/playback

pub view RunLabel() {
  <div class="run-label">
    match playback.run {
      some(:build) => <span class="badge">"The build"</span>
      some(:span_test) => <span class="badge testing">"Span test"</span>
      none => {}
    }
  </div>
}
