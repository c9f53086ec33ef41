// The row of tools above the picture.
import icons { Icon }
import ../rules/trial { TrialKind }
import ../state/commands { perform }
import ../state/desk
import ../state/pen { Tool }
import ../state/playback
import ../state/showing

pub view Toolbar() {
  <div class="toolbar">
    <div class="tools" role="group" aria-label="Tools">
      <ToolButton tool={:beam} tip="Draw steel. Along the road, it's deck.">
        <Icon name={icons.triangle}/>"Beam"
      </ToolButton>
      <ToolButton tool={:stay} tip="Draw a temporary cable.">
        <Icon name={icons.cable}/>"Stay"
      </ToolButton>
      <ToolButton tool={:number} tip="Click pieces in the order that they should be fitted.">
        <Icon name={icons.list_ordered}/>"Number"
      </ToolButton>
      <ToolButton tool={:erase} tip="Click a piece to erase it.">
        <Icon name={icons.eraser}/>"Erase"
      </ToolButton>
      <ToolButton tool={:move} tip="Drag a joint to another dot. Its pieces follow.">
        <Icon name={icons.move}/>"Move"
      </ToolButton>
    </div>
    <button
      class="ghost icon"
      aria-label="Undo"
      data-tip="Undo"
      disabled={not desk.can_undo}
      on.click={perform(:undo)}
    >
      <Icon name={icons.undo_2}/>
    </button>
    <button
      class="ghost icon"
      aria-label="Redo"
      data-tip="Redo"
      disabled={not desk.can_redo}
      on.click={perform(:redo)}
    >
      <Icon name={icons.redo_2}/>
    </button>
    <div class="play">
      <PlayButton kind={:span_test}><Icon name={icons.weight}/>"Test span"</PlayButton>
      <PlayButton kind={:build}><Icon name={icons.play}/>"Build"</PlayButton>
    </div>
  </div>
}

view ToolButton(tool: Tool, tip: Str, children: view()) {
  <button
    class="ghost"
    data-tip={tip}
    aria-pressed={pen.tool == tool and showing.trial is none}
    on.click={perform(:pick_up(tool))}
  >
    children()
  </button>
}

// The button that starts a trial also pauses, resumes and replays it.
view PlayButton(kind: TrialKind, children: view()) {
  <button
    class.primary={kind == (showing.trial?.kind() else :build)}
    on.click={perform(:play(kind))}
  >
    if showing.trial?.kind() != kind {
      children()
    } else if showing.is_moving {
      <Icon name={icons.pause}/>"Pause"
    } else {
      <Icon name={icons.play}/>
      if playback.is_at_result { "Replay" } else { "Resume" }
    }
  </button>
}
