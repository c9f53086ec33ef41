// The row of tools above the picture.
import icons { Icon }
import ../state/commands { run }
import ../state/desk
import ../state/pen { Tool }

pub view Toolbar() {
  <div class="toolbar">
    <div class="tools" role="group" aria-label="Tools">
      <ToolButton tool={:beam} tip="Draw steel. Along the road, it's deck.">
        <Icon name={icons.triangle}/>"Beam"
      </ToolButton>
      <ToolButton tool={:stay} tip="Draw a temporary cable.">
        <Icon name={icons.cable}/>"Stay"
      </ToolButton>
      <ToolButton tool={:number} tip="Click pieces in the order that they should be fitted.">
        <Icon name={icons.list_ordered}/>"Number"
      </ToolButton>
      <ToolButton tool={:erase} tip="Click a piece to erase it.">
        <Icon name={icons.eraser}/>"Erase"
      </ToolButton>
    </div>
    <button
      class="ghost icon"
      aria-label="Undo"
      data-tip="Undo"
      disabled={not desk.can_undo}
      on.click={run(:undo)}
    >
      <Icon name={icons.undo_2}/>
    </button>
    <button
      class="ghost icon"
      aria-label="Redo"
      data-tip="Redo"
      disabled={not desk.can_redo}
      on.click={run(:redo)}
    >
      <Icon name={icons.redo_2}/>
    </button>
  </div>
}

view ToolButton(tool: Tool, tip: Str, children: view()) {
  <button
    class="ghost"
    data-tip={tip}
    aria-pressed={pen.tool == tool}
    on.click={run(:pick_up(tool))}
  >
    children()
  </button>
}
