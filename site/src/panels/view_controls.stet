// The buttons that enlarge the picture and move about in it.
import icons { Icon }
import extra/zoomable/buttons { Buttons }
import ../state/framing { Direction, Look }

pub view ViewControls() {
  <div class="view-controls">
    if framing.viewport.is_enlarged() {
      <div class="arrows" role="group" aria-label="Move about in the picture">
        <Arrow direction={:left}><Icon name={icons.arrow_left}/></Arrow>
        <Arrow direction={:up}><Icon name={icons.arrow_up}/></Arrow>
        <Arrow direction={:down}><Icon name={icons.arrow_down}/></Arrow>
        <Arrow direction={:right}><Icon name={icons.arrow_right}/></Arrow>
      </div>
    }
    <Buttons
      can_zoom_in={framing.viewport.can_enlarge()}
      can_zoom_out={framing.viewport.is_enlarged()}
      on.zoom={framing.look(look_for(value))}
    />
  </div>
}

fn look_for(factor: F64) -> Look {
  if factor > 1.0 { :closer } else if factor > 0.0 { :further } else { :whole }
}

// At the picture's edge it keeps the focus, which a button that's really disabled would lose.
view Arrow(direction: Direction, children: view()) {
  <button
    class="icon"
    aria-label="Look {direction.name}"
    aria-disabled={not framing.can_look(direction)}
    on.click={framing.look(:toward(direction))}
  >
    children()
  </button>
}
