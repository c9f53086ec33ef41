// A click may take away what was clicked, as when it closes a dialog, and the rest of a double
// click would then land on what's behind. So for a moment, an unseen shield covers that spot.
//
// Stet's pages drop the rest of a double click only if the first half put another control in its
// place. What a dialog or Edit uncovers is the picture, which isn't one, and a press there draws or
// erases.

const double_click_time = 500ms

// How many pixels a second press can be from the first.
const mouse_slop = 8.0
const finger_slop = 32.0

data Spot { x: F64, y: F64, slop: F64 }

var covered: Spot? = none

// Whatever may vanish from over the picture calls this when it's clicked.
pub fn raise(event: PointerEvent) {
  slop = if event.touch or event.pen { finger_slop } else { mouse_slop }
  cover(Spot { x: event.client_x, y: event.client_y, slop })
}

action cover(spot: Spot) {
  restart if running

  @covered = spot
  await sleep(double_click_time)
  @covered = none
}

// A press on it keeps it up a little longer, and leaves the focus where it was.
pub view Shield() {
  if @covered is some(spot) {
    <div
      class="shield"
      style.left="{spot.x}px"
      style.top="{spot.y}px"
      style.padding="{spot.slop}px"
      on.pointerdown={cover(spot)}
      on.mousedown.prevent={}
    ></div>
  }
}
