// The whole picture, which is also what the player draws on.
import ../state/desk
import ../state/pen
import ./blueprint { Blueprint }
import ./camera { Camera }
import ./pen_marks { Grid, PenMarks, PointedOut }
import ./scenery { Backdrop, Ground, River }

pub view Scene() {
  live camera = Camera(desk.gorge)

  fn follow(event: PointerEvent) {
    pen.move_to(@camera.position_at(event.x / event.width, event.y / event.height))
  }

  <svg
    id="scene"
    viewBox={@camera.view_box()}
    role="img"
    aria-label="The gorge"
    on.pointerdown={
      follow(event)
      if event.button == 0 { pen.put_down(event.id) } else { pen.cancel() }
    }
    on.pointermove={follow(event)}
    on.pointerup={
      follow(event)
      pen.lift()
    }
    on.pointercancel={pen.cancel()}
    on.pointerleave={pen.move_to(none)}
  >
    <Backdrop gorge={desk.gorge}/>
    <Ground gorge={desk.gorge}/>
    <Grid gorge={desk.gorge}/>
    <Blueprint plan={desk.plan} marker={desk.marker}/>
    <PenMarks/>
    <PointedOut/>
    <River gorge={desk.gorge}/>
  </svg>
}
