// The whole picture, which is also what the player draws on.
import ../motion/pose { Pose }
import ../rules/vector { Vector }
import ../state/desk
import ../state/framing { Direction }
import ../state/pen
import ../state/playback
import ./blueprint { Blueprint }
import ./camera { line_of, placed }
import ./crawler { Crawler, Reach }
import ./pen_marks { Grid, PenMarks, PointedOut }
import ./scenery { Backdrop, Ground, River }
import ./works { Works }

pub view Scene() {
  fn follow(event: PointerEvent) {
    pen.move_to(framing.camera.position_at(event.x / event.width, event.y / event.height))
  }

  <svg
    id="scene"
    viewBox={framing.camera.view_box()}
    style.font-size="{10.0 * framing.viewport.label_scale()}px"
    role="application"
    aria-label="The gorge. The arrow keys move the pen, and Enter presses it. With Shift, they move the view."
    tabindex="0"
    on.keydown={steer_pen(event)}
    on.pointerdown={
      follow(event)
      if event.button == 0 and playback.trial is none {
        pen.put_down(event.id)
      } else {
        pen.cancel()
      }
    }
    on.pointermove={follow(event)}
    on.pointerup={
      follow(event)
      pen.lift()
    }
    on.pointercancel={pen.cancel()}
    on.pointerleave={if not event.touch { pen.move_to(none) }}
  >
    <Backdrop gorge={desk.gorge}/>
    <Ground gorge={desk.gorge}/>
    if playback.trial is some(trial) and playback.moment is some(moment) {
      <Works trial={trial} moment={moment}/>
    } else {
      <DrawingBoard/>
    }
    <PointedOut/>
    <River gorge={desk.gorge}/>
    if playback.phase == :rewinding {
      overhead = Vector { x: framing.camera.middle().x, y: framing.camera.top - 1.2 }
      <text class="callout rewinding" transform={placed(overhead)}>"◀◀ Rewinding"</text>
    }
  </svg>
}

fn steer_pen(event: KeyEvent) {
  match event.key {
    "ArrowLeft" => steer(:left, event)
    "ArrowRight" => steer(:right, event)
    "ArrowUp" => steer(:up, event)
    "ArrowDown" => steer(:down, event)
    "Enter" | " " if playback.trial is none => pen.tap()
    else => return
  }

  event.prevent_default()
}

fn steer(direction: Direction, event: KeyEvent) {
  if event.shift { framing.look(:toward(direction)) } else { move_pen(direction.vector()) }
}

// During a build, the pen only reads the loads of the pieces that are standing.
fn move_pen(direction: Vector) {
  trial = playback.trial else return pen.nudge(direction)
  pen.hop(direction, trial.stages[playback.stage].standing)
}

// The crane is faint here, so that the plan can be read over it.
view DrawingBoard() {
  live base = Vector { x: F64(desk.crane_x) }

  <Grid gorge={desk.gorge}/>
  <Reach crane={desk.gorge.crane} base={@base}/>
  <Crawler crane={desk.gorge.crane} pose={Pose { base: @base }} opacity={0.25}/>
  if desk.snag is some((step, _)) { <path class="culprit" d={line_of(step.piece)}/> }
  <Blueprint plan={desk.plan} marker={desk.marker} label_scale={framing.viewport.label_scale()}/>
  <PenMarks/>
}
