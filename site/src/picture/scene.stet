// The whole picture, which is also what the player draws on.
import browser
import extra/gestures { Pointers }
import ../motion/pose { Pose }
import ../rules/piece { Piece }
import ../rules/vector { Vector }
import ../state/desk
import ../state/framing { Direction }
import ../state/pen
import ../state/picking
import ../state/playback
import ../state/showing
import ./blueprint { Blueprint }
import ./camera { line_of, placed }
import ./crawler { Crawler, Reach }
import ./pen_marks { Grid, PenMarks, PointedOut }
import ./scenery { Backdrop, Ground, River }
import ./works { Works, WorstLoads }

pub view Scene() {
  var pointers = Pointers()

  fn follow(event: PointerEvent) {
    pen.aim_at(framing.camera.position_at(event.x / event.width, event.y / event.height))
  }

  fn press(event: PointerEvent) {
    last_read = picking.worst_load?.strain.piece
    picking.drop_press()
    follow(event)
    if event.button != 0 { return pen.cancel() }
    @pointers.press(event)
    if is_second_finger(event) { return }
    if showing.trial is none { pen.put_down(event.id) }
    picking.press(event, last_read)
  }

  fn lift(event: PointerEvent) {
    @pointers.lift(event)
    follow(event)
    pen.lift()
    picking.lift(event)
  }

  // A drag that isn't the pen's, as with two fingers or during a build, moves the picture.
  fn drag(event: PointerEvent) {
    picking.drag(event)
    if @pointers.move(event) is some(motion) and not pen.is_pressed {
      framing.follow(motion, event.width, event.height)
    }

    if @pointers.count() > 1 { pen.aim_at(none) } else { follow(event) }
  }

  // With nothing to move, the wheel is left to scroll the page.
  fn turn_wheel(event: PointerEvent) {
    if not (event.ctrl or event.meta or framing.viewport.is_enlarged()) { return }
    event.prevent_default()
    framing.follow(gestures.wheel(event), event.width, event.height)
    follow(event)
  }

  <svg
    id="scene"
    viewBox={framing.camera.view_box()}
    style.font-size="{10.0 * framing.viewport.label_scale()}px"
    role="application"
    aria-label="The gorge. The arrow keys move the pen, and Enter presses it. With Shift, they move the view."
    tabindex="0"
    on.keydown={steer_pen(event)}
    on.pointerdown={press(event)}
    on.pointermove={drag(event)}
    on.pointerup={lift(event)}
    on.pointercancel={
      @pointers.cancel(event)
      picking.drop_press()
      pen.cancel()
    }
    on.wheel={turn_wheel(event)}
    on.pointerleave={if not event.touch { pen.aim_at(none) }}
  >
    <Backdrop gorge={desk.gorge}/>
    <Ground gorge={desk.gorge}/>
    match showing.now {
      :drawing(_) => <DrawingBoard/>
      :stages(trial, phase) => <Works trial={trial} phase={phase}/>
      :worst_loads(_, loads) => <WorstLoads loads={loads}/>
    }
    <PointedOut/>
    <River gorge={desk.gorge}/>
    if showing.now is :stages(_, :rewinding) {
      overhead = Vector { x: framing.camera.middle().x, y: framing.camera.top - 1.2 }
      <text class="callout rewinding" transform={placed(overhead)}>"◀◀ Rewinding"</text>
    }
  </svg>
}

// The first may be anywhere on the page, since a pinch can miss a small picture with one finger.
fn is_second_finger(event: PointerEvent) -> Bool {
  event.touch and browser.event_of(event.handle)?.as<browser.PointerEvent>()?.is_primary == false
}

fn steer_pen(event: KeyEvent) {
  match event.key {
    "ArrowLeft" => steer(:left, event)
    "ArrowRight" => steer(:right, event)
    "ArrowUp" => steer(:up, event)
    "ArrowDown" => steer(:down, event)
    "Enter" | " " if showing.trial is none => pen.tap()
    "Enter" | " " if picking.worst_load is some(load) => playback.stop_at(load.stage)
    else => return
  }

  event.prevent_default()
}

fn steer(direction: Direction, event: KeyEvent) {
  if event.shift { framing.look(:toward(direction)) } else { nudge_pen(direction.vector()) }
}

// The keys go from dot to dot for a tool that aims at dots, and otherwise from piece to piece.
fn nudge_pen(direction: Vector) {
  framing.fetch_pen()
  if showing.now is :drawing(_) and pen.aims_at_dots { return pen.nudge(direction) }
  picking.hop(direction)
  framing.show_picked_piece()
}

// The crane is faint here, so that the plan can be read over it.
view DrawingBoard() {
  live base = Vector { x: F64(desk.crane_x) }
  live culprit: Piece? = match showing.obstacle {
    some(:unjoined(piece)) => piece
    some(:gap_in_deck) => none
    none => desk.snag?.step.piece
  }

  <Grid gorge={desk.gorge}/>
  <Reach crane={desk.gorge.crane} base={@base}/>
  <Crawler crane={desk.gorge.crane} pose={Pose { base: @base }} opacity={0.25}/>
  if @culprit is some(piece) { <path class="culprit" d={line_of(piece)}/> }
  <Blueprint
    plan={desk.plan}
    gold_line={desk.gold_line}
    lifted={pen.held?.joint}
    label_scale={framing.viewport.label_scale()}
  />
  <PenMarks/>
}
