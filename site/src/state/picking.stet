// Which piece the player means, by the mouse, a finger, the keys or a row of the list, and where
// choosing it leads. The geometry is in rules/pointing.stet.
import ../rules/piece { Piece }
import ../rules/pointing { nearest_piece, next_tag, piece_seen_at, tag_position }
import ../rules/trial { Trial }
import ../rules/vector { Vector }
import ../rules/worst_loads { WorstLoad }
import ./desk
import ./pen
import ./playback
import ./showing

// A press that strays this many pixels is a drag.
const tap_slop = 8.0

// A press that will choose a piece in Worst loads, unless it turns into a gesture.
data Choosing { piece: Piece, x: F64, y: F64 }

// The piece whose row in the list is under the pointer.
pub var pointed_out: Piece? = none

// The piece that a finger was lifted from, during a trial.
var tapped: Piece? = none

var choosing: Choosing? = none

// The piece at the pen's place in the picture, which is the one that Number and Erase act on.
pub live under_pen: Piece? = piece_under_pen()

// The piece whose load is read. A row comes before the picture.
live meant: Piece? = @pointed_out else @under_pen

// At a stage, the label is on what failed until the player means another piece.
pub live labeled: Piece? = @meant else playback.culprit

// The same in Worst loads.
pub live worst_load: WorstLoad? = if @meant is some(piece) {
  showing.worst_load_on(piece)
} else {
  none
}

// The pieces that have a place in the picture, standing or not. Worst loads has none that never
// stood.
live laid_out: List<Piece> = if showing.now is :worst_loads(_, loads) {
  loads.keys()
} else {
  desk.pieces
}

// A pointer goes by what's shown. The keys and a tap leave no pointer in the picture, so they keep
// their piece however it sags at another stage.
fn piece_under_pen() -> Piece? {
  at = try pen.position
  if pen.is_on_keys { return nearest_piece(@laid_out, at) }
  if showing.trial is not none and @tapped is some(piece) { return piece }
  match playback.moment {
    some(moment) => piece_seen_at(moment.rods, playback.unbuilt, at)
    none => nearest_piece(@laid_out, at)
  }
}

pub fn point_out(piece: Piece?) { @pointed_out = piece }

// A row that's taken from under the pointer never hears it leave, so this lets go of that too.
pub fn let_go() {
  @pointed_out = none
  @tapped = none
}

// The keys take the pen to the next piece's number. At a stage, they skip what isn't standing.
pub fn hop(direction: Vector) {
  stops = if showing.now is :stages(trial, _) {
    trial.stages[playback.stage].standing
  } else {
    @laid_out
  }

  tags = stops.map(piece => tag_position(piece, @laid_out))
  pen.steer_to(next_tag(tags, pen.position else Vector {}, direction))
}

// A finger can't hover, so its first tap on a piece only reads it.
pub fn press(event: PointerEvent, last_read: Piece?) {
  if @worst_load?.strain.piece is some(piece) and (piece == last_read or not event.touch) {
    @choosing = Choosing { piece, x: event.x, y: event.y }
  }
}

pub fn drag(event: PointerEvent) {
  if @choosing is some(begun) and (event.x - begun.x).hypot(event.y - begun.y) > tap_slop {
    drop_press()
  }
}

pub fn drop_press() { @choosing = none }

pub fn lift(event: PointerEvent) {
  if event.touch and showing.trial is not none { @tapped = @under_pen }
  if @choosing.take() is some(ended) and showing.worst_load_on(ended.piece) is some(load) {
    playback.stop_at(load.stage)
  }
}

// A row leads to its step's stage, but in Worst loads it stands for its piece. So it does in a
// test, which has no stage for a step.
pub fn choose_row(trial: Trial, number: Size) {
  if number == 0 { return playback.stop_at(0) }
  piece = trial.plan.steps[number - 1].piece
  if showing.worst_load_on(piece) is some(load) { return playback.stop_at(load.stage) }
  match trial.kind() {
    :span_test => point_out(piece)
    :build => playback.stop_at(
      trial.stages.find_where(stage => stage.done == number) else trial.last_stage()
    )
  }
}
