// The tool in the player's hand, and the stroke that it's making.
import widgets/toasts
import ../rules/joint { Attempt, Move, try_moving }
import ../rules/piece { Piece, Point }
import ../rules/placement { objection_to, steel_between }
import ../rules/pointing { nearest_point, next_point }
import ../rules/vector { Vector }
import ./desk
import ./picking

pub type Tool = beam | stay | number | erase | move

// A press either begins a stroke, or ends one that an earlier click began.
data Press { pointer_id: Int, began_stroke: Bool, has_left_start: Bool = false }

const keyboard_id = -1

pub var tool = Tool.beam
pub var start: Point? = none
pub var position: Vector? = none
var press: Press? = none

// Whether the keys put the pen where it is.
pub var is_on_keys = false

// Whether the last press on the page was a finger's.
pub var is_on_touch = false

pub live aims_at_dots = @tool is :beam | :stay | :move
pub live is_pressed = @press is not none
pub live point: Point? = @position.map(at => nearest_point(desk.gorge, at))

// Where the pen shows, if the keys put it there.
pub live steered_to: Vector? = if not @is_on_keys {
  none
} else if @aims_at_dots {
  @point.map(Vector.at)
} else {
  @position
}

// The piece that the stroke would make if it ended now.
pub live sketch: Piece? = sketched_piece()

fn sketched_piece() -> Piece? {
  (from, to) = (try @start, try @point)
  match @tool {
    :beam => steel_between(desk.gorge, from, to)
    :stay => Piece.between(:stay, from, to)
    :move | :number | :erase => none
  }
}

// The move that would be made if the joint in hand were put down now. Outside the picture, it would
// go back where it was.
pub live held: Move? = if @tool == :move and @start is some(joint) {
  Move { joint, to: @point else joint }
} else {
  none
}

pub live attempt: Attempt? = @held.map(move => try_moving(desk.plan, move, desk.gorge))

pub fn pick_up(tool: Tool) {
  if tool == :number { desk.begin_numbering() }
  @tool = tool
}

pub fn aim_at(position: Vector?) {
  @position = position
  @is_on_keys = false
  picking.let_go()
  if @is_pressed and @point != @start and edit @press is some(press) { press.has_left_start = true }
}

pub fn steer_to(position: Vector?) {
  aim_at(position)
  @is_on_keys = true
}

// Takes the pen to the next dot.
pub fn nudge(direction: Vector) {
  steer_to(next_point(desk.gorge, @position else Vector {}, direction))
}

pub fn tap() {
  put_down(keyboard_id)
  lift()
}

pub fn cancel() {
  @start = none
  @press = none
}

// Drops the press that's under way, which was aimed at a picture that has since moved. A stroke
// that an earlier click began is kept, so that its other end can be out of view.
pub fn interrupt() {
  if @press.take() is some(press) and press.began_stroke { @start = none }
}

// A second finger, anywhere on the page, is a pinch or a slip, and not the other end of a beam.
pub fn hear_of(pointer_id: Int, is_touch: Bool) {
  @is_on_touch = is_touch
  if @press is some(first) and first.pointer_id != pointer_id { interrupt() }
}

pub fn put_down(pointer_id: Int) {
  // A key or a mouse can't take over from another's press.
  if @press is some(first) and first.pointer_id != pointer_id { return cancel() }

  @press = Press { pointer_id, began_stroke: @start is none }
  if @start is none and @point is some(point) and can_start_at(point) { @start = point }
}

fn can_start_at(point: Point) -> Bool {
  if @tool == :move { desk.pieces.any(piece => piece.ends_at(point)) } else { @aims_at_dots }
}

pub fn lift() {
  ended = @press.take() else return
  match @tool {
    :beam | :stay => if @point != @start or not ended.began_stroke { finish_stroke() }
    :move => if ended.has_left_start or not ended.began_stroke { finish_move() }
    :number => if picking.under_pen is some(piece) { desk.number(piece) }
    :erase => if picking.under_pen is some(piece) { desk.erase(piece) }
  }
}

fn finish_stroke() {
  if @sketch is some(piece) {
    match objection_to(piece, desk.gorge, desk.pieces) {
      some(objection) => toasts.show("{objection.text}.", kind: :warning)
      none => desk.add(piece)
    }
  }

  cancel()
}

fn finish_move() {
  if @held is some(move) and move.to != move.joint { desk.move_joint(move) }
  cancel()
}
