// Checks the solver against the laws of statics, at every stage of plans that a player could draw.
// This shares no code with the solver. A rigid frame has just one set of forces that balances every
// joint and fits the stretch of every piece, so an answer that passes is the right one.
import ./answers { worked_answer }
import ./gorge { Gorge }
import ./levels { Level }
import ./notation { read_plan }
import ./piece { Piece, Point }
import ./plan { Plan }
import ./samples { altered, frail_span, pieces, thrifty_plan }
import ./schedule { Stage, schedule }
import ./statics { analyze }
import ./vector { Vector }

data Model { gorge: Gorge, stage: Stage }

fn Model.is_ground(self, point: Point) -> Bool { (@gorge.anchors + @gorge.rings).has(point) }

fn Model.pieces_at(self, point: Point) -> List<Piece> {
  @stage.standing.filter(piece => piece.from == point or piece.to == point)
}

fn Model.is_tip(self, point: Point) -> Bool {
  not @is_ground(point) and @pieces_at(point).size == 1
}

fn Model.bars(self) -> List<Piece> {
  @stage.standing.filter(piece => not @is_tip(piece.from) and not @is_tip(piece.to))
}

fn Model.ends(self) -> List<Point> { @stage.standing.flat_map(piece => [piece.from, piece.to]) }

fn Model.joints(self) -> List<Point> {
  var joints = List<Point>()
  for end in @ends() {
    if not (joints.has(end) or @is_ground(end) or @is_tip(end)) { joints.push(end) }
  }

  joints
}

// In kilograms. On a bank, the ground takes all of it.
fn Model.crane_on(self, point: Point) -> F64 {
  if not (0 < @stage.crane_x < @gorge.span) { return 0.0 }
  whole = 1000.0 * F64(@gorge.crane.tonnes)
  if point == Point(@stage.crane_x, 0) { return whole }
  for piece in @pieces_at(point) {
    if piece.kind == :deck and piece.from.x < @stage.crane_x < piece.to.x {
      return whole * (1.0 - F64((point.x - @stage.crane_x).abs()) / F64(piece.to.x - piece.from.x))
    }
  }

  0.0
}

// How many ways the joints can move without stretching any of these bars. It counts the
// independent bars in whole numbers, modulo a large prime, so it has no tolerance to get wrong.
fn Model.freedoms(self, bars: [Piece], pinned: [Point] = []) -> Int {
  joints = @joints().filter(joint => not pinned.has(joint))
  var rows = bars.map(bar => joints.flat_map(joint => {
    sign = if joint == bar.to { 1 } else if joint == bar.from { -1 } else { 0 }
    [sign * (bar.to.x - bar.from.x), sign * (bar.to.y - bar.from.y)]
  }))

  var free = 2 * joints.size
  for column in 0..2 * joints.size {
    at = rows.find_where(row => row[column] != 0) else continue
    pivot = rows.swap_remove(at)
    free -= 1
    for edit row in rows {
      factor = row[column]
      if factor == 0 { continue }
      for n in column..row.size {
        row[n] = (row[n] * pivot[column] - pivot[n] * factor) % 1_000_000_007
      }
    }
  }

  free
}

fn meters_between(from: Point, to: Point) -> Vector { (Vector.at(to) - Vector.at(from)) * 2.0 }

fn Model.imbalance(self, joint: Point, forces: Map<Piece, F64>) -> F64 {
  var total = Vector { y: -@crane_on(joint) }
  for piece in @pieces_at(joint) {
    other = if piece.from == joint { piece.to } else { piece.from }
    along = meters_between(joint, other)
    total += along * ((forces.get(piece) else 0.0) / along.length())
    weight = along.length() * match piece.kind {
      :deck => 300.0
      :beam => 150.0
      :stay => 0.0
    }

    total.y -= if @is_tip(other) { weight } else { weight / 2.0 }
  }

  total.length()
}

fn strain_of(piece: Piece, shifts: Map<Point, Vector>) -> F64 {
  along = meters_between(piece.from, piece.to)
  moved = ((shifts.get(piece.to) else Vector {}) - (shifts.get(piece.from) else Vector {})) * 2.0
  moved.dot(along) / along.dot(along)
}

// Hooke's law, except that a stay which has shortened just hangs.
fn force_from_stretch(piece: Piece, shifts: Map<Point, Vector>) -> F64 {
  strain = strain_of(piece, shifts)
  if piece.kind == :stay { max(strain * 45_000_000.0, 0.0) } else { strain * 60_000_000.0 }
}

// The solver leaves a slack stay a ten-millionth of its stiffness.
fn unreported_push(piece: Piece, shifts: Map<Point, Vector>) -> F64 {
  if piece.kind == :stay { max(strain_of(piece, shifts) * -4.5, 0.0) } else { 0.0 }
}

type Finding = taut | some_slack | swinging | leaning

fn Model.check_solver(self) -> Finding {
  bars = @bars()
  is_rigid = @freedoms(bars) == 0
  laden_tips = @ends().filter(end => @is_tip(end) and @crane_on(end) > 0.0)
  response = analyze(@gorge, @stage.standing, @stage.crane_x)
  expect (response is :swinging(_)) == (not is_rigid or not laden_tips.is_empty())

  match response {
    :swinging(piece) => {
      can_move = @freedoms(bars, pinned: [piece.from, piece.to]) < @freedoms(bars)
      expect can_move or laden_tips.has(piece.from) or laden_tips.has(piece.to)
      :swinging
    }
    :leaning_on(piece) => {
      steel = bars.filter(bar => bar.kind != :stay)
      expect piece.kind == :stay and @freedoms(steel + [piece]) < @freedoms(steel)
      :leaning
    }
    :balanced(forces, shifts) => {
      for joint in @joints() {
        var allowed = 0.01
        for piece in @pieces_at(joint) { allowed += unreported_push(piece, shifts) }
        expect @imbalance(joint, forces) < allowed
      }

      for bar in bars {
        expect (forces.get(bar) else 0.0).is_near(force_from_stretch(bar, shifts), 1.0)
      }

      // A frame that needs its slack stays to be rigid only stands if it's balanced. Then it moves
      // just as its loaded pieces give, and one that's falling against a stay moves far more.
      give = forces.keys().map(bar => strain_of(bar, shifts).abs()).max() else 0.0
      has_hardly_moved = bars.all(bar => strain_of(bar, shifts).abs() <= 1000.0 * give + 0.001)
      expect has_hardly_moved or @freedoms(forces.keys()) == 0

      if forces.size == bars.size { :taut } else { :some_slack }
    }
  }
}

// The thrifty plans have longer decks than the worked answers, and less regular frames.
fn check_every_stage(level: Level, seed: u16) -> List<Finding> {
  gorge = level.gorge()
  var answers: List<Plan> = [worked_answer(level), read_plan(thrifty_plan(level))]
  if level == :long_water { answers.push(read_plan(frail_span)) }
  stages = answers.flat_map(answer => schedule(gorge, altered(gorge, answer, seed)).stages)
  stages.map(stage => Model { gorge, stage }.check_solver())
}

test "the solver obeys statics at every stage of any altered answer" (level: Level, seed: u16) {
  set_time_limit(120s)
  _ = check_every_stage(level, seed)
}

test "altered answers stand, go slack, swing and lean" {
  set_time_limit(120s)
  var findings = List<Finding>()
  for seed in 0..60 {
    findings.append(check_every_stage(Level.all[seed % 6], u16(seed)))
  }

  for finding in Finding.all { expect findings.count(each => each == finding) >= 10 }
}

test "the crane puts no weight on a beam that's lying on the bank" {
  stage = Stage { done: 1, crane_x: -2, standing: pieces("beam -3,0 -2,0"), paid: 200 }
  expect Model { gorge: Level.mill_race.gorge(), stage }.check_solver() == :taut
}

test "a frame that moves by meters, past its slack stays, is still in balance" {
  expect check_every_stage(:ravens_leap, 28_690).has(:some_slack)
  expect check_every_stage(:long_water, 22_702).has(:some_slack)
}

// Some of these are very nearly balanced, which few random plans are.
test "the solver obeys statics for every pair of beams that hangs from two stays" {
  gorge = Level.ferry_cut.gorge()
  points = List.filled_by(28, n => Point(n % 7 - 3, n / 7 + 1))
  for elbow in points {
    for tip in points.filter(point => point != elbow) {
      (a, b) = ("{elbow.x},{elbow.y}", "{tip.x},{tip.y}")
      standing = pieces("beam 0,0 {a}; stay -1,5 {a}; beam {a} {b}; stay -1,5 {b}")
      _ = Model { gorge, stage: Stage { done: 4, crane_x: 0, standing, paid: 0 } }.check_solver()
    }
  }
}
