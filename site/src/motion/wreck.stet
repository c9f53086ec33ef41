// How a bridge falls. This is only for show, since the verdict is already in.
import ../rules/frame { deck_under }
import ../rules/gorge { Gorge, Zone, water_level }
import ../rules/piece { Piece, Point }
import ../rules/rod { Rod }
import ../rules/schedule { latest }
import ../rules/trial { Trial }
import ../rules/vector { Vector }
import ../rules/verdict { judge }
import ./pose { Pose }
import ./snapshot { Snapshot, snapshot_of }

pub const frames_a_second = 60.0
const frame_count = 150

// This is in squares a frame, each frame.
const gravity = 0.0026

// Each pass pulls every link back toward its length, so more of them make the steel stiffer.
const passes = 24

// A weight that remembers where it was a frame ago, which gives its speed.
data Mass { at: Vector, was: Vector, is_fixed: Bool = false }
data Link { rod: Rod, from: Size, to: Size, length: F64 }
data Wreck { masses: List<Mass> = [], links: List<Link> = [], joints: Map<Point, Size> = Map() }

// Every frame of the collapse at a trial's last stage. They're all kept, so that it can be rewound.
pub fn film_collapse(gorge: Gorge, trial: Trial) -> List<Snapshot> {
  stage = latest(trial.stages)
  start = snapshot_of(trial, trial.last_stage())
  broken = pieces_that_break(gorge, trial)
  var wreck = Wreck {}
  for rod in start.rods { wreck.add(gorge, rod, broken.has(rod.piece)) }

  rocks = gorge.rocks()
  deck = deck_under(stage.standing, stage.crane_x)
  var crane = Mass { at: start.crane.base, was: start.crane.base }
  var film: List<Snapshot> = [start]
  for _ in 0..frame_count {
    wreck.advance(rocks)
    rods = wreck.rods()
    if 0 < stage.crane_x < gorge.span { crane.ride(rocks, rods.filter(rod => rod.piece == deck)) }
    tilt = (start.crane.base.y - crane.at.y).powi(2) * 4.5
    film.push(Snapshot { rods, crane: Pose { ..start.crane, base: crane.at, tilt } })
  }

  film
}

// When one piece breaks, its load may break others.
fn pieces_that_break(gorge: Gorge, trial: Trial) -> List<Piece> {
  :collapsed(first) = trial.outcome else panic("only a collapse is filmed")
  stage = latest(trial.stages)
  var broken = List<Piece>(), failure = first
  while failure.cause != :swung {
    broken.push(failure.piece)
    verdict = judge(gorge, stage.standing.filter(piece => not broken.has(piece)), stage.crane_x)
    failure = verdict.failure else break
  }

  broken
}

fn Wreck.add(edit self, gorge: Gorge, rod: Rod, is_broken: Bool) {
  from = @joint(gorge, rod.piece.from, rod.from)
  to = @joint(gorge, rod.piece.to, rod.to)
  if not is_broken { return @link(rod, from, to) }

  // The halves are kicked sideways, so that an upright one topples too.
  middle = rod.from.toward(rod.to, 0.5)
  for (end, kick) in [(from, 0.03), (to, -0.03)] {
    @masses.push(Mass { at: middle, was: middle - Vector { x: kick } })
    @link(rod, end, @masses.size - 1)
  }
}

fn Wreck.joint(edit self, gorge: Gorge, point: Point, at: Vector) -> Size {
  if @joints.get(point) is some(index) { return index }

  // A breath of wind tips over a loose frame that happens to be balanced.
  @joints[point] = @masses.size
  @masses.push(Mass { at, was: at - Vector { x: 0.008 }, is_fixed: gorge.holds(point) })
  @masses.size - 1
}

fn Wreck.link(edit self, rod: Rod, from: Size, to: Size) {
  @links.push(Link { rod, from, to, length: (@masses[to].at - @masses[from].at).length() })
}

fn Wreck.rods(self) -> List<Rod> {
  @links.map(link => Rod { ..link.rod, from: @masses[link.from].at, to: @masses[link.to].at })
}

fn Wreck.advance(edit self, rocks: [Zone]) {
  for edit mass in @masses { mass.fall() }
  for _ in 0..passes {
    for link in @links { link.restore_length(edit @masses) }
    for edit mass in @masses { mass.leave_rock(rocks) }
  }
}

fn Link.restore_length(self, edit masses: List<Mass>) {
  along = masses[@to].at - masses[@from].at
  excess = along.length() - @length
  if along.length() == 0.0 or (@rod.piece.is_stay() and excess < 0.0) { return }
  correction = along * (excess / along.length() / 2.0)
  if not masses[@from].is_fixed { masses[@from].at += correction }
  if not masses[@to].is_fixed { masses[@to].at -= correction }
}

fn Mass.fall(edit self) {
  if @is_fixed { return }
  kept_speed = (@at - @was) * (if @at.y < water_level { 0.9 } else { 0.995 })
  @was = @at
  @at += kept_speed - Vector { y: gravity }
}

// The crane drops straight down, but no faster than a deck that's still fairly level under it.
fn Mass.ride(edit self, rocks: [Zone], deck: [Rod]) {
  @fall()
  @leave_rock(rocks)
  for rod in deck {
    if not (rod.from.x <= @at.x < rod.to.x + 0.1 and rod.to.x - rod.from.x > 0.5) { continue }
    road = rod.from.toward(rod.to, (@at.x - rod.from.x) / (rod.to.x - rod.from.x))
    if @at.y < road.y < @was.y + 0.2 { @at.y = road.y }
  }
}

// A mass that has sunk into rock comes out by the nearest face.
fn Mass.leave_rock(edit self, rocks: [Zone]) {
  for rock in rocks {
    (left, right, top) = (F64(rock.left), F64(rock.right), F64(rock.top))
    if not (left < @at.x < right and @at.y < top) { continue }
    side = if @at.x - left < right - @at.x { left } else { right }
    if top - @at.y < (side - @at.x).abs() { @at.y = top } else { @at.x = side }
  }
}
