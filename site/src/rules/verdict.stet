// Decides whether one stage holds.
import ./frame { crane_weights }
import ./gorge { Gorge }
import ./piece { Coordinate, Kind, Piece, Point, has_no_repeats, meters_per_square }
import ./statics { analyze, response_to }
import ./vector { Vector }

// The most that a piece can pull, in kilograms.
pub table pull_limit(kind: Kind) -> Int {
  :deck => 45_000
  :beam => 40_000
  :stay => 35_000
}

// A long piece buckles under less than it could pull. As Euler found, twice the length bears a
// quarter of the load.
pub fn push_limit(piece: Piece) -> Int {
  spec across = 2 * (piece.to.x - piece.from.x)
  spec up = 2 * (piece.to.y - piece.from.y)
  claim result == min(pull_limit(piece.kind), 800_000 / (across * across + up * up))
  claim result > 0

  squares = piece.across() * piece.across() + piece.up() * piece.up()
  min(pull_limit(piece.kind), 800_000 / (squares * meters_per_square * meters_per_square))
}

// `kilograms` is positive for a pull, and `percent` is the share of the limit, rounded up.
pub data Strain { piece: Piece, kilograms: Int = 0, percent: Int = 0 }

pub type Cause = snapped | buckled | swung | slackened
pub data Failure { piece: Piece, cause: Cause }

pub data Verdict { strains: List<Strain>, shifts: Map<Point, Vector> = Map(), failure: Failure? }

// The order in which the solver takes the pieces decides which loose one it names, and its last
// digits. By position, even those owe nothing to the numbering.
pub type Arrangement = as_fitted | by_position

pub fn arranged(pieces: [Piece], arrangement: Arrangement) -> List<Piece> {
  claim is_permutation(result, pieces)

  var list: List<Piece> = pieces
  if arrangement == :by_position { list.sort_by(position_of) }
  list
}

// The same pieces come out in the same order, however they went in.
pub proof fn position_forgets_order(a: [Piece], b: [Piece]) {
  require has_no_repeats(a) and has_no_repeats(b)
  require every piece: Piece { a.has(piece) == b.has(piece) }
  claim identical(arranged(a, :by_position), arranged(b, :by_position))

  same_members_sorted(
    arranged(a, :by_position),
    arranged(b, :by_position),
    (x, y) => position_of(x) < position_of(y),
  )
}

fn position_of(piece: Piece) -> (Int, Int, Int, Int, Int) {
  (piece.from.x, piece.from.y, piece.to.x, piece.to.y, Int(piece.kind))
}

// This is given nothing of the plan, so nothing that comes later can help a stage or harm it.
pub fn judge(
  gorge: Gorge,
  standing: [Piece],
  crane_x: Coordinate,
  arrangement: Arrangement = :as_fitted,
) -> Verdict {
  claim result.strains.size == standing.size
  claim every at, strain in result.strains { strain.piece == standing[at] }
  claim (result.failure is none) == holds_up(gorge, arranged(standing, arrangement), crane_x)
  claim if result.failure is none {
    every strain in result.strains { is_bearable(strain) }
  }

  // The verdict is the solver's answer for these pieces, with the crane at this spot.
  claim match analyze(gorge, arranged(standing, arrangement), crane_x) {
    :swinging(piece) => result.failure == Failure { piece, cause: :swung }
    :leaning_on(piece) => result.failure == Failure { piece, cause: :slackened }
    :balanced(forces, shifts) => result.failure?.cause is none | some(:snapped | :buckled)
      and identical(result.shifts, shifts)
      and every strain in result.strains { load_on(strain.piece, forces) == strain.kilograms }
  }

  claim every strain in result.strains { has_true_percent(strain) }
  claim if result.is_loose() {
    every strain in result.strains { strain.kilograms == 0 }
  }

  // A piece only snaps under too much pull, and only buckles under too much push. No other piece is
  // further over its limit, and no earlier one is as far.
  claim if result.failure is some(failure) and failure.cause is :snapped | :buckled {
    any at, worst in result.strains {
      worst.piece == failure.piece
        and is_broken_by(failure.cause, worst)
        and is_hardest_worked(result.strains, at)
    }
  }

  match analyze(gorge, arranged(standing, arrangement), crane_x) {
    :swinging(piece) => unstable(standing, Failure { piece, cause: :swung })
    :leaning_on(piece) => unstable(standing, Failure { piece, cause: :slackened })
    :balanced(forces, shifts) => {
      strains = standing.map(piece => strain_under(piece, forces.get(piece) else 0.0))
      Verdict { strains, shifts, failure: furthest_over(strains) }
    }
  }
}

// Whether the solver finds the frame rigid, with every piece inside its limits.
pub spec fn holds_up(gorge: Gorge, standing: [Piece], crane_x: Coordinate) -> Bool {
  crane = crane_weights(gorge, standing, crane_x)
  response_to(gorge, standing, crane) is :balanced(forces, _) and every piece in standing {
    load_on(piece, forces) is some(kilograms) and can_bear(piece, kilograms)
  }
}

// The solver's force, to the nearest kilogram.
spec fn load_on(piece: Piece, forces: Map<Piece, F64>) -> Int? {
  (forces.get(piece) else 0.0).round().to_int()
}

spec fn can_bear(piece: Piece, kilograms: Int) -> Bool {
  -push_limit(piece) <= kilograms <= pull_limit(piece.kind)
}

spec fn is_bearable(strain: Strain) -> Bool { can_bear(strain.piece, strain.kilograms) }

spec fn is_broken_by(cause: Cause, strain: Strain) -> Bool {
  (cause == :snapped and strain.kilograms > pull_limit(strain.piece.kind))
    or (cause == :buckled and strain.kilograms < -push_limit(strain.piece))
}

spec fn true_limit(strain: Strain) -> Int {
  if strain.kilograms < 0 { push_limit(strain.piece) } else { pull_limit(strain.piece.kind) }
}

// This compares the exact shares of the limits, and not the rounded percentages.
spec fn is_hardest_worked(strains: [Strain], at: Size) -> Bool {
  every other_at, other in strains {
    lead = strains[at].kilograms.abs() * true_limit(other)
      - other.kilograms.abs() * true_limit(strains[at])
    lead > 0 or (lead == 0 and at <= other_at)
  }
}

spec fn has_true_percent(strain: Strain) -> Bool {
  limit = true_limit(strain)
  (strain.percent - 1) * limit < 100 * strain.kilograms.abs() <= strain.percent * limit
}

fn unstable(standing: [Piece], failure: Failure) -> Verdict {
  Verdict { strains: standing.map(piece => Strain { piece }), failure }
}

fn strain_under(piece: Piece, force: F64) -> Strain {
  claim result.piece == piece and (result.percent <= 100) == is_bearable(result)
  claim force.round().to_int() == result.kilograms and has_true_percent(result)

  kilograms = force.round().to_int() else panic("a frame that stands has finite forces")
  Strain {
    piece,
    kilograms,
    percent: (kilograms.abs() * 100).ceil_div(limit_for(piece, kilograms)),
  }
}

fn limit_for(piece: Piece, kilograms: Int) -> Int {
  if kilograms < 0 { push_limit(piece) } else { pull_limit(piece.kind) }
}

pub fn Strain.limit(self) -> Int { limit_for(@piece, @kilograms) }

// Which piece gave way first also depends on the stage before, so that's left to `first_to_break`.
fn furthest_over(strains: [Strain]) -> Failure? {
  claim (result is none) == every strain in strains { is_bearable(strain) }
  claim if result is some(failure) {
    any at, worst in strains {
      worst.piece == failure.piece
        and is_broken_by(failure.cause, worst)
        and is_hardest_worked(strains, at)
    }
  }

  if strains.all(strain => strain.kilograms.abs() <= strain.limit()) { return none }
  var worst: Size = 0
  for at, strain in strains {
    invariant worst < max(at, 1) and is_hardest_worked(strains[..max(at, 1)], worst)

    if strain.is_worked_harder_than(strains[worst]) { worst = at }
  }

  prove every other in strains { is_bearable(other) or not is_bearable(strains[worst]) } by {
    harder_than_overloaded(strains[worst], other)
  }

  breaking_of(strains[worst])
}

proof fn harder_than_overloaded(worst: Strain, other: Strain) {
  require worst.kilograms.abs() * true_limit(other) >= other.kilograms.abs() * true_limit(worst)
  claim is_bearable(other) or not is_bearable(worst)
}

fn Strain.is_worked_harder_than(self, other: Strain) -> Bool {
  @kilograms.abs() * other.limit() > other.kilograms.abs() * @limit()
}

fn breaking_of(strain: Strain) -> Failure {
  Failure { piece: strain.piece, cause: if strain.kilograms < 0 { :buckled } else { :snapped } }
}

// The loads change steadily from one stage to the next, over this many moments.
const moments = 1000

// The piece broke in the way that's said, and no other was past its limit any sooner.
pub spec fn broke_first(failure: Failure, before: Verdict, after: Verdict) -> Bool {
  any named in after.strains {
    named.piece == failure.piece
      and is_broken_by(failure.cause, named)
      and every other in after.strains { is_no_sooner(before, other, named) }
  }
}

spec fn is_no_sooner(before: Verdict, other: Strain, named: Strain) -> Bool {
  every moment in 0..=moments {
    if is_over_at(moment, before, other) { is_over_at(moment, before, named) }
  }
}

spec fn is_over_at(moment: Int, before: Verdict, after: Strain) -> Bool {
  load = before.strain_on(after.piece).kilograms * (moments - moment) + after.kilograms * moment
  not (-push_limit(after.piece) * moments <= load <= pull_limit(after.piece.kind) * moments)
}

// The piece that gives way first, on the way from a stage that held to one that's overloaded.
pub fn first_to_break(before: Verdict, after: Verdict) -> Failure {
  proved require every strain in before.strains { is_bearable(strain) }
  proved require any strain in after.strains { not is_bearable(strain) }
  claim broke_first(result, before, after)

  overloaded = after.strains.filter(strain => strain.kilograms.abs() > strain.limit())
  first = overloaded.min_by(strain => breaking_moment(before, strain))
    else panic("some piece is overloaded")

  prove after.strains.has(first) and is_broken_by(breaking_of(first).cause, first)
  prove every other in after.strains { is_no_sooner(before, other, first) } by {
    outlasts(before, other, first)
  }

  breaking_of(first)
}

// A piece that's within its limits at both stages is within them all the way between.
proof fn outlasts(before: Verdict, other: Strain, first: Strain) {
  require every strain in before.strains { is_bearable(strain) }
  require not is_bearable(first)
  require is_bearable(other) or breaking_moment(before, first) <= breaking_moment(before, other)
  claim is_no_sooner(before, other, first)
}

// The first moment at which a piece that ends up overloaded is past its limit.
fn breaking_moment(before: Verdict, after: Strain) -> Int {
  proved require every strain in before.strains { is_bearable(strain) }
  proved require not is_bearable(after)
  claim every moment in 0..=moments { is_over_at(moment, before, after) == (moment >= result) }

  earlier = before.strain_on(after.piece).kilograms
  start = if after.kilograms < 0 { -earlier } else { earlier }
  (after.limit() - start) * moments / (after.kilograms.abs() - start) + 1
}

pub fn Verdict.worst(self) -> Strain? { @strains.max_by(strain => strain.percent) }
pub fn Verdict.worst_percent(self) -> Int { @worst()?.percent else 0 }

// A loose frame is already moving, so it has no forces to report.
pub fn Verdict.is_loose(self) -> Bool { @failure?.cause is some(:swung | :slackened) }

pub fn Verdict.strain_on(self, piece: Piece) -> Strain {
  @strains.first_where(strain => strain.piece == piece) else Strain { piece }
}
