// A plan is a bridge together with the order of its assembly.
import json { Json }
import ./piece { Piece }

pub type Job = fit | remove
pub Job is Json

pub data Step { job: Job, piece: Piece }
pub Step is Json

pub fn fitting(piece: Piece) -> Step { Step { job: :fit, piece } }
pub fn removal(piece: Piece) -> Step { Step { job: :remove, piece } }

// A piece is paid for as it's fitted. Taking a stay down costs nothing, and refunds nothing.
pub fn Step.charge(self) -> Int {
  if @job == :fit { @piece.price() } else { 0 }
}

pub type Plan { pub readonly steps: List<Step> }
  // No piece is fitted twice, or removed twice.
  // allow(slow-guard): A plan is drawn by hand, so it stays small.
  claim every later in 0..@steps.size {
    every earlier in 0..later { @steps[earlier] != @steps[later] }
  }
  // Only stays are removed, and every stay is both fitted and removed.
  // allow(slow-guard): As above.
  claim every step in @steps {
    if step.piece.is_stay() {
      @steps.has(fitting(step.piece)) and @steps.has(removal(step.piece))
    } else {
      step.job == :fit
    }
  }
  // A stay goes up before it comes down.
  // allow(slow-guard): As above.
  claim every later in 0..@steps.size {
    every earlier in 0..later { @steps[earlier] != removal(@steps[later].piece) }
  }

pub Plan is Json

pub fn Plan.new() -> Plan { Plan { steps: [] } }

pub fn Plan.has(self, piece: Piece) -> Bool { @steps.has(fitting(piece)) }

// Steps are numbered from 1.
pub fn Plan.number_of(self, step: Step) -> Int? { @steps.find(step).map(at => at + 1) }

// All of the pieces, stays included, in the order that they're fitted.
pub fn Plan.pieces(self) -> List<Piece> {
  claim every piece: Piece { result.has(piece) == @has(piece) }
  claim every later in 0..result.size {
    every earlier in 0..later { result[earlier] != result[later] }
  }

  claim result.sum(piece => piece.price()) == @steps.sum(step => step.charge())

  var pieces = List<Piece>()
  for step in @steps {
    if step.job == :fit { pieces.push(step.piece) }
  }

  pieces
}

// The pieces of the finished span, in the order that they're fitted.
pub fn Plan.steel(self) -> List<Piece> {
  claim every piece: Piece { result.has(piece) == (@has(piece) and not piece.is_stay()) }

  @pieces().filter(piece => not piece.is_stay())
}

pub fn Plan.cost(self) -> Int {
  claim result == @pieces().sum(piece => piece.price())

  @steps.sum(step => step.charge())
}

// Fits a new piece after the first `at` steps. A new stay comes down at the very end.
pub fn Plan.add(edit self, piece: Piece, at: Size) {
  require at <= @steps.size
  proved require not @has(piece)
  claim @steps.size > old @steps.size and @steps[at] == fitting(piece)
  claim @cost() == old @cost() + piece.price()
  claim @steps.filter(step => step.piece != piece) == old @steps

  @steps.insert(at, fitting(piece))
  if piece.is_stay() { @steps.push(removal(piece)) }
}

pub fn Plan.erase(edit self, piece: Piece) {
  claim @steps == (old @steps).filter(step => step.piece != piece)

  @steps.retain(step => step.piece != piece)
}

// The same order of work, with `pieces[at]` as the piece of the step at `at`.
pub fn Plan.with_pieces(self, pieces: [Piece]) -> Plan {
  proved require pieces.size == @steps.size
  proved require every at, step in @steps { pieces[at].is_stay() == step.piece.is_stay() }
  proved require every at, step in @steps {
    every other_at, other in @steps {
      (pieces[at] == pieces[other_at]) == (step.piece == other.piece)
    }
  }

  claim result.steps.size == @steps.size
  claim every at, step in @steps {
    result.steps[at] == Step { job: step.job, piece: pieces[at] }
  }

  Plan { steps: List.filled_by(@steps.size, at => Step { job: @steps[at].job, piece: pieces[at] }) }
}

// Puts a step at another position. Returns false if a stay would come down before it went up.
pub fn Plan.reorder(edit self, from: Size, to: Size) -> Bool {
  require from < @steps.size and to < @steps.size
  claim if result { @steps[to] == old @steps[from] } else { identical(self, old self) }
  claim @steps.size == old @steps.size and @cost() == old @cost()
  claim is_permutation(@steps, old @steps)

  // The other steps keep their order, and steel can always be reordered.
  claim if result {
    @steps[..to] + @steps[to + 1..] == old (@steps[..from] + @steps[from + 1..])
  }

  claim result or @steps[from].piece.is_stay()

  // A step is only refused if it would pass the same stay's other step.
  claim result or any passed in min(from, to)..=max(from, to) {
    passed != from and @steps[passed].piece == @steps[from].piece
  }

  var steps = @steps
  steps.insert(to, steps.remove(from))
  if removes_too_soon(steps) { return false }
  prove every step: Step { steps.has(step) == @steps.has(step) }
  @steps = steps
  true
}

fn removes_too_soon(steps: [Step]) -> Bool {
  for at, step in steps {
    if steps[..at].has(removal(step.piece)) { return true }
  }

  false
}
