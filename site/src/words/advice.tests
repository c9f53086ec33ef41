// Follows a snag's advice on plans that are drawn at random, to see that it can help.
import random
import ../rules/gorge { Gorge }
import ../rules/piece { Piece, Point }
import ../rules/placement { objection_to, steel_between }
import ../rules/pointing { grid_points }
import ../rules/samples { creek }
import ../rules/schedule { latest, schedule }
import ../rules/span_test { test_span }

// Half of these begin with a whole deck. Most pieces start at the end of another.
fn scribble(gorge: Gorge, seed: u16) -> Plan {
  var rng = random.new(seed), plan = Plan()
  if rng.below(2) == 0 { plan = with_whole_deck(gorge, plan, 2) else plan }
  dots = grid_points(gorge)
  for _ in 0..=rng.below(24) {
    joints = plan.pieces().flat_map(piece => [piece.from, piece.to]) + gorge.anchors
    starts = if rng.below(8) == 0 { dots } else { joints }
    from = starts[rng.below(starts.size)]
    to = Point(from.x + rng.below(7) - 3, if rng.below(4) == 0 { from.y } else { rng.below(5) - 1 })
    drawn = if rng.below(8) == 0 {
      Piece.between(:stay, from, to)
    } else {
      steel_between(gorge, from, to)
    }

    if drawn is some(piece) and dots.has(to) and objection_to(piece, gorge, plan.pieces()) is none {
      plan.add(piece, rng.below(plan.steps.size + 1))
    }
  }

  plan
}

// Fills each gap with the shortest decks that the pen allows. It's none if steel is in the way.
fn with_whole_deck(gorge: Gorge, take plan: Plan, shortest: Int = 1) -> Plan? {
  var x = 0
  while x < gorge.span {
    decks = [shortest, 2, 3].filter_map(n => steel_between(gorge, Point(x, 0), Point(x + n, 0)))
    laid = plan.steel().first_where(piece => piece.kind == :deck and piece.from.x == x)
    deck = laid else try decks.first_where(it => objection_to(it, gorge, plan.pieces()) is none)
    if laid is none { plan.add(deck, plan.steps.size) }
    x = deck.to.x
  }

  plan
}

// Steel never comes down, so it does no harm to fit whichever piece the crane will take next.
fn can_be_renumbered(gorge: Gorge, plan: Plan, wanted: Piece) -> Bool {
  var done = Plan()
  while not done.has(wanted) {
    next = ([wanted][..] + plan.steel()).first_where(piece => can_come_next(gorge, done, piece))
    done.add(next else return false, done.steps.size)
  }

  true
}

fn can_come_next(gorge: Gorge, take done: Plan, piece: Piece) -> Bool {
  if done.has(piece) { return false }
  done.add(piece, done.steps.size)
  schedule(gorge, done).ending is not :snagged(_)
}

// All that a build's caption says under its headline. While drawing, it's the first part of this.
fn caption_for(gorge: Gorge, plan: Plan, step: Step, snag: Snag) -> Text {
  "{snag_advice(step, snag)} {diagnosis(test_span(gorge, plan).finding())}"
}

// Returns the caption, if the plan snags.
fn check_advice(seed: u16) -> Text? {
  gorge = creek()
  plan = scribble(gorge, seed)
  planned = schedule(gorge, plan)
  :snagged(snag) = planned.ending else return none
  at = latest(planned.stages).done
  (step, decked) = (plan.steps[at], try with_whole_deck(gorge, plan))
  caption = caption_for(gorge, plan, step, snag)
  says_redraw = ["Redraw", "Join"].any(words => caption.contains(words))
  says_wait =
    ["later number", "more deck", "the order", "already standing"].any(it => caption.contains(it))
  expect says_redraw != says_wait

  if not can_be_renumbered(gorge, decked, step.piece) { expect says_redraw }
  if can_be_renumbered(gorge, if snag == :out_of_reach { decked } else { plan }, step.piece) {
    expect says_wait
  }

  if caption.contains("later number") { expect at + 1 < plan.steps.size }
  caption
}

test "a snag is sent to the order or the deck just when that could get it done" (seed: u16) {
  _ = check_advice(seed)
}
