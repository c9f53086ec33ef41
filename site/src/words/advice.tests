// Follows a snag's advice on plans that are drawn at random, to see that it can help.
import random
import ../rules/gorge { Gorge }
import ../rules/notation { read_plan }
import ../rules/piece { Piece, Point }
import ../rules/placement { grid_points, objection_to, steel_between }
import ../rules/samples { creek }
import ../rules/schedule { latest, schedule }
import ../rules/snag { snag_after }
import ../rules/span_test { test_span }

// Half of these begin with a whole deck. Most pieces start at the end of another.
fn scribble(gorge: Gorge, seed: u16) -> Plan {
  var rng = random.new(seed), plan = Plan()
  if rng.below(2) == 0 { plan = with_whole_deck(gorge, plan, 2) else plan }
  dots = grid_points(gorge)
  for _ in 0..=rng.below(40) {
    joints = plan.pieces().flat_map(piece => [piece.from, piece.to]) + gorge.anchors
    starts = if rng.below(16) == 0 { dots } else { joints }
    from = starts[rng.below(starts.size)]
    to = Point(from.x + rng.below(7) - 3, if rng.below(4) == 0 { from.y } else { rng.below(4) })
    drawn = if rng.below(8) == 0 {
      Piece.between(:stay, from, to)
    } else {
      steel_between(gorge, from, to)
    }

    if drawn is some(piece) and dots.has(to) and objection_to(piece, gorge, plan.pieces()) is none {
      plan.add(piece, rng.below(plan.steps.size + 1))
    }
  }

  plan
}

// Fills each gap with the shortest decks that the pen allows. It's none if steel is in the way.
fn with_whole_deck(gorge: Gorge, take plan: Plan, shortest: Int = 1) -> Plan? {
  var x = 0
  while x < gorge.span {
    decks = [shortest, 2, 3].filter_map(n => steel_between(gorge, Point(x, 0), Point(x + n, 0)))
    laid = plan.steel().first_where(piece => piece.kind == :deck and piece.from.x == x)
    deck = laid else try decks.first_where(it => objection_to(it, gorge, plan.pieces()) is none)
    if laid is none { plan.add(deck, plan.steps.size) }
    x = deck.to.x
  }

  plan
}

// Steel never comes down, so it does no harm to fit whichever piece the crane will take next.
fn can_be_renumbered(gorge: Gorge, plan: Plan, wanted: Piece) -> Bool {
  var done = Plan()
  while not done.has(wanted) {
    next = ([wanted][..] + plan.steel()).first_where(piece => can_come_next(gorge, done, piece))
    done.add(next else return false, done.steps.size)
  }

  true
}

fn can_come_next(gorge: Gorge, take done: Plan, piece: Piece) -> Bool {
  if done.has(piece) { return false }
  done.add(piece, done.steps.size)
  schedule(gorge, done).ending is not :snagged(_)
}

// All that a build's caption says under its headline. While drawing, it's the first part of this.
fn caption_for(gorge: Gorge, plan: Plan, snag: Snag) -> Text {
  "{snag_advice(plan, snag)} {diagnosis(test_span(gorge, plan).finding(), snag)}"
}

// Returns the caption, if the plan snags.
fn check_advice(seed: u16) -> Text? {
  gorge = creek()
  plan = scribble(gorge, seed)
  planned = schedule(gorge, plan)
  :snagged(reason) = planned.ending else return none
  at = latest(planned.stages).done
  (step, decked) = (plan.steps[at], try with_whole_deck(gorge, plan))
  caption = caption_for(gorge, plan, snag_after(gorge, plan, planned.stages, reason))
  says_redraw = ["Redraw", "Join"].any(words => caption.contains(words))
  says_wait =
    ["later number", "more deck", "the order", "already standing"].any(it => caption.contains(it))
  expect says_redraw != says_wait

  if not can_be_renumbered(gorge, decked, step.piece) { expect says_redraw }
  if can_be_renumbered(gorge, if reason == :out_of_reach { decked } else { plan }, step.piece) {
    expect says_wait
  }

  if caption.contains("later number") { expect at + 1 < plan.steps.size }
  caption
}

test "a snag is sent to the order or the deck just when that could get it done" (seed: u16) {
  _ = check_advice(seed)
}

test "that holds for thousands of plans, which meet every kind of advice" {
  set_time_limit(120s)
  captions = List.filled_by(6000, n => check_advice(u16(n))).filter_map(caption => caption)
  for words in [
    "can't reach it", "It depends on", "No steel joins it", "can be tied only", "It's tied to",
    "later number", "more deck", "Both ends of a stay",
  ] {
    expect captions.any(caption => caption.contains(words))
  }
}

fn advice_on_first_step(text: Str) -> Text {
  plan = read_plan(text)
  planned = schedule(creek(), plan)
  :snagged(reason) = planned.ending else return "It can be done."
  snag_advice(plan, snag_after(creek(), plan, planned.stages, reason))
}

test "a step that's held up by another piece's flaw names that piece" {
  // Neither beam 2 nor beam 3 is ever in reach, but only beam 3 leads to an anchor.
  expect advice_on_first_step(
    "beam 0,2 0,3; beam -3,3 0,3; beam 0,3 3,3; beam 3,3 2,0; deck 0,0 2,0"
  ).starts_with("It depends on beam 3, which the crane can't reach")
  expect advice_on_first_step("stay -1,4 1,1; beam 2,1 3,1; beam 1,1 2,1")
    .starts_with("It's tied to beam 3, which no steel joins to an anchor.")
}

test "no crossing calls a plan with pieces a blank sheet" (level: Level, seed: u16) {
  plan = scribble(level.gorge(), seed)
  expect plan.steps.is_empty() or not introduction(level, plan).contains("blank")
}
