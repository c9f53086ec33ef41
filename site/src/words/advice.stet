// What the player is told while drawing.
import ../rules/answers { starting_plan }
import ../rules/flaw { Flaw }
import ../rules/joint { Refusal }
import ../rules/levels { Level }
import ../rules/plan { Plan, Step }
import ../rules/snag { Snag }
import ../rules/span_test { Finding, Obstacle }
import ./names { capitalized, piece_name }

pub fn introduction(level: Level, plan: Plan) -> Text { brief(level, plan == starting_plan(level)) }

const how_to_draw = "Draw triangles outward from the green anchors, with a deck along the road. Pieces are fitted in the order that you draw them."

table brief(level: Level, has_starting_plan: Bool) -> Text {
  :mill_race   | true  => "The last engineer left a sound bridge, numbered in an unsound order. Every stage has to hold up the crane that's building it. Press Build, and see what happens."
  :mill_race   | false => "Every stage has to hold up the crane, so close each triangle before the crane rolls onto it. Once the bridge opens, see how much steel it can do without."
  :otter_gap   | true  => "A blank sheet. {how_to_draw}"
  :otter_gap   | false => how_to_draw
  :the_stack   | _     => "A heavier crane, and a rock halfway. The longer an arm grows, the harder it works its root, so get a foot down on the stack as soon as you can."
  :ferry_cut   | _     => "One pin can't hold an arm out, and nothing may hang below the deck. Hold the truss up with stays from the mast's ring until it lands on the far side."
  :ravens_leap | _     => "There's no mast here, only a ring in the ground. A stay needs height to pull from, so you'll have to raise that yourself."
  :long_water  | _     => "The long one. Move your stays outward as the deck grows, and mind the order that they come down in: the bridge has to stand without them."
}

pub fn snag_headline(plan: Plan, snag: Snag) -> Text {
  trouble = match snag.reason {
    :out_of_reach => "is out of the crane's reach"
    :unattached => "has nothing to hold on to"
  }

  "Step {plan.number_of(snag.step) else 0} {trouble}"
}

pub fn snag_advice(plan: Plan, snag: Snag) -> Text {
  if snag.flaw is some(flaw) { return what_to_redraw(plan, flaw) }
  match (snag.reason, snag.step.piece.is_stay()) {
    (:out_of_reach, false) => "The crane has to get both ends of a beam inside its circle, and it can only drive on deck. Lay more deck first."
    (:out_of_reach, true) => "The crane has to get one end of a stay inside its circle, and it can only drive on deck. Lay more deck first."
    (:unattached, false) =>
      "One end has to meet an anchor, or a beam that's already standing. Give it a later number."
    (:unattached, true) =>
      "Both ends of a stay have to meet a ring, an anchor, or a beam that's already standing."
  }
}

fn what_to_redraw(plan: Plan, flaw: Flaw) -> Text {
  match flaw {
    :beyond_reach =>
      "The crane can't reach it from anywhere on the road. Redraw it shorter, or nearer the road."
    :behind(link) => "It depends on {piece_name(plan, link)}, which the crane can't reach from anywhere on the road. Redraw that shorter, or nearer the road."
    :unjoined => "No steel joins it to an anchor. Join it to the rest, or erase it."
    :untied =>
      "A stay can be tied only where steel ends, or to a ring or an anchor. Redraw it, or erase it."
    :tied_to_unjoined(steel) => "It's tied to {piece_name(plan, steel)}, which no steel joins to an anchor. Join that to the rest, or erase the stay."
  }
}

pub fn refusal_headline(plan: Plan, refusal: Refusal) -> Text {
  "{capitalized(piece_name(plan, refusal.piece))} can't follow the joint there"
}

pub fn obstacle_headline(plan: Plan, obstacle: Obstacle) -> Text {
  match obstacle {
    :gap_in_deck => "The deck has a gap"
    :unjoined(piece) => "{capitalized(piece_name(plan, piece))} is joined to no anchor"
  }
}

pub fn obstacle_advice(obstacle: Obstacle) -> Str {
  match obstacle {
    :gap_in_deck => "Nothing was tested. Lay deck along the whole road, from bank to bank."
    :unjoined(_) =>
      "Nothing was tested. Join it to the rest with steel, or erase it. A stay doesn't count."
  }
}

// What the span's test adds to the caption of a build that has collapsed, or has met this snag.
pub fn diagnosis(finding: Finding, snag: Snag?) -> Str {
  match finding {
    :passes if snag?.flaw is not none => "The finished span passes the test."
    :passes => "The finished span passes the test, so look at the order and the stays."
    :fails => "The finished span fails the test too."
    :unfinished => "The span's deck isn't finished, so it can't be tested yet."
  }
}
