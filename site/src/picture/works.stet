// The bridge as it's being built or tested, glowing with strain.
import ../rules/gorge { water_level }
import ../rules/piece { Piece }
import ../rules/rod { Rod }
import ../rules/trial { Trial }
import ../rules/vector { Vector }
import ../rules/worst_loads { WorstLoad }
import ../state/desk
import ../state/framing
import ../state/picking
import ../state/playback
import ../state/showing { Phase }
import ../words/report { reading, worst_reading }
import ./camera { line, line_of, placed }
import ./celebration { Celebration }
import ./crawler { Crawler, Reach }

pub view Works(trial: Trial, phase: Phase) {
  moment = playback.moment else return

  for piece in playback.unbuilt key piece {
    <path class="unbuilt" d={line_of(piece)}/>
    if piece == playback.culprit { <path class="culprit" d={line_of(piece)}/> }
  }
  if playback.is_at_result and trial.outcome == :opened {
    <Celebration span={desk.gorge.span}/>
  } else if phase is :still | :running and trial.kind() == :build {
    <Reach crane={desk.gorge.crane} base={moment.crane.base}/>
  }
  <Rods rods={moment.rods} culprit={playback.culprit}/>
  <Crawler crane={desk.gorge.crane} pose={moment.crane}/>
  if moment.crane.base.y < water_level { <Splash sinking={moment.crane.base}/> }
  if phase == :still and moment.rods.first_where(rod => rod.piece == picking.labeled) is some(rod) {
    <Reading rod={rod} text={reading(trial, playback.stage, rod.piece)}/>
  }
}

// Every piece that stood, colored by its worst load. It's no one stage, so it has no crane or sag.
pub view WorstLoads(loads: Map<Piece, WorstLoad>) {
  live rods =
    loads.values().map(load => Rod.as_drawn(load.strain.piece, percent: load.strain.percent))

  <Rods rods={@rods} chosen={picking.worst_load?.strain.piece}/>
  if picking.worst_load is some(load) {
    <Reading rod={Rod.as_drawn(load.strain.piece)} text={worst_reading(desk.plan, load)}/>
  }
}

view Rods(rods: [Rod], culprit: Piece? = none, chosen: Piece? = none) {
  <filter id="blur" filterUnits="userSpaceOnUse" x="-240" y="-320" width="1200" height="560">
    <feGaussianBlur stdDeviation="5"/>
  </filter>
  <g class="glow" filter="url(#blur)">
    for at, rod in rods key at { <Glow rod={rod}/> }
  </g>
  for at, rod in rods key at {
    if rod.piece == culprit { <path class="culprit" d={line(rod.from, rod.to)}/> }
    if rod.piece == chosen { <path class="chosen" d={line(rod.from, rod.to)}/> }
    <Member rod={rod}/>
  }
}

// It's left behind with a piece that's out of view, so that it isn't taken for another's.
view Reading(rod: Rod, text: Str) {
  middle = rod.from.toward(rod.to, 0.5)
  is_seen = framing.camera.shows(middle) or rod.piece == picking.under_pen
  at = if is_seen { framing.viewport.callout_position(middle, text) } else { middle }

  <text class="callout reading" transform={placed(at)} y="26">{text}</text>
}

// Steel at rest is blue, and it warms through yellow to red as it nears its limit.
pub fn hue_for(percent: F64) -> Int {
  hue = if percent < 50.0 { 215.0 - percent * 3.2 } else { 55.0 - (percent - 50.0) * 1.1 }
  hue.round().to_int_clamped(0, 360)
}

view Glow(rod: Rod) {
  share = min(rod.percent / 100.0, 1.0)

  <path
    d={line(rod.from, rod.to)}
    stroke="hsl({hue_for(rod.percent)} 100% 55%)"
    stroke-width={(if rod.piece.is_stay() { 8.0 } else { 16.0 }) * share}
    opacity={rod.opacity}
  />
}

view Member(rod: Rod) {
  <g class="member {rod.piece.kind.name}" opacity={rod.opacity}>
    <path d={line(rod.from, rod.to)} stroke="hsl({hue_for(rod.percent)} 85% 70%)"/>
    <circle transform={placed(rod.from)} r="3"/>
    <circle transform={placed(rod.to)} r="3"/>
  </g>
}

// The spray goes by how deep the crane has sunk, and not by the clock, so it rewinds too.
view Splash(sinking: Vector) {
  age = min((water_level - sinking.y) / 1.8, 1.0)

  for drop in -8..=8 {
    height = (1.5 + (F64(drop) * 2.4).cos()) * 3.0 * age * (1.0 - age)
    at = Vector { x: sinking.x + F64(drop) * 0.25 * age, y: water_level + height }
    <circle class="spray" transform={placed(at)} r={5.0 * (1.0 - age)}/>
  }
}
