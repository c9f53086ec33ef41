// The crane.
import ../motion/pose { Pose }
import ../rules/gorge { Crane }
import ../rules/piece { meters_per_square }
import ../rules/vector { Vector }
import ./camera { line, placed, square }

pub view Crawler(crane: Crane, pose: Pose, opacity: F64 = 1.0) {
  facing = if pose.hook.x < 0.0 { -1.0 } else { 1.0 }
  tip = pose.boom_tip()
  boom = line(Vector { x: 0.3 * facing, y: 0.55 }, tip)

  <g class="crane" transform="{placed(pose.base)} rotate({pose.tilt})" opacity={opacity}>
    <path class="rope" d={line(Vector { x: -0.5 * facing, y: 1.3 }, tip)}/>
    <path class="boom" d={boom}/>
    <path class="lattice" d={boom}/>
    <path class="rope" d={line(tip, pose.hook + Vector { y: 0.25 })}/>
    <circle class="lamp" transform={placed(tip)} r="3"/>
    <path class="hook" transform={placed(pose.hook)} d="M 0 -11 v 6 a 3.5 3.5 0 1 1 -3.5 3.5"/>
    <g transform="scale({facing} 1)">
      <path class="gantry" d="M -24 -34 L -20 -52 L -6 -34"/>
      <path class="paint" d="M -26 -18 V -35 H 0 V -43 H 14 L 22 -30 V -18 Z"/>
      <rect class="ballast" x="-33" y="-34" width="9" height="16" rx="2"/>
      <path class="window" d="M 4 -39.5 H 12.5 L 18 -30 H 4 Z"/>
    </g>
    <text x={-11.0 * facing} y="-23">"{crane.tonnes} t"</text>
    <rect
      class="track"
      x="-27"
      y="-17"
      width="54"
      height="12"
      rx="6"
      stroke-dashoffset={-pose.base.x * square}
    />
    <path class="wheels" d="M -21 -11 H 22"/>
  </g>
}

pub view Reach(crane: Crane, base: Vector) {
  radius = F64(crane.reach_meters) / F64(meters_per_square) * square

  <g class="reach" transform={placed(base)}>
    <circle r={radius}/>
    <text y={-radius - 5.0}>"{crane.reach_meters} m reach"</text>
  </g>
}
