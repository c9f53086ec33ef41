// The gorge at dusk, and what's fixed to its rock.
import ../rules/gorge { Gorge, Zone, water_level }
import ../rules/piece { Point }
import ../rules/vector { Vector }
import ./camera { Camera, placed, spot, square }

pub view Backdrop(gorge: Gorge) {
  live camera = Camera(gorge)

  <defs>
    <linearGradient id="sky" gradientUnits="userSpaceOnUse" x1="0" y1="-300" x2="0" y2="130">
      <stop offset="0" stop-color="#0b1230"/>
      <stop offset="0.5" stop-color="#212a5c"/>
      <stop offset="0.78" stop-color="#55407a"/>
      <stop offset="1" stop-color="#c46a72"/>
    </linearGradient>
  </defs>
  <rect x="-300" y="-500" width="1400" height="900" fill="url(#sky)"/>
  for n in 0..70 {
    star = Vector { x: @camera.left + scatter(n) * @camera.width, y: 2.5 + scatter(n + 99) * 7.5 }
    <circle class="star" transform={placed(star)} r={0.3 + scatter(n + 7) * 0.6}/>
  }
  <path
    class="moon"
    transform={placed(Vector { x: @camera.left + @camera.width - 2.2, y: @camera.top - 1.4 })}
    d="M 0 -15 A 15 15 0 1 0 13 7.5 A 13.2 13.2 0 0 1 0 -15"
  />
  <path class="far-hills" d={hills(gorge, -3.1, 0.5)}/>
  <path class="near-hills" d={hills(gorge, -4.5, 0.52)}/>
}

// A number from 0 to 1 that looks random, and is the same every time.
fn scatter(n: Int) -> F64 { ((F64(n) * 12.9898).sin() * 43_758.545).floor_mod(1.0) }

// A ragged skyline, which is lowest in the middle of the gorge.
fn hills(gorge: Gorge, lowest: F64, slope: F64) -> Text {
  var path = "M -300 400"
  for x in -7..=gorge.span + 7 {
    from_middle = (F64(x) - F64(gorge.span) / 2.0).abs() * 20.0 / F64(gorge.span + 12)
    swell = (F64(x + gorge.span) * 0.9 + lowest * 2.0).sin() * 0.35
    y = lowest + from_middle * slope + swell + scatter(x + gorge.span) * 0.4
    path.add(" L {spot(Vector { x: F64(x), y })}")
  }

  path + " V 400 Z"
}

pub view Ground(gorge: Gorge) {
  for ring in gorge.rings key ring {
    if ring.y > 0 { <Mast top={ring}/> }
  }
  <Cliff/>
  <g transform="translate({F64(gorge.span) * square} 0) scale(-1 1)"><Cliff/></g>
  if gorge.pier is some(pier) { <Pier zone={pier}/> }
  if gorge.shipping_lane is some(lane) { <Ferry lane={lane}/> }
  for anchor in gorge.anchors key anchor {
    <rect
      class="anchor"
      transform={placed(Vector.at(anchor))}
      x="-7"
      y="-7"
      width="14"
      height="14"
      rx="3"
    />
  }
  for ring in gorge.rings key ring {
    <circle class="ring" transform={placed(Vector.at(ring))} r="6"/>
  }
}

// The near bank. The far one is its mirror image.
view Cliff() {
  <path
    class="pine"
    d="M -232 0 l 9 -20 h -5 l 8 -17 h -4 l 7 -19 l 7 19 h -4 l 8 17 h -5 l 9 20 Z M -254 0 l 8 -16 h -4 l 10 -24 l 10 24 h -4 l 8 16 Z"
    transform="translate(-12 0)"
  />
  <path
    class="rock"
    d="M -300 0 H 0 V 22 l -6 16 l 4 20 l 2 10 v 26 l -8 24 l 6 22 l -3 20 l 14 40 V 400 H -300 Z"
  />
  <path
    class="strata"
    d="M -240 34 l 90 6 l 60 -5 l 50 7 M -190 72 l 70 -4 l 84 10 M -240 104 l 60 7 l 70 -4 M -130 138 l 50 5 l 56 -4"
  />
  <path class="road" d="M -300 0 H 0"/>
}

view Pier(zone: Zone) {
  width = F64(zone.right - zone.left) * square

  <g transform={placed(Vector { x: F64(zone.left), y: F64(zone.top) })}>
    <path
      class="rock"
      d="M 0 0 H {width} l -3 30 l 4 26 l -2 30 l 12 40 V 320 H -10 V 126 l 12 -44 l -3 -36 l 4 -20 Z"
    />
    <path class="strata" d="M 14 30 l 40 4 M 30 62 l 36 -3"/>
  </g>
}

view Mast(top: Point) {
  <g class="mast" transform={placed(Vector.at(top))}>
    <path d="M -5 6 V {F64(top.y) * square} M 5 6 V {F64(top.y) * square}"/>
    <path d="M -5 0 {"l 10 10 l -10 10 ".repeat(max(top.y, 0) * 2)}"/>
  </g>
}

view Ferry(lane: Zone) {
  middle = F64(lane.left + lane.right) / 2.0

  <text class="lane" transform={placed(Vector { x: middle, y: -2.5 })}>
    "SHIPPING LANE · KEEP CLEAR"
  </text>
  <g transform={placed(Vector { x: middle, y: water_level })}>
    <path class="hull" d="M -62 -14 H 66 L 52 6 H -54 Z M -8 -52 h 13 v 14 h -13 Z"/>
    <path class="cabin" d="M -46 -14 v -14 h 18 v -11 h 50 v 11 h 20 v 14 Z"/>
    <path class="portholes" d="M -39 -21 H 38 M -21 -33 H 18"/>
  </g>
}

// This is drawn last, so that wreckage sinks behind it.
pub view River(gorge: Gorge) {
  <defs>
    <linearGradient id="water" x1="0" y1="0" x2="0" y2="1">
      <stop offset="0" stop-color="#3b3f7c" stop-opacity="0.88"/>
      <stop offset="0.45" stop-color="#111a3c"/>
    </linearGradient>
  </defs>
  <rect x="-300" y={-water_level * square} width="1400" height="160" fill="url(#water)"/>
  for n in 0..30 {
    x = scatter(n + 31) * F64(gorge.span + 12) - 6.0
    ripple = Vector { x, y: water_level - 0.1 - scatter(n + 63) * 2.4 }
    <path class="ripple" d="M {spot(ripple)} h {10 + n}"/>
  }
}
