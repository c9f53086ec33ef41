// The lamps and fireworks for a bridge that has opened.
import ../rules/vector { Vector }
import ./camera { placed }

pub view Celebration(span: Int) {
  for x in 0..=span {
    <g class="lamp" transform={placed(Vector { x: F64(x) })} style.animation-delay="{x * 70}ms">
      <path d="M 0 -3 V -18"/>
      <circle cy="-20" r="2.5"/>
    </g>
  }
  for burst in 0..5 {
    middle = Vector { x: F64(span * burst) / 4.0, y: 3.4 + F64(burst % 2) * 0.9 }
    <g transform={placed(middle)} stroke="hsl({40 + burst * 145} 100% 72%)">
      <g class="firework" style.animation-delay="{burst * 3 % 5 * 350}ms">
        for ray in 0..16 {
          <path d="M 0 14 V 40" transform="rotate({F64(ray) * 22.5})"/>
        }
      </g>
    </g>
  }
}
