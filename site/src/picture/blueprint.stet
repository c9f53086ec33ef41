// The plan as it's drawn, with the number of its step on each piece.
import ../rules/piece { Piece }
import ../rules/plan { Plan, removal }
import ../rules/vector { Vector, middle_of }
import ./camera { line, placed }

pub view Blueprint(plan: Plan) {
  for step in plan.steps key step {
    if step.job == :fit { <Drawn piece={step.piece}/> }
  }
  for at, step in plan.steps key step {
    if step.job == :remove { continue }
    until = plan.steps.find(removal(step.piece)).map(end => "–{end + 1}") else ""
    <Tag piece={step.piece} label="{at + 1}{until}"/>
  }
}

view Drawn(piece: Piece) {
  (from, to) = (Vector.at(piece.from), Vector.at(piece.to))

  <g class="drawn {piece.kind.name}">
    <path d={line(from, to)}/>
    <circle transform={placed(from)} r="3"/>
    <circle transform={placed(to)} r="3"/>
  </g>
}

view Tag(piece: Piece, label: Str) {
  width = max(16, 6 * label.char_count() + 6)

  <g class="tag {piece.kind.name}" transform={placed(middle_of(piece))}>
    <rect x={-width / 2} y="-8" width={width} height="16" rx="8"/>
    <text y="3.5">{label}</text>
  </g>
}
