// The plan as it's drawn, with the number of its step on each piece.
import ../rules/piece { Piece, Point }
import ../rules/plan { Plan, removal }
import ../rules/pointing { tag_position }
import ../rules/vector { Vector }
import ./camera { line, placed }

// Pieces that aren't standing at the gold line are faint, and so are those of a joint that's
// `lifted`.
pub view Blueprint(plan: Plan, gold_line: Size, lifted: Point?, label_scale: F64) {
  live pieces = plan.pieces()

  so_far = plan.steps[..gold_line]

  for step in plan.steps key step {
    if step.job == :remove { continue }
    is_lifted = lifted is some(joint) and step.piece.ends_at(joint)
    <Drawn
      piece={step.piece}
      is_absent={is_lifted or not so_far.has(step) or so_far.has(removal(step.piece))}
    />
  }
  for at, step in plan.steps key step {
    if step.job == :remove { continue }
    until = plan.number_of(removal(step.piece)).map(end => "–{end}") else ""
    <g transform="{placed(tag_position(step.piece, @pieces))} scale({label_scale})">
      <Tag piece={step.piece} label="{at + 1}{until}" is_later={at >= gold_line}/>
    </g>
  }
}

view Drawn(piece: Piece, is_absent: Bool) {
  (from, to) = (Vector.at(piece.from), Vector.at(piece.to))

  <g class="drawn {piece.kind.name}" class.absent={is_absent}>
    <path d={line(from, to)}/>
    <circle transform={placed(from)} r="3"/>
    <circle transform={placed(to)} r="3"/>
  </g>
}

view Tag(piece: Piece, label: Str, is_later: Bool) {
  width = max(16, 6 * label.char_count() + 6)

  <g class="tag {piece.kind.name}" class.later={is_later}>
    <rect x={-width / 2} y="-8" width={width} height="16" rx="8"/>
    <text y="3.5">{label}</text>
  </g>
}
