// A small picture of a plan, to tell it from others in a list.
import ../rules/gorge { Gorge }
import ../rules/plan { Plan }
import ./camera { Camera, line_of, square }

pub view Thumbnail(gorge: Gorge, plan: Plan) {
  <svg class="thumbnail" viewBox={Camera(gorge).view_box()} aria-hidden="true">
    for rock in gorge.rocks() key rock {
      <rect
        x={F64(rock.left) * square}
        y={F64(-rock.top) * square}
        width={F64(rock.right - rock.left) * square}
        height={F64(rock.top - rock.bottom) * square}
      />
    }
    for piece in plan.pieces() key piece { <path class={piece.kind.name} d={line_of(piece)}/> }
  </svg>
}
