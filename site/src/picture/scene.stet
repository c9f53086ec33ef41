// The whole picture.
import ../state/desk
import ./blueprint { Blueprint }
import ./camera { Camera }
import ./scenery { Backdrop, Ground, River }

pub view Scene() {
  live camera = Camera(desk.gorge)

  <svg id="scene" viewBox={@camera.view_box()} role="img" aria-label="The gorge">
    <Backdrop gorge={desk.gorge}/>
    <Ground gorge={desk.gorge}/>
    <Blueprint plan={desk.plan}/>
    <River gorge={desk.gorge}/>
  </svg>
}
