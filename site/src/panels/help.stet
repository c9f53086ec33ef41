// The button that explains the game, and its dialog.
import icons { Icon }
import widgets/dialog
import widgets/shortcuts
import ../state/commands
import ./shield

pub view Help() {
  var is_open = false

  <button
    class="ghost icon"
    aria-label="How to play"
    data-tip="How to play"
    on.click={@is_open = true}
  >
    <Icon name={icons.circle_help}/>
  </button>
  if @is_open {
    <dialog.Dialog
      class="help"
      aria-label="Instructions"
      on.click={shield.raise(event)}
      on.close={@is_open = false}
    >
      <header>
        <h2>"The building is the test"</h2>
        <button class="ghost icon" aria-label="Close" on.click={@is_open = false}>
          <Icon name={icons.x}/>
        </button>
      </header>
      <div class="parts">
        <Instructions/>
        <shortcuts.Sheet commands={commands.all}/>
      </div>
    </dialog.Dialog>
  }
}

view Instructions() {
  <ol>
    <li>
      <b>"Draw a truss. "</b>
      "Drag from dot to dot, starting at a green anchor. Every joint is a pin, so only triangles "
      "keep their shape. Steel along the road becomes deck. The arrow keys and Enter draw too."
    </li>
    <li>
      <b>"Test the span. "</b>
      "Test span sets up all of your steel at once, with no stays, and drives the crane across. "
      "If it fails, no order will save it. If it passes, the bridge still has to be built."
    </li>
    <li>
      <b>"Put it in order. "</b>
      "Click pieces with Number, or drag them in the list. New pieces go in at the list's gold "
      "line. A piece that sticks out can hold up itself, and nothing more."
    </li>
    <li>
      <b>"Mind the crane. "</b>
      "It crawls to the nearest spot that reaches both ends of the next beam, whether or not the "
      "deck will bear it."
    </li>
    <li>
      <b>"Add stays. "</b>
      "These cheap cables only pull. Tie one to a violet ring or any joint, with one end in "
      "reach. Each has to come down again, and there's no refund."
    </li>
    <li>
      <b>"Build. "</b>
      "Steel glows from blue to red with strain. Pause, and point at a piece to read its load, "
      "or pick it with the arrow keys. The bridge opens when the crane has crossed and driven home."
    </li>
    <li>
      <b>"Find spare steel. "</b>
      "At the result of a test or a build, Worst loads colors each piece by the most that it bore. "
      "Point at one or tap it to read that load. A click, Enter or a second tap goes to its stage."
    </li>
    <li>
      <b>"Move a joint. "</b>
      "With Move, take any dot where a piece ends to another dot, by a drag, two clicks or taps, "
      "or the arrow keys and Enter. Its pieces follow, and keep their numbers. Put it on another "
      "joint or an anchor to join them. Escape puts it back."
    </li>
    <li>
      <b>"Look closer. "</b>
      "Enlarge the picture with its + button, a pinch, or Ctrl and the wheel. Move about with its "
      "arrows, two fingers, the wheel, or Shift and the arrow keys."
    </li>
  </ol>
}
