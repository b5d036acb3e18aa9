// A button that opens a short guide.
import icons { Icon }
import widgets/dialog
import widgets/shortcuts
import ./controls

pub view Help() {
  var is_open = false

  <button class="icon" aria-label="How it works" data-tip="How it works" on.click={@is_open = true}>
    <Icon name={icons.circle_help}/>
  </button>
  if @is_open {
    <dialog.Dialog aria-label="How it works" class="help" on.close={@is_open = false}>
      <header class="row">
        <h2>"A photocopier, taken apart"</h2>
        <button class="ghost icon end" aria-label="Close" on.click={@is_open = false}>
          <Icon name={icons.x}/>
        </button>
      </header>
      <div class="columns">
        <div class="wide">
          <p>
            "Draw in charge, dust it with powder, and press it onto a stamp. Then wipe the plate, "
            "and draw the next color. The flaws come for free:"
          </p>
          <ul>
            <li>
              <strong>"Hollow centers. "</strong>
              "The field only reaches the air at an edge. Turn the electrode up to fill solids in."
            </li>
            <li>
              <strong>"Halos. "</strong>
              "Earlier colors hold the paper off the plate, so a later one stops short of them. "
              "A strong pull narrows the gap."
            </li>
            <li>
              <strong>"Mottling. "</strong>
              "With a weak pull, the plate keeps whatever the paper's fibers don't quite touch."
            </li>
            <li>
              <strong>"Fading. "</strong>"Each pressing leaks a little of the plate's charge."
            </li>
            <li>
              <strong>"Ghosts. "</strong>
              "One wipe leaves trapped charge and stubborn specks. Wipe twice for a clean start."
            </li>
          </ul>
        </div>
        <shortcuts.Sheet commands={controls.all_shortcuts}/>
      </div>
    </dialog.Dialog>
  }
}
