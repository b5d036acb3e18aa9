// How it works: a button, and the dialog that explains the flaws, the tools and the keys.
import icons { Icon }
import widgets/dialog
import widgets/shortcuts
import ./controls

pub view Help() {
  var is_open = false

  <button class="icon" aria-label="How it works" data-tip="How it works" on.click={@is_open = true}>
    <Icon name={icons.circle_help}/>
  </button>
  if @is_open {
    <dialog.Dialog aria-label="How it works" class="help" on.close={@is_open = false}>
      <header class="row">
        <h2>"A photocopier, taken apart"</h2>
        <button class="ghost icon end" aria-label="Close" on.click={@is_open = false}>
          <Icon name={icons.x}/>
        </button>
      </header>
      <div class="columns">
        <div class="wide">
          <p>
            "Draw in charge, dust it with powder, and press it onto a stamp. Then wipe the plate, "
            "and draw the next color. The flaws come for free:"
          </p>
          <ul>
            <li>
              <strong>"Hollow centers. "</strong>
              "The field only reaches the air at an edge. Turn the electrode up to fill solids in."
            </li>
            <li>
              <strong>"Halos. "</strong>
              "Earlier colors hold the paper off the plate, so a later one stops short of them. "
              "A strong pull narrows the gap."
            </li>
            <li>
              <strong>"Mottling. "</strong>
              "With a weak pull, the plate keeps whatever the paper's fibers don't quite touch."
            </li>
            <li>
              <strong>"Fading. "</strong>"Each pressing leaks a little of the plate's charge."
            </li>
            <li>
              <strong>"Ghosts. "</strong>
              "One wipe leaves trapped charge and stubborn specks. Wipe twice for a clean start."
            </li>
          </ul>
          <Stopping/>
          <Designing/>
        </div>
        <shortcuts.Sheet commands={controls.all_shortcuts}/>
      </div>
    </dialog.Dialog>
  }
}

view Stopping() {
  <h3>"The wrong stamp?"</h3>
  <p>
    "Stop, or Escape, calls off a pressing of yours, and drops any other jobs. The stamp goes back "
    "as it was, and the powder that it had taken goes in the tray. The plate keeps its charge, so "
    "dust it again and press the right one. Once the heat has flashed, the print is fixed, and "
    "it's too late. A pressing of hers always runs to its end."
  </p>
}

view Designing() {
  <h3>"Design a stamp as she does"</h3>
  <ul>
    <li>
      <strong>"Shapes and letters. "</strong>
      "Either pen drags out a line, a box, an oval, or the words that you've typed. Nothing changes "
      "until you let go, and Escape cancels. With the keys, hold Space on the desk and use the arrows."
    </li>
    <li>
      <strong>"Undo. "</strong>
      "It takes back up to 50 marks, but not past a pressing or a wipe, and not while there's a job."
    </li>
    <li>
      <strong>"The rack. "</strong>
      "Its first picture is your drawing, with no fading or ghosts, and a wipe keeps that as a "
      "stencil. Choose any picture to lay it on the plate."
    </li>
    <li>
      <strong>"The guide. "</strong>
      "Faint hatching shows where the marked stamp's colors lie, so that you can line up the next. "
      "It never prints."
    </li>
  </ul>
}
