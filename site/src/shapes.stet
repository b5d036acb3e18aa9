// What the pens draw: the choice of shape, and the words for Letters.
import ./art/figure { Form }
import ./art/lettering
import ./controls

pub table Shape | label: Str {
  freehand      | "Freehand"
  line          | "Line"
  box           | "Box"
  oval          | "Oval"
  letters       | "Letters"
}

pub var shape = Shape.freehand
var is_filled = false
var typed = ""

// What a drag would draw when it's let go. It's none for Freehand, and for words that are refused.
pub live form = match @shape {
  :freehand => none
  :line => some(Form.line)
  :box => if @is_filled { :filled_box } else { :box }
  :oval => if @is_filled { :filled_oval } else { :oval }
  :letters => lettering.wording_of(@typed).map(wording => Form.letters(wording))
}

// Anyone who chooses Letters is about to type, and their keys mustn't be taken for shortcuts.
fn choose(chosen: Shape) {
  @shape = chosen
  controls.pick_up_pen()
  if chosen == :letters { Window.focus("words") }
}

pub view Shapes() {
  refusal = lettering.refusal_of(@typed)

  <section class="shapes" aria-label="What the pens draw">
    for choice in Shape.all {
      <button class="small" aria-pressed={@shape == choice} on.click={choose(choice)}>
        {choice.label}
      </button>
      if choice == :oval {
        <label><input type="checkbox" checked={edit @is_filled}/>"Filled"</label>
      }
    }
    <input
      id="words"
      aria-label="Words to letter"
      placeholder="Words to letter"
      autocomplete="off"
      autocapitalize="characters"
      spellcheck="false"
      aria-invalid={refusal is not none}
      aria-describedby="refusal"
      value={edit @typed}
    />
    <small id="refusal" role="status" class="danger">{refusal else ""}</small>
  </section>
}
