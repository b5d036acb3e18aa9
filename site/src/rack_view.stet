// The rack's small pictures, from which the player lays a stencil or removes one.
import icons { Icon }
import widgets/dialog
import ./rack { Slot }
import ./rules/plate
import ./rules/stencil { Stencil }
import ./rules/workshop { full_charge }
import ./session

pub view RackView() {
  <section class="rack" aria-label="Rack">
    <h2>"Rack"</h2>
    <ul tabindex="-1">
      <li class="in-progress">
        <button
          class="plain lay"
          aria-label="Lay my drawing"
          data-tip="Lay your drawing on the plate again. A wipe keeps it here as a stencil"
          disabled={session.drawing.is_blank()}
          on.click={session.send(:lay_drawing)}
        >
          <Thumbnail stencil={session.drawing}/>
        </button>
        <small class="muted" aria-hidden="true">"My drawing"</small>
      </li>
      for slot in session.slots { <Racked slot={slot}/> }
    </ul>
  </section>
}

view Racked(slot: Slot) {
  <li>
    <button
      class="plain lay"
      aria-label="Lay stencil {slot.number}"
      data-tip="Lay stencil {slot.number} on the plate"
      on.click={session.send(:order([:lay(slot.stencil)]))}
    >
      <Thumbnail stencil={slot.stencil}/>
    </button>
    <small class="muted" aria-hidden="true">{slot.number}</small>
    <button
      class="ghost icon remove"
      aria-label="Remove stencil {slot.number}"
      on.click={await ask_to_remove(slot.number)}
    >
      <Icon name={icons.x}/>
    </button>
  </li>
}

fn ask_to_remove(number: Int) {
  is_sure = await dialog.confirm(
    "Remove stencil {number}?",
    detail: "It can't be brought back.",
    accept: "Remove",
    is_destructive: true,
  )

  if is_sure { session.send(:remove_stencil(number)) }
}

// It isn't drawn by the GPU, so it outlasts one that's lost.
view Thumbnail(stencil: Stencil) {
  <svg viewBox="0 0 160 200" aria-hidden="true">
    <path class="weak" d={path_over(stencil, 0)}/>
    <path d={path_over(stencil, full_charge / 2)}/>
  </svg>
}

// An SVG path that covers the cells with more than this charge, a run at a time.
fn path_over(stencil: Stencil, charge: Int) -> Text {
  var path = ""
  for row in 0..plate.rows {
    var run = 0
    for column in 0..=plate.columns {
      if column < plate.columns and stencil.at(row * plate.columns + column) > charge {
        run += 1
      } else if run > 0 {
        path.add("M{column - run} {row}h{run}v1h-{run}z")
        run = 0
      }
    }
  }

  path
}
