// The line under the title. It explains the job that's under way, or else suggests the next step.
import ./dusting { Dusting }
import ./rules/workshop { Workshop }
import ./studio { Studio }

pub fn of(studio: Studio) -> Text {
  job = studio.queue.job() else return suggestion(studio.workshop, studio.dusting)
  match job {
    :charge_plate => "A corona wire sprays the whole plate with positive charge."
    :lay(_) => "The wire sprays charge through the stencil, and takes none away."
    :draw(_) => "One pen lays charge down, and the other's light drains it away."
    :set_up(_) | :move_to(_) | :dust =>
      "Specks rush to the edges first, and cancel the charge that drew them."
    :press(_) if studio.queue.is_called_off() =>
      "The pressing was called off, and the stamp goes back as it was."
    :press(_) => "A speck jumps only if the paper's pull beats the plate's hold."
    :wipe => "A wipe never gets it all, and what's left prints as a ghost."
    :admire | :new_sheet => "This sheet goes in the album."
  }
}

fn suggestion(workshop: Workshop, last_dusting: Dusting) -> Text {
  charge = dusting.drawn_charge(workshop)
  canceled = workshop.on_plate.sum(speck => Int(speck.charge))
  if charge == 0 { return "Your turn. Draw on the plate with the charge pen." }
  if canceled * 3 < charge and not last_dusting.covers(charge) {
    return "Pick a color and dust the plate, or wipe it to draw afresh."
  }

  "Press it onto the marked stamp. Click another to move the mark."
}
