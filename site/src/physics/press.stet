// The press. Whether a speck transfers is the workshop's rule, and all that the press decides is
// how much charge its roller lays on each part of the paper. The flaws in a print come from that.
import shading { noise, vec2 }
import ../rules/paper { Asker, Impression, Slip, Stamp }
import ../rules/plate { Cell }
import ../rules/workshop { PaperCharge, Workshop }
import ./dice { Dice }
import ./relief

// The roller's charge at the two ends of its dial. The plate's own is at most 24.
const weakest_roller = 24.0
const strongest_roller = 58.0

// The plate loses one part in this many of its charge each time that paper touches it.
const leaked_part = 12

const most_slip = 400.0

// One pressing of one stamp. `doses` is the charge that the roller will lay over each cell.
pub type Pressing { pub readonly stamp: Stamp, pub readonly slip: Slip, doses: List<PaperCharge> }

// `pull` is the roller's dial, from 0.0 to 1.0.
pub fn Pressing.new(workshop: Workshop, stamp: Stamp, pull: F64, edit dice: Dice) -> Pressing {
  strength = weakest_roller + (strongest_roller - weakest_roller) * pull
  roller_turn = dice.fraction() * 6.283
  slip = Slip { right: slide(edit dice), down: slide(edit dice) }
  gaps = relief.gaps(workshop.sheet, stamp, slip)
  doses = List.filled_by(plate.cell_count, cell => {
    contact = paper_contact(cell, stamp, roller_turn) / (1.0 + gaps[cell])
    PaperCharge((strength * contact).to_int_clamped(0, 99))
  })

  Pressing { stamp, slip, doses }
}

fn slide(edit dice: Dice) -> Int { dice.spread(most_slip).to_int_clamped(-999, 999) }

// The paper's fibers make a print mottled, and a roller that isn't quite round makes bands in it.
fn paper_contact(cell: Cell, stamp: Stamp, roller_turn: F64) -> F64 {
  at = vec2(F32(cell % plate.columns), F32(cell / plate.columns + stamp * plate.rows))
  fibers = F64(noise(at * vec2(0.22, 0.45)))
  0.86 + fibers * 0.2 + (F64(at.y) * 0.11 + roller_turn).sin() * 0.04
}

// Rolls from one row down to another.
pub fn Pressing.roll(self, edit workshop: Workshop, from: Int, to: Int) {
  if from == to { return }
  for cell in from * plate.columns..to * plate.columns {
    workshop.set_paper_charge(cell, @doses[cell])
  }

  workshop.transfer()
}

// Earths the paper and fixes its powder. The plate keeps most of its charge, so it can be dusted
// again for a fainter copy.
pub fn Pressing.finish(self, edit workshop: Workshop, asker: Asker) {
  claim workshop.is_paper_at_rest()
  claim workshop.sheet
    == old workshop.sheet
      + [Impression { stamp: @stamp, slip: @slip, specks: old workshop.loose, asker }]

  for cell in 0..plate.cell_count {
    charge = workshop.plate_charges[cell]
    workshop.set_paper_charge(cell, 0)
    workshop.set_plate_charge(cell, charge - charge.ceil_div(leaked_part))
  }

  workshop.fix(@stamp, @slip, asker)
}

// Earths the paper with no heat, so its powder falls off. The plate is left as it is.
pub fn abandon(edit workshop: Workshop) {
  claim workshop.is_paper_at_rest()

  for cell in 0..plate.cell_count { workshop.set_paper_charge(cell, 0) }
  workshop.shed_loose()
}
