// The two bars that sweep down the whole plate: a corona wire that charges it, and a wiper with a
// lamp that cleans it.
import shading { noise, vec2 }
import ../rules/plate { ticks_per_cell }
import ../rules/stencil { Stencil }
import ../rules/workshop { Workshop, full_charge }
import ./dice { Dice }

// The wiper goes on past the plate, to push its powder over the edge.
pub const wiper_rows = plate.rows + 12

// The lamp leaves this much of a strong charge trapped in the plate, as a ghost. It clears a weak
// one.
pub const trapped_charge = 4

// Specks that grip harder than this may slip under the wiper.
const wiper_strength = 90

// The wire is a little dirty, which leaves weaker streaks down the plate.
pub fn corona() -> Stencil {
  levels = List.filled_by(plate.columns, column => {
    dirt = noise(vec2(F32(column) * 0.45, 7)).powi(4) * 6
    (full_charge - dirt).round().to_int_clamped(0, full_charge)
  })

  Stencil.of(List.filled_by(plate.cell_count, cell => levels[cell % plate.columns]))
}

// Takes the wiper from one row down to another.
pub fn wipe_rows(edit workshop: Workshop, edit dice: Dice, from: Int, to: Int) {
  for cell in min(from, plate.rows) * plate.columns..min(to, plate.rows) * plate.columns {
    is_strong = workshop.plate_charges[cell] > 2 * trapped_charge
    workshop.set_plate_charge(cell, if is_strong { trapped_charge } else { 0 })
  }

  for index in reverse 0..workshop.on_plate.size {
    speck = workshop.on_plate[index]
    if not (from * ticks_per_cell <= speck.y < to * ticks_per_cell) { continue }
    if speck.grip <= wiper_strength or dice.chance(0.85) { workshop.dislodge(index) }
  }

  // The blade pushes the loose powder ahead of it.
  for index in 0..workshop.in_air.size {
    speck = workshop.in_air[index]
    if (from - 6) * ticks_per_cell <= speck.y < to * ticks_per_cell {
      workshop.drift(index, speck.x, to * ticks_per_cell + dice.between(0, 4 * ticks_per_cell))
    }
  }
}
