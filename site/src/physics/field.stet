// The electric field just above the plate.
//
// The plate has an earthed metal back, and over the middle of a wide patch of charge nearly all the
// field runs straight down into that. Only where the charge differs from its surroundings does the
// field arch out into the air, and that's why powder finds the edges first. An electrode above the
// plate draws the field outward everywhere, so that solid patches fill in too.
import ../rules/plate { Cell }
import ../rules/powder { Speck }
import ../rules/workshop { Workshop }
import ./raster { Raster }

// A speck mostly feels the cells around it. This share of what it feels is from its own cell.
const own_share = 0.4

// `net` is the plate's charge less that of the powder on it, and `surroundings` is a wide blur of
// it. `attraction` is how hard a speck is drawn down onto each cell, or pushed off if it's
// negative. `lure` is a blur of the places that attract, and specks in the air climb its slopes.
pub type Field {
  pub readonly net: Raster,
  pub readonly surroundings: Raster,
  pub readonly attraction: Raster,
  pub readonly lure: Raster,
}

pub fn Field.new() -> Field {
  Field { net: blank(), surroundings: blank(), attraction: blank(), lure: blank() }
}

fn blank() -> Raster { Raster(plate.columns, plate.rows) }

// `electrode` runs from 0.0, when it's far away, to 1.0, when it's as close as it goes.
pub fn Field.update(edit self, workshop: Workshop, electrode: F64) {
  @measure(workshop)
  for cell in 0..plate.cell_count { @attraction.values[cell] = @net.values[cell] }
  @attraction.blur(1)
  for cell in 0..plate.cell_count { @surroundings.values[cell] = @attraction.values[cell] }
  @surroundings.blur(3)
  @surroundings.blur(4)

  screening = 1.0 - 0.8 * electrode.pow(1.4)
  for cell in 0..plate.cell_count {
    felt = @net.values[cell] * own_share + @attraction.values[cell] * (1.0 - own_share)
    @attraction.values[cell] = felt - screening * max(@surroundings.values[cell], 0.0)
    @lure.values[cell] = max(@attraction.values[cell] - 1.0, 0.0)
  }

  @lure.blur(2)
  @lure.blur(4)
}

fn Field.measure(edit self, workshop: Workshop) {
  for cell, charge in workshop.plate_charges { @net.values[cell] = F64(charge) }
  for speck in workshop.on_plate {
    if speck.cell() is some(cell) { @net.values[cell] -= F64(speck.charge) }
  }
}

// Allows for a speck that has just landed, so that others don't pile on before the next update.
pub fn Field.cancel(edit self, cell: Cell, speck: Speck) {
  @attraction.values[cell] -= F64(speck.charge) * (own_share + (1.0 - own_share) / 2.0)
}
