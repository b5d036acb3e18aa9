// The powder that's already on a stamp keeps its paper from lying flat on the plate.
//
// A solid print holds the paper up as a pole holds up a tent. The roller's pull is weak across the
// gap beside it, so a later color stays on the plate there, and leaves a halo. Fog and fine lines
// just sink into the paper.
import ../rules/paper { Impression, Slip, Stamp }
import ../rules/plate
import ./raster { Raster }

// The paper comes down this many cells from a pole, which stands two cells inside a print's edge.
const tent_reach = 9.0
const gap_per_cell = 0.14

// A print starts to lift the paper when this share of the cells around have powder, and is a whole
// pole at the second share.
const thin_share = 0.55
const solid_share = 0.85

// Thick powder also insulates, so a stamp can only take so much.
const gap_per_speck = 0.025

// The gap over each cell of the plate, when the stamp is laid on it with this slip. A gap of 1.0
// halves the roller's charge.
pub fn gaps(sheet: [Impression], stamp: Stamp, slip: Slip) -> List<F64> {
  var thickness = specks_over(sheet, stamp, slip)
  tent = tent_over(thickness)
  thickness.blur(1)
  bare = bare_paper(thickness)
  List.filled_by(plate.cell_count, cell => {
    lift = if bare[cell] { tent.values[cell] } else { 0.0 }
    lift * gap_per_cell + thickness.values[cell] * gap_per_speck
  })
}

// How many fixed specks lie over each cell. The paper slips differently at each pressing, so they
// aren't quite over the cells that they came from.
fn specks_over(sheet: [Impression], stamp: Stamp, slip: Slip) -> Raster {
  var counts = Raster(plate.columns, plate.rows)
  for impression in sheet {
    if impression.stamp != stamp { continue }
    (right, down) = (impression.slip.right - slip.right, impression.slip.down - slip.down)
    for speck in impression.specks {
      x = plate.X.of(speck.x + right) else continue
      y = plate.Y.of(speck.y + down) else continue
      if plate.cell_at(x, y) is some(cell) { counts.values[cell] += 1.0 }
    }
  }

  counts
}

// How many cells the paper has still to go before it touches the plate.
fn tent_over(specks: Raster) -> Raster {
  var tent = copy specks
  for edit value in tent.values { value = min(value, 1.0) }
  tent.blur(2)
  for edit value in tent.values {
    value = ((value - thin_share) / (solid_share - thin_share)).clamp(0.0, 1.0) * tent_reach
  }

  tent.drape()
  tent
}

// A print itself touches the plate, so it can be printed over. That goes for the pinholes in it
// too, but not for its outermost cell, where the powder slopes away. `thickness` has been blurred,
// so it only runs out two cells beyond that one.
fn bare_paper(thickness: Raster) -> List<Bool> {
  var clear = copy thickness
  for edit value in clear.values {
    value = if value < 0.01 { 1.0 } else { 0.0 }
  }

  clear.blur(2)
  clear.values.map(share => share > 0.01)
}
