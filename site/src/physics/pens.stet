// The two pens. One sprays charge on the plate, and the other shines a light that lets it drain.
import shading { Vec2, mix, saturate }
import ../rules/plate { Cell }
import ../rules/stencil { Charges, Stencil }
import ../rules/workshop { PlateCharge, Workshop, full_charge }

pub type Pen = charge | light

// A cell's charge after it has had this amount of the pen. Going over a mark again leaves it as it
// was.
pub fn Pen.leaves(self, before: PlateCharge, amount: PlateCharge) -> PlateCharge {
  claim match self {
    :charge => result == if amount > before { amount } else { before }
    :light => result == if before + amount > 24 { 24 - amount } else { before }
  }

  match self {
    :charge => max(before, amount)
    :light => min(before, full_charge - amount)
  }
}

// Where a pen is, in cells from the plate's top left corner, and how wide a mark it makes there.
pub data Nib { at: Vec2, radius: F32 }

pub fn Nib.mix(self, other: Nib, share: F32) -> Nib {
  Nib { at: @at.mix(other.at, share), radius: mix(@radius, other.radius, share) }
}

// Draws a straight line with round ends.
pub fn draw_line(edit workshop: Workshop, pen: Pen, from: Nib, to: Nib) {
  trace(from, to, (cell, amount) => {
    workshop.set_plate_charge(cell, pen.leaves(workshop.plate_charges[cell], amount))
  })
}

// Gives each cell the amount of the pen that the stencil has there.
pub fn draw_through(edit workshop: Workshop, pen: Pen, stencil: Stencil) {
  claim every cell: Cell {
    workshop.plate_charges[cell] == pen.leaves(old workshop.plate_charges[cell], stencil.at(cell))
  }

  claim workshop.differs_only_in_plate_charge(old workshop)

  for cell in 0..plate.cell_count {
    workshop.set_plate_charge(cell, pen.leaves(workshop.plate_charges[cell], stencil.at(cell)))
  }
}

// Drawing through this is just like drawing each of the lines.
pub fn stencil_of(lines: [(Nib, Nib)]) -> Stencil {
  var amounts: Charges = List.filled(plate.cell_count, 0)
  for (from, to) in lines {
    trace(from, to, (cell, amount) => { amounts[cell] = max(amounts[cell], amount) })
  }

  Stencil.of(amounts)
}

// Calls `touch` for each cell of the plate that's near a line, with the amount that it gets.
fn trace(from: Nib, to: Nib, touch: fn(Cell, PlateCharge)) {
  reach = max(from.radius, to.radius) + 1
  (low, high) = (from.at.min(to.at) - reach, from.at.max(to.at) + reach)
  for row in low.y.to_int_clamped(0, plate.rows)..high.y.to_int_clamped(0, plate.rows) {
    for column in low.x.to_int_clamped(0, plate.columns)..high.x.to_int_clamped(0, plate.columns) {
      center = Vec2 { x: F32(column) + 0.5, y: F32(row) + 0.5 }
      touch(row * plate.columns + column, amount_for(coverage(center, from, to)))
    }
  }
}

// How much of the cell around `center` the line covers, from 0 to 1.
fn coverage(center: Vec2, from: Nib, to: Nib) -> F32 {
  span = to.at - from.at
  nearest = from.mix(to, saturate((center - from.at).dot(span) / max(span.length_squared(), 1e-6)))

  // A line that widens quickly reaches furthest from its end.
  saturate(max(nearest.depth_at(center), to.depth_at(center)) + 0.5)
}

fn Nib.depth_at(self, at: Vec2) -> F32 { @radius - (at - @at).length() }

// The amount of a pen that a cell gets, when this share of it is covered.
pub fn amount_for(covered: F32) -> PlateCharge {
  (covered * full_charge).round().to_int_clamped(0, full_charge)
}
