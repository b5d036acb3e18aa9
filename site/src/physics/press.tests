import ../rules/powder { Speck }

// Puts three specks on each cell of these rows, over a full charge.
fn cover_rows(edit workshop: Workshop, from: Int, to: Int) {
  for cell in from * plate.columns..to * plate.columns {
    workshop.set_plate_charge(cell, 24)
    for k in 0..3 {
      (x, y) = (cell % plate.columns * 256, cell / plate.columns * 256)
      workshop.puff(Speck { ink: :blue, charge: 6, grip: 20 + k * 30, x, y })
      workshop.land(0)
    }
  }
}

// Returns the specks that were printed.
fn press(edit workshop: Workshop, stamp: Stamp, pull: F64) -> List<Speck> {
  var dice = Dice(1)
  pressing = Pressing(workshop, stamp, pull, edit dice)
  pressing.roll(edit workshop, 0, plate.rows)
  pressing.finish(edit workshop, :player)
  workshop.sheet[workshop.sheet.size - 1].specks
}

fn printed_at(pull: F64) -> Int {
  var workshop = Workshop()
  cover_rows(edit workshop, 0, 50)
  press(edit workshop, 0, pull).size
}

test "a weak pull prints nothing, a middling one prints some, and a strong one prints it all" {
  expect printed_at(0.0) == 0 and 8000 < printed_at(0.3) < 20_000 and printed_at(1.0) == 24_000
}

test "only the rows that the roller has passed are on the paper" {
  var workshop = Workshop(), dice = Dice(1)
  cover_rows(edit workshop, 0, 50)
  Pressing(workshop, 0, 1.0, edit dice).roll(edit workshop, 0, 20)
  expect workshop.loose.size == 20 * 160 * 3 and workshop.loose.all(speck => speck.y < 20 * 256)
}

test "a pressing earths the paper, and leaves the plate a little weaker" {
  var workshop = Workshop()
  cover_rows(edit workshop, 0, 1)
  _ = press(edit workshop, 0, 1.0)
  expect workshop.paper_charges.sum() == 0 and workshop.plate_charges[0] == 22
}

// How many specks print on the row just past a band that was printed on stamp 2.
fn printed_beside_band(stamp: Stamp) -> Int {
  var workshop = Workshop()
  cover_rows(edit workshop, 0, 20)
  _ = press(edit workshop, 2, 1.0)
  cover_rows(edit workshop, 21, 22)
  press(edit workshop, stamp, 0.5).size
}

test "an earlier color leaves a halo in the next, on its own stamp alone" {
  expect printed_beside_band(2) < printed_beside_band(3) * 2 / 3
}
