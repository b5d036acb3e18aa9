fn speck_at(column: Int, row: Int, ink: Ink = :pink) -> Speck {
  Speck {
    ink,
    charge: 5,
    grip: 10,
    x: column * plate.ticks_per_cell,
    y: row * plate.ticks_per_cell,
  }
}

test "charge comes from the earth, and light sends it back" {
  var workshop = Workshop()
  workshop.set_plate_charge(7, 20)
  expect workshop.earth == -20
  workshop.set_plate_charge(7, 3)
  expect workshop.earth == -3 and workshop.plate_charges.sum() == 3
}

test "a speck takes its charge from the air to the plate, and on to the tray" {
  var workshop = Workshop()
  workshop.puff(speck_at(1, 1, ink: :blue))
  workshop.drift(0, 512, 768)
  workshop.land(0)
  expect workshop.in_air.is_empty() and workshop.on_plate == [speck_at(2, 3, ink: :blue)]

  workshop.dislodge(0)
  workshop.drop_in_tray(0)
  expect workshop.on_plate.is_empty() and workshop.in_air.is_empty()
  expect workshop.tray.count(:blue) == 1 and workshop.tray.count(:pink) == 0
  expect workshop.tray.charge == -5 and workshop.earth == 5
}

fn put_on_plate(edit workshop: Workshop, speck: Speck) {
  workshop.puff(speck)
  workshop.land(workshop.in_air.size - 1)
}

// Puts a speck on the first cell, and presses it with a pull that's sure to win.
fn print_one(edit workshop: Workshop, stamp: Stamp, ink: Ink) {
  put_on_plate(edit workshop, speck_at(0, 0, ink: ink))
  workshop.set_paper_charge(0, 99)
  workshop.transfer()
  workshop.fix(stamp, Slip {}, :player)
}

test "a tie between the paper and the plate goes to the plate" {
  var workshop = Workshop()
  workshop.set_plate_charge(0, 10)
  put_on_plate(edit workshop, speck_at(0, 0))

  // The hold is 5 × 10 + 10, so a pull of 5 × 12 only matches it.
  workshop.set_paper_charge(0, 12)
  workshop.transfer()
  expect workshop.loose.is_empty() and workshop.on_plate.size == 1

  workshop.set_paper_charge(0, 13)
  workshop.transfer()
  expect workshop.loose == [speck_at(0, 0)] and workshop.on_plate.is_empty()
}

test "the paper pulls only on the specks under its charge" {
  var workshop = Workshop()
  put_on_plate(edit workshop, speck_at(3, 2))
  put_on_plate(edit workshop, speck_at(2, 3))
  workshop.set_paper_charge(2 * plate.columns + 3, 99)
  workshop.transfer()
  expect workshop.loose == [speck_at(3, 2)] and workshop.on_plate == [speck_at(2, 3)]
}

test "a finished sheet has each impression in order, and is still counted" {
  var workshop = Workshop()
  print_one(edit workshop, 4, :green)
  print_one(edit workshop, 1, :soot)
  sheet = workshop.finish_sheet()
  expect sheet.map(pressed => (Int(pressed.stamp), pressed.specks[0].ink))
    == [(4, Ink.green), (1, Ink.soot)]
  expect workshop.sheet.is_empty() and workshop.album.total() == 2 and workshop.album.charge == -10
}

test "loose powder is shed into the tray with its charge, and fixed powder stays" {
  var workshop = Workshop()
  print_one(edit workshop, 4, :green)
  printed = copy workshop.sheet
  put_on_plate(edit workshop, speck_at(0, 0, ink: :blue))
  put_on_plate(edit workshop, speck_at(1, 0))
  workshop.transfer()
  workshop.shed_loose()
  expect workshop.tray.count(:blue) == 1 and workshop.tray.total() == 1
  expect workshop.tray.charge == -5 and workshop.loose.is_empty()
  expect workshop.sheet == printed and workshop.on_plate == [speck_at(1, 0)]
}
