fn speck_at(column: Int, row: Int, ink: Ink = :pink) -> Speck {
  Speck {
    ink,
    charge: 5,
    grip: 10,
    x: column * plate.ticks_per_cell,
    y: row * plate.ticks_per_cell,
  }
}

test "charge comes from the earth, and light sends it back" {
  var workshop = Workshop()
  workshop.set_plate_charge(7, 20)
  expect workshop.earth == -20
  workshop.set_plate_charge(7, 3)
  expect workshop.earth == -3 and workshop.plate_charges.sum() == 3
}

test "a speck takes its charge from the air to the plate, and on to the tray" {
  var workshop = Workshop()
  workshop.puff(speck_at(1, 1, ink: :blue))
  workshop.drift(0, 512, 768)
  workshop.land(0)
  expect workshop.in_air.is_empty() and workshop.on_plate == [speck_at(2, 3, ink: :blue)]

  workshop.dislodge(0)
  workshop.drop_in_tray(0)
  expect workshop.on_plate.is_empty() and workshop.in_air.is_empty()
  expect workshop.tray.count(:blue) == 1 and workshop.tray.count(:pink) == 0
  expect workshop.tray.charge == -5 and workshop.earth == 5
}
