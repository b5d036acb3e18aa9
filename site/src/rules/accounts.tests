import ./paper { Slip }
import ./powder { Speck }

test "each figure is counted in its own place" {
  var workshop = Workshop()
  for k in 0..10 {
    workshop.puff(Speck { ink: :pink, charge: 5, grip: 1, x: k % 5 * 256, y: 0 })
    if k < 5 { workshop.land(0) }
  }

  workshop.drop_in_tray(0)
  workshop.set_plate_charge(4, 24)
  for cell in 0..2 { workshop.set_paper_charge(cell, 30) }
  workshop.transfer()
  workshop.fix(0, Slip {}, :player)

  counted = of(workshop)
  places = [counted.plate, counted.air, counted.paper, counted.tray]
  expect places.map(place => (place.powder.total(), place.charge))
    == [(3, 9), (4, -20), (2, 50), (1, -5)]
  expect counted.puffed.total() == 10 and counted.earth == -34
}
