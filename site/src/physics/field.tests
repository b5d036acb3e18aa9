import ../helpers/studios { charged_square }

const middle = 100 * plate.columns + 80
const edge = 100 * plate.columns + 50

fn field_of(workshop: Workshop, electrode: F64) -> Field {
  var field = Field()
  field.update(workshop, electrode)
  field
}

test "a patch of charge attracts at its edge, not in its middle, and repels just outside" {
  attraction = field_of(charged_square(), 0.0).attraction.values
  expect attraction[edge] > 5.0 and attraction[middle].abs() < 0.01 and attraction[edge - 2] < -5.0
}

test "the electrode makes the middle attract too" {
  expect field_of(charged_square(), 1.0).attraction.values[middle] > 15.0
}

test "powder on the plate cancels the charge under it" {
  var workshop = charged_square()
  for _ in 0..4 {
    workshop.puff(Speck { ink: :blue, charge: 6, grip: 1, x: 50 * 256, y: 100 * 256 })
    workshop.land(0)
  }

  field = field_of(workshop, 0.0)
  expect field.net.values[edge] == 0.0 and field.attraction.values[edge] < 0.0
}

test "the lure slopes up toward the charge" {
  lure = field_of(charged_square(), 0.0).lure
  expect lure.slope_across(edge - 3) > 0.0 and lure.slope_down(132 * plate.columns + 80) < 0.0
}
