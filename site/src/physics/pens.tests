import shading { vec2 }
import ../helpers/studios { charge_at }

fn nib(x: F32, y: F32, radius: F32) -> Nib { Nib { at: vec2(x, y), radius } }

test "the light pen cuts a gap in a line of charge" {
  var workshop = Workshop()
  draw_line(edit workshop, :charge, nib(20, 50, 4), nib(100, 50, 4))
  expect charge_at(workshop, 60, 47) == full_charge and charge_at(workshop, 60, 45) == 0

  draw_line(edit workshop, :light, nib(60, 0, 3), nib(60, 99, 3))
  expect charge_at(workshop, 60, 50) == 0 and charge_at(workshop, 64, 50) == full_charge
}

test "a line that runs off one side of the plate doesn't come back on the other" {
  var workshop = Workshop()
  draw_line(edit workshop, :charge, nib(150, 50, 4), nib(900, 50, 4))
  expect charge_at(workshop, 159, 50) == full_charge and charge_at(workshop, 0, 51) == 0
}

test "a pen that widens without moving makes a disc of its final size" {
  var workshop = Workshop()
  draw_line(edit workshop, :charge, nib(50, 50, 0), nib(50, 50, 5))
  expect charge_at(workshop, 53, 50) == full_charge and charge_at(workshop, 56, 50) == 0
}
