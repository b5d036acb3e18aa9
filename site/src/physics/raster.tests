test "a blur is the plain mean of the square around each value" (values: [u8; 20]) {
  var raster = Raster(5, 4)
  raster.values = values.map(value => F64(value))
  radius = each(0..=3)
  raster.blur(radius)
  for index, blurred in raster.values {
    var sum = 0.0
    for other, value in values {
      distance = max((other % 5 - index % 5).abs(), (other / 5 - index / 5).abs())
      if distance <= radius { sum += F64(value) }
    }

    expect (blurred - sum / F64((2 * radius + 1).pow(2))).abs() < 1e-9
  }
}

test "a tent slopes away from its pole on every side, and covers a shorter pole" {
  var raster = Raster(4, 3)
  (raster.values[5], raster.values[7]) = (5.0, 1.0)
  raster.drape()
  expect raster.values.map(height => height.to_fixed(1)).join(" ")
    == "3.6 4.0 3.6 2.6 4.0 5.0 4.0 3.0 3.6 4.0 3.6 2.6"
}
