test "writing fills the space that was measured for it" {
  var sketch = Sketch()
  write(edit sketch, "MOTH", vec2(10, 20), 12, 1)
  ends = sketch.marks.flat_map(mark => [mark.from.at, mark.to.at])
  (low, high) = (ends.map(end => end.x).min() else 0, ends.map(end => end.x).max() else 0)
  expect low == 10 and (high - 10 - width_of("MOTH", 12)).abs() < 0.01
  expect ends.all(end => 20 <= end.y <= 32)
}

expect not can_write("moth")
