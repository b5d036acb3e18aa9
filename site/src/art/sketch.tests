test "a stroke passes through its points, in short segments with no gaps" {
  var sketch = Sketch()
  sketch.stroke([(10, 10, 1), (60, 90, 9), (140, 20, 2)])
  expect sketch.segments.any(
    segment => (segment.to.at - vec2(60, 90)).length() < 0.01 and segment.to.radius > 8.9
  )
  expect sketch.segments.all(
    segment => (segment.to.at - segment.from.at).length() <= longest_segment
  )
  for k in 1..sketch.segments.size {
    expect (sketch.segments[k].from.at - sketch.segments[k - 1].to.at).length() < 0.01
  }
}

test "a mirror repeats each segment on the other side, with the same pen" {
  var sketch = Sketch()
  sketch.pick_up(:light)
  sketch.disc(vec2(30, 50), 2)
  sketch.pick_up(:charge)
  sketch.mirror()
  expect sketch.segments.map(segment => (segment.pen, segment.to.at))
    == [(Pen.light, vec2(30, 50)), (Pen.light, vec2(130, 50))]
}
