test "a stroke passes through its points, in short marks with no gaps" {
  var sketch = Sketch()
  sketch.stroke([(10, 10, 1), (60, 90, 9), (140, 20, 2)])
  expect sketch.marks.any(
    mark => (mark.to.at - vec2(60, 90)).length() < 0.01 and mark.to.radius > 8.9
  )
  expect sketch.marks.all(mark => (mark.to.at - mark.from.at).length() <= longest_mark)
  for k in 1..sketch.marks.size {
    expect (sketch.marks[k].from.at - sketch.marks[k - 1].to.at).length() < 0.01
  }
}

test "a mirror repeats each mark on the other side, with the same pen" {
  var sketch = Sketch()
  sketch.pick_up(:light)
  sketch.disc(vec2(30, 50), 2)
  sketch.pick_up(:charge)
  sketch.mirror()
  expect sketch.marks.map(mark => (mark.pen, mark.to.at))
    == [(Pen.light, vec2(30, 50)), (Pen.light, vec2(130, 50))]
}
