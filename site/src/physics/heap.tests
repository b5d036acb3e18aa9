import ../rules/powder { Speck }

fn drop(edit tray: Tally, ink: Ink, count: Int) {
  for _ in 0..count { tray.add(Speck { ink, charge: 4, grip: 1, x: 0, y: 0 }) }
}

test "newer powder lies on top of older" {
  var heap = Heap(), tray = Tally()
  drop(edit tray, :blue, specks_per_layer)
  heap.follow(tray)
  drop(edit tray, :green, 10)
  heap.follow(tray)
  expect heap.layers[0] == :green and heap.layers[1] == :blue
}
