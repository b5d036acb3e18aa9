// The heap in the waste tray. The workshop counts what's in it, and this remembers the order.
import ../rules/powder { Ink, Tally }

pub const specks_per_layer = 4000
pub const layer_count = 40

// `layers` has the main ink of each of the latest layers, from the top down. `buried` counts all
// that's below the top one.
pub type Heap {
  pub readonly layers: [Ink; layer_count] = [:soot; layer_count],
  buried: Tally = Tally(),
}

pub fn Heap.new() -> Heap { Heap {} }

// The top layer takes the color of whatever has fallen most since it was begun.
pub fn Heap.follow(edit self, tray: Tally) {
  fallen = tray.total() - @buried.total()
  if fallen == 0 { return }
  commonest = Ink.all.max_by(ink => tray.count(ink) - @buried.count(ink)) else return
  @layers[0] = commonest
  for _ in 0..min(fallen / specks_per_layer, layer_count) {
    for k in reverse 1..layer_count { @layers[k] = @layers[k - 1] }
    @buried = tray
  }
}
