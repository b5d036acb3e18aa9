// What carries powder through the booth: drafts, the wake of a hand, and the specks' own repulsion.
// These change slowly from place to place, so they're kept on a coarse grid of nodes.
import shading { Vec2 }
import ../rules/plate { margin, ticks_per_cell }
import ../rules/powder { Speck }
import ./raster { Raster }

const cells_per_node = 4
const columns = (plate.columns + 2 * margin) / cells_per_node
const rows = (plate.rows + 2 * margin) / cells_per_node

// How fast specks leave a crowd, for each unit of slope in its charge.
const repulsion = 1.3
const fastest = 110.0

// Air flows along the contours of `stream`, so it swirls but never piles up. `wake` is the part of
// that which a hand has stirred. `crowd` is the charge in the air. Speeds are in cells a second.
pub type Wind {
  wake: Raster,
  stream: Raster,
  crowd: Raster,
  pub readonly rightward: List<F64>,
  pub readonly downward: List<F64>,
}

pub fn Wind.new() -> Wind {
  Wind {
    wake: Raster(columns, rows),
    stream: Raster(columns, rows),
    crowd: Raster(columns, rows),
    rightward: List.filled(columns * rows, 0.0),
    downward: List.filled(columns * rows, 0.0),
  }
}

pub const ticks_per_node = cells_per_node * ticks_per_cell

pub fn node_at(x: plate.X, y: plate.Y) -> Size {
  (y - plate.first_tick) / ticks_per_node * columns + (x - plate.first_tick) / ticks_per_node
}

fn place_of(node: Size) -> (F64, F64) {
  half = cells_per_node / 2 - margin
  (F64(node % columns * cells_per_node + half), F64(node / columns * cells_per_node + half))
}

// A hand that moves through the air leaves a pair of eddies, which carry powder after it.
pub fn Wind.stir(edit self, at: Vec2, moved: Vec2) {
  for node in 0..columns * rows {
    (x, y) = place_of(node)
    (across, down) = (x - F64(at.x), y - F64(at.y))
    nearness = max(1.0 - (across * across + down * down) / 900.0, 0.0)
    push = (F64(moved.x) * down - F64(moved.y) * across) * nearness * nearness
    @wake.values[node] = (@wake.values[node] + push * 0.3).clamp(-200.0, 200.0)
  }
}

pub fn Wind.update(edit self, in_air: [Speck], time: F64) {
  @crowd.values.fill(0.0)
  for speck in in_air {
    @crowd.values[node_at(speck.x, speck.y)] += F64(speck.charge)
  }

  @crowd.blur(1)
  @crowd.blur(1)

  for node in 0..columns * rows {
    (x, y) = place_of(node)
    @wake.values[node] *= 0.93
    @stream.values[node] = @wake.values[node] + draft(x, y, time)
  }

  for node in 0..columns * rows {
    rightward = @stream.slope_down(node) - @crowd.slope_across(node) * repulsion
    downward = -@stream.slope_across(node) - @crowd.slope_down(node) * repulsion
    @rightward[node] = rightward.clamp(-fastest, fastest)
    @downward[node] = downward.clamp(-fastest, fastest)
  }
}

// Large eddies and small ones, which wander and never quite repeat.
fn draft(x: F64, y: F64, time: F64) -> F64 {
  large = (x * 0.052 + time * 0.7).sin() * (y * 0.047 - time * 0.9).sin()
  small = (x * 0.1 + y * 0.09 - time * 1.3).sin() * (y * 0.12 - x * 0.08 - time * 1.7).sin()
  large * 130.0 + small * 45.0
}
