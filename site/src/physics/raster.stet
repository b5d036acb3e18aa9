// A rectangle of numbers, row by row, that can be blurred or draped.

pub type Raster {
  pub readonly columns: Size,
  pub readonly rows: Size,
  pub values: List<F64>,
  scratch: List<F64>,
}

pub fn Raster.new(columns: Size, rows: Size) -> Raster {
  size = columns * rows
  Raster { columns, rows, values: List.filled(size, 0.0), scratch: List.filled(size, 0.0) }
}

// Replaces each value by the mean of the square around it, counting zeros beyond the edges.
pub fn Raster.blur(edit self, radius: Size) {
  blur_and_turn(@values, edit @scratch, @columns, @rows, radius)
  blur_and_turn(@scratch, edit @values, @rows, @columns, radius)
}

// Blurs along each row, and writes it as a column, so that a second call does the other direction.
fn blur_and_turn(from: List<F64>, edit to: List<F64>, length: Size, lines: Size, radius: Size) {
  share = 1.0 / F64(2 * radius + 1)
  for line in 0..lines {
    start = line * length
    var sum = 0.0
    for k in 0..radius { sum += from[start + k] }
    for k in 0..length {
      if k + radius < length { sum += from[start + k + radius] }
      to[k * lines + line] = sum * share
      if k >= radius { sum -= from[start + k - radius] }
    }
  }
}

// Hangs a tent from each value: all around it, the others are raised to its height less their
// distance from it. Distances are measured in straight and diagonal steps.
pub fn Raster.drape(edit self) {
  diagonal = 1.4

  // Each pass carries the heights down and to the right, and then turns the raster around.
  for _ in 0..2 {
    for row in 0..@rows {
      for column in 0..@columns {
        index = row * @columns + column
        above = index - @columns
        var height = @values[index]
        if column > 0 { height = max(height, @values[index - 1] - 1.0) }
        if row > 0 { height = max(height, @values[above] - 1.0) }
        if row > 0 and column > 0 { height = max(height, @values[above - 1] - diagonal) }
        if row > 0 and column < @columns - 1 { height = max(height, @values[above + 1] - diagonal) }
        @values[index] = height
      }
    }

    @values.reverse()
  }
}

// How fast the values rise to the right of this one. It's zero at the sides.
pub fn Raster.slope_across(self, index: Size) -> F64 {
  column = index % @columns
  if column == 0 or column == @columns - 1 { return 0.0 }
  (@values[index + 1] - @values[index - 1]) / 2.0
}

// How fast the values rise below this one. It's zero at the top and the bottom.
pub fn Raster.slope_down(self, index: Size) -> F64 {
  if index < @columns or index + @columns >= @values.size { return 0.0 }
  (@values[index + @columns] - @values[index - @columns]) / 2.0
}
