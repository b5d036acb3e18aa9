// Where a sheet's fixed powder is, and so what any picture of that sheet should show.
import test_tabs { TestColor }
import ../rules/paper { Impression }
import ../rules/powder { Ink }

// A speck where it lies on the paper, in ticks from where the stamp's first cell should be.
pub data Spot { stamp: Int, x: Int, y: Int, ink: Ink }

pub fn spots_of(impression: Impression) -> List<Spot> {
  (stamp, slip) = (impression.stamp, impression.slip)
  impression.specks.map(speck => {
    Spot { stamp, x: speck.x + slip.right, y: speck.y + slip.down, ink: speck.ink }
  })
}

// One ink from two pressings is mixed too, since it's darker where they overlap.
pub type Cover = bare | pure(pressing: Int, ink: Ink) | mixed

// What's on each cell of each stamp, and of its border.
pub type Inking { cells: List<Cover> }

fn index_of(stamp: Int, x: Int, y: Int) -> Int {
  (stamp * 216 + y.floor_div(256) + 8) * 176 + x.floor_div(256) + 8
}

pub fn Inking.new(sheet: [Impression]) -> Inking {
  var cells = List.filled(6 * 216 * 176, Cover.bare)
  for pressing, impression in sheet {
    for spot in spots_of(impression) {
      edit cell = cells[index_of(spot.stamp, spot.x, spot.y)]
      alone = Cover.pure(pressing, spot.ink)
      cell = if cell == :bare or cell == alone { alone } else { :mixed }
    }
  }

  Inking { cells }
}

// What's on a cell, if the eight around it have the same.
pub fn Inking.around(self, stamp: Int, x: Int, y: Int) -> Cover {
  index = index_of(stamp, x, y)
  is_even =
    [-177, -176, -175, -1, 1, 175, 176, 177].all(step => @cells[index + step] == @cells[index])
  if is_even { @cells[index] } else { :mixed }
}

// The specks that are in the midst of their own ink, with no other to mix with.
pub fn Inking.pure_spots(self, impression: Impression) -> List<Spot> {
  spots_of(impression).filter(spot => @around(spot.stamp, spot.x, spot.y) is :pure(_, _))
}

// What each ink looks like on the paper, by eye.
table look_of(ink: Ink) -> (Int, Int, Int) {
  :yellow => (245, 200, 40)
  :orange => (245, 110, 45)
  :pink   => (245, 90, 145)
  :green  => (35, 170, 130)
  :blue   => (50, 125, 200)
  :soot   => (45, 40, 50)
}

pub fn looks_like(color: TestColor, ink: Ink) -> Bool {
  (r, g, b) = look_of(ink)
  [color.r - r, color.g - g, color.b - b].all(difference => difference.abs() < 45)
}
