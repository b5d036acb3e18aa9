// That the pointer meets what's shown under it, whatever the window's size.
import test_tabs { BrowserTab, css }
import ./helpers/looks { glows, is_bare_plate }
import ./helpers/pages { open_studio, put_tool_away, redraw }

with test_tabs

// These are pixels of the canvas.
fn drag_across(tab: BrowserTab, from: (F64, F64), to: (F64, F64)) {
  tab.point_at(css("canvas"), from.0, from.1)
  tab.pointer_down()
  tab.point_at(css("canvas"), to.0, to.1)
  tab.pointer_up()
  put_tool_away(tab)
}

test "at 888 by 900, a drag across the plate draws a line under the pointer" {
  set_time_limit(5m)
  tab = open_studio()
  tab.resize(888, 900)
  redraw(tab)
  canvas = tab.bounding_box(css("canvas"))
  (x, y) = (286.0 - canvas.x, 360.0 - canvas.y)
  expect is_bare_plate(tab.color_at(css("canvas"), x, y))
  drag_across(tab, (x - 57.0, y), (x + 57.0, y))
  redraw(tab)
  expect glows(tab.color_at(css("canvas"), x, y))
}

// Where the picture has the plate's middle, and the second stamp's middle and top left bracket, as
// shares of the canvas. These are worked out by hand, for a canvas of 526 by 426 cells, which is
// the shape at which the sheet moves.
data Places { plate: (F64, F64), stamp: (F64, F64), bracket: (F64, F64) }

const sheet_beside = Places { plate: (0.2, 0.465), stamp: (0.69, 0.373), bracket: (0.618, 0.2465) }
const sheet_below = Places { plate: (0.5, 0.27), stamp: (0.5, 0.714), bracket: (0.457, 0.629) }

fn expect_pointer_meets_picture(tab: BrowserTab, places: Places) {
  box = tab.bounding_box(css("canvas"))
  [plate, stamp, bracket] = [places.plate, places.stamp, places.bracket].map(((across, down)) => {
    (across * box.width, down * box.height)
  }) else panic("there are three places")

  drag_across(tab, (plate.0 - 30.0, plate.1), (plate.0 + 30.0, plate.1))
  drag_across(tab, stamp, stamp)
  redraw(tab)
  expect has_marker(tab, bracket)
  for (right, down) in [(-30.0, 0.0), (30.0, 0.0), (0.0, -2.0), (0.0, 2.0)] {
    expect glows(tab.color_at(css("canvas"), plate.0 + right, plate.1 + down))
  }

  // This leaves the plate bare and the third stamp marked, for the next size.
  for key in ["ctrl+z", "s"] { tab.press(key) }
  expect tab.is_disabled("Lay my drawing")
}

fn has_marker(tab: BrowserTab, near: (F64, F64)) -> Bool {
  [-1.0, 0.0, 1.0].any(down => {
    color = tab.color_at(css("canvas"), near.0, near.1 + down)
    color.r > 150 and color.b < 120
  })
}

// Tries the widths on both sides of where the sheet moves.
fn try_height(tab: BrowserTab, height: Int, pixel_ratio: F64) {
  tab.resize(970, height, pixel_ratio: pixel_ratio)
  box = tab.bounding_box(css("canvas"))
  narrower =
    (970.0 - box.width + box.height.round() * 526.0 / 426.0).floor().to_int_clamped(0, 2000)
  for (width, places) in [(narrower, sheet_below), (narrower + 1, sheet_beside)] {
    tab.resize(width, height, pixel_ratio: pixel_ratio)
    expect_pointer_meets_picture(tab, places)
  }
}

test "the pen and a click land on what's shown, on both sides of where the sheet moves" {
  set_time_limit(10m)
  tab = open_studio()
  (heights, pixel_ratio) = each(
    ([900, 960, 961, 962, 963, 964, 965][..], 1.0),
    ([966, 967, 968, 969, 970, 971][..], 1.0),
    ([900, 963, 968][..], 1.5),
    ([900, 963, 968][..], 2.0),
  )

  for height in heights { try_height(tab, height, pixel_ratio) }
}
