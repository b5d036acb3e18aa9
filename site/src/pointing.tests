// That the pointer meets what's shown under it, whatever the window's size.
import test_tabs { BrowserTab, css }
import ./helpers { glows, is_bare_plate, open_studio, put_tool_away, redraw }

with test_tabs

// These are pixels of the canvas.
fn drag_across(tab: BrowserTab, from: (F64, F64), to: (F64, F64)) {
  tab.point_at(css("canvas"), from.0, from.1)
  tab.pointer_down()
  tab.point_at(css("canvas"), to.0, to.1)
  tab.pointer_up()
  put_tool_away(tab)
}

test "at 888 by 900, a drag across the plate draws a line under the pointer" {
  set_time_limit(5m)
  tab = open_studio()
  tab.resize(888, 900)
  redraw(tab)
  canvas = tab.bounding_box(css("canvas"))
  (x, y) = (286.0 - canvas.x, 360.0 - canvas.y)
  expect is_bare_plate(tab.color_at(css("canvas"), x, y))
  drag_across(tab, (x - 57.0, y), (x + 57.0, y))
  redraw(tab)
  expect glows(tab.color_at(css("canvas"), x, y))
}
