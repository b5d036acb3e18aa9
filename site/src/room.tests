// That there's room on the page for what has to be seen together.
import shading { Vec2, vec2 }
import test_tabs { BoundingBox, BrowserTab, becomes_true, css, wait }
import ./helpers/albums { open_album }
import ./helpers/looks { color_at, is_bare_plate, is_paper }
import ./helpers/pages { ask_her_back, drag, open_studio, pixel_of, put_tool_away, redraw }

with test_tabs

fn is_within(inner: BoundingBox, outer: BoundingBox) -> Bool {
  outer.x <= inner.x
    and outer.y <= inner.y
    and inner.x + inner.width <= outer.x + outer.width
    and inner.y + inner.height <= outer.y + outer.height
}

fn in_window(tab: BrowserTab, at: Vec2) -> (F64, F64) {
  (canvas, pixel) = (tab.bounding_box(css("canvas")), pixel_of(tab, at))
  (canvas.x + pixel.0, canvas.y + pixel.1)
}

fn plate_box(tab: BrowserTab) -> BoundingBox {
  (low, high) = (in_window(tab, vec2(0, 0)), in_window(tab, vec2(160, 200)))
  BoundingBox { x: low.0, y: low.1, width: high.0 - low.0, height: high.1 - low.1 }
}

// A touch screen has larger buttons.
test "a phone shows the whole plate, Undo, Dust all, Press and Wipe, however full the rack is" {
  set_time_limit(10m)
  tab = open_studio(has_touch: each(false, true))
  for k in 0..9 {
    drag(tab, vec2(20, 20), vec2(140, F32(k * 20)))
    tab.click("Wipe")
    wait(100ms)
    tab.click("Stop")
    wait(100ms)
  }

  tab.type("Words to letter", "Café")
  expect tab.count(css(".rack li")) == 10
  for (width, height) in [(390, 800), (844, 390)] {
    tab.resize(width, height)
    window = BoundingBox { x: 0.0, y: 0.0, width: F64(width), height: F64(height) }
    (plate, toolbar) = (plate_box(tab), tab.bounding_box(css(".toolbar")))
    expect is_within(plate, window) and is_within(plate, tab.bounding_box(css("canvas")))
    expect plate.height > 180.0 and not plate.overlaps(toolbar) and is_within(toolbar, window)
    for button in ["Undo", "Dust all", "Press", "Wipe"] {
      expect is_within(tab.bounding_box(button), toolbar)
    }

    expect is_within(tab.bounding_box("Lay stencil 9"), tab.bounding_box(css(".rack")))
    expect not tab.overflows_horizontally(css("html"))
  }
}

const window_sizes = [(1440, 800), (1100, 640), (390, 800), (844, 390)]

test "Press's tip covers neither the Pull dial nor Press" {
  set_time_limit(5m)
  tab = open_studio(has_touch: each(false, true))
  for (width, height) in window_sizes {
    tab.resize(width, height)
    tab.focus("Pull")
    tab.press("tab")
    wait(500ms)
    expect tab.has_text(css("[role=tooltip]"), "Print on the marked stamp")
    tip = tab.bounding_box(css(".floating-panel"))
    expect not tip.overlaps(tab.bounding_box(css("[aria-label='3 Print'] .dial")))
    expect not tip.overlaps(tab.bounding_box("Press"))
  }
}

test "the album's zoom buttons are clear of the frame that the sheet is zoomed in" {
  set_time_limit(5m)
  tab = open_studio()
  open_album(tab)
  for (width, height) in window_sizes {
    tab.resize(width, height)
    wait(100ms)
    (frame, sheet) = (tab.bounding_box(css(".zoomable-frame")), tab.bounding_box(css(".album img")))
    expect sheet.height > 200.0 and sheet.height <= frame.height and sheet.width <= frame.width
    for button in ["Zoom in", "Zoom out", "Show all"] {
      box = tab.bounding_box(button)
      expect not box.overlaps(frame) and is_within(box, tab.bounding_box(css(".album")))
    }
  }
}

// The rows in which the rack's picture of the drawing has charge at this column.
fn rows_drawn_at(tab: BrowserTab, column: Int) -> List<Int> {
  path = tab.attribute(css(".in-progress .weak"), "d") else ""
  path.split('M').list()[1..].filter_map(run => {
    numbers = run.cut('v').0.replace("h", " ").split(' ').list().filter_map(word => word.to_int())
    if 0 <= column - numbers[0] < numbers[2] { numbers[1] } else { none }
  })
}

test "on an upright phone, a level stroke stays level though a dusting ends on the way" {
  set_time_limit(5m)
  tab = open_studio(has_touch: true)
  tab.resize(390, 800)
  tab.type("Pen size", "0")
  tab.click("Dust all")
  wait(2s)
  (start, end) = (in_window(tab, vec2(20, 40)), in_window(tab, vec2(140, 40)))
  tab.finger_down(css("html"), start.0, start.1)
  expect tab.is_visible("Stop")
  for k in 1..=10 {
    wait(300ms)
    tab.finger_move(css("html"), start.0 + (end.0 - start.0) * F64(k) / 10.0, start.1)
  }

  tab.finger_up()
  expect tab.is_visible("Let her print")
  expect rows_drawn_at(tab, 21) == [39, 40] and rows_drawn_at(tab, 138) == [39, 40]
}

// Phones, and both sides of each size at which the page changes its layout.
fn desk_in_each_window(tab: BrowserTab) -> List<(Int, Int, BoundingBox)> {
  upright =
    [320, 344, 360, 375, 390, 412, 639, 640, 1215, 1216, 1391, 1392].map(width => (width, 800))
  (upright[..] + [(568, 320), (640, 360), (844, 390)]).map(((width, height)) => {
    tab.resize(width, height)
    (width, height, tab.bounding_box(css("canvas")))
  })
}

fn expect_desk_at(tab: BrowserTab, boxes: [(Int, Int, BoundingBox)], button: Str, line: Str) {
  expect becomes_true(10s, () => tab.is_visible(button) and tab.has_text(css("hgroup p"), line))
  for index, box in desk_in_each_window(tab) { expect box == boxes[index] }
  expect tab.is_visible(button) and tab.has_text(css("hgroup p"), line)
}

test "the desk keeps its place and size, whatever the button and the line under the title say" {
  set_time_limit(10m)
  tab = open_studio(has_touch: each(false, true))
  boxes = desk_in_each_window(tab)
  for (click, button, line) in [
    ("Charge all", "Stop", "A corona wire"),
    ("Stop", "Let her print", "Pick a color"),
    ("Lay my drawing", "Stop", "through the stencil"),
    ("Dust all", "Stop", "Specks rush"),
    ("Puffer", "Let her print", "Press it"),
    ("Press", "Stop", "A speck jumps"),
    ("Stop", "Stop", "called off"),
    ("New sheet", "Stop", "in the album"),
    ("Wipe", "Stop", "A wipe never"),
  ] {
    tab.click(click)
    put_tool_away(tab)
    expect_desk_at(tab, boxes, button, line)
  }

  expect_desk_at(tab, boxes, "Let her print", "Your turn")
  ask_her_back(tab)
  put_tool_away(tab)
  expect_desk_at(tab, boxes, "Take over", "One pen lays")
}

test "on a phone, the sheet is below the plate, a tap marks a stamp, and nothing is cut off" {
  set_time_limit(5m)
  tab = open_studio()
  tab.resize(390, 800)
  wait(100ms)
  drag(tab, vec2(80, 360), vec2(80, 360))
  redraw(tab)
  expect is_paper(color_at(tab, vec2(80, 360))) and is_bare_plate(color_at(tab, vec2(80, 100)))
  expect color_at(tab, vec2(50.7, 333)).b < 120 and color_at(tab, vec2(50.7, 333)).r > 150
  expect not tab.overflows_horizontally(css("html"))
}
