import shading { Vec2, vec2 }
import test_tabs { BrowserTab, TestColor, becomes_true, css, open_blank_tab, open_tab, wait }
import ./scene/layout { Layout }

with test_tabs

// The software GPU is slow, so these tabs only draw when a test looks.
fn open_studio(address: Str = "/?blank") -> BrowserTab {
  tab = open_blank_tab()
  tab.add_gpu()
  tab.resize(1100, 640)
  tab.visit(address)
  tab.set_frame_rate(15)
  redraw(tab, duration: 150ms)
  tab
}

fn redraw(tab: BrowserTab, duration: Duration = 70ms) {
  tab.set_gpu_drawing(true)
  wait(duration)
  tab.set_gpu_drawing(false)
}

// The page looks for a new GPU after two seconds, and then draws every print again.
fn restart_gpu(tab: BrowserTab) {
  tab.lose_gpu(missing_for: 1s)
  redraw(tab, duration: 2150ms)
}

// The pixel of the canvas that shows a place on the desk.
fn pixel_of(tab: BrowserTab, at: Vec2) -> (F64, F64) {
  box = tab.bounding_box(css("canvas"))
  layout = Layout.new(vec2(F32(box.width), F32(box.height)))
  pixel = (at - layout.camera.top_left) / layout.pixel
  (F64(pixel.x), F64(pixel.y))
}

fn color_at(tab: BrowserTab, at: Vec2) -> TestColor {
  (x, y) = pixel_of(tab, at)
  tab.color_at(css("canvas"), x, y)
}

fn point_at(tab: BrowserTab, at: Vec2) {
  (x, y) = pixel_of(tab, at)
  tab.point_at(css("canvas"), x, y)
}

fn drag(tab: BrowserTab, from: Vec2, to: Vec2) {
  point_at(tab, from)
  tab.pointer_down()
  point_at(tab, to)
  tab.pointer_up()
  put_tool_away(tab)
}

fn put_tool_away(tab: BrowserTab) { tab.hover(css("h1")) }

fn glows(color: TestColor) -> Bool { color.b > 130 and color.b > color.r + 50 }

fn is_bare_plate(color: TestColor) -> Bool { max(color.r, max(color.g, color.b)) < 80 }

test "the charge pen leaves a glowing line, and the light pen cuts it" {
  set_time_limit(2m)
  tab = open_studio()
  drag(tab, vec2(20, 50), vec2(120, 50))
  redraw(tab)
  expect glows(color_at(tab, vec2(70, 50))) and is_bare_plate(color_at(tab, vec2(70, 150)))

  tab.click("Light pen")
  drag(tab, vec2(70, 20), vec2(70, 90))
  redraw(tab)
  expect is_bare_plate(color_at(tab, vec2(70, 50))) and glows(color_at(tab, vec2(40, 50)))
}

fn is_pink(color: TestColor) -> Bool { color.r > color.g + 50 and color.r > color.b + 10 }

test "powder hangs in the air at the puffer, and then settles on the charge or in the tray" {
  set_time_limit(2m)
  tab = open_studio()
  drag(tab, vec2(50, 100), vec2(110, 100))
  tab.click("Pink")
  point_at(tab, vec2(80, 60))
  tab.pointer_down()
  wait(3s)
  redraw(tab)
  expect is_pink(color_at(tab, vec2(77, 63)))

  tab.pointer_up()
  put_tool_away(tab)
  wait(4s)
  redraw(tab)
  expect is_pink(color_at(tab, vec2(80, 234))) and not is_pink(color_at(tab, vec2(80, 220)))
  expect is_pink(color_at(tab, vec2(80, 98))) and is_bare_plate(color_at(tab, vec2(77, 63)))
}

test "the corona wire leaves charge behind it, and the wiper takes it off" {
  set_time_limit(2m)
  tab = open_studio()
  tab.click("Charge all")
  wait(500ms)
  redraw(tab)
  expect glows(color_at(tab, vec2(80, 30))) and is_bare_plate(color_at(tab, vec2(80, 180)))

  tab.click("Wipe")
  wait(1200ms)
  redraw(tab)
  expect not glows(color_at(tab, vec2(80, 30))) and glows(color_at(tab, vec2(80, 180)))
}

// The place on the desk for a cell of a stamp. This is worked out by hand, for the wide layout.
fn on_stamp(across: F32, down: F32, cell: Vec2) -> Vec2 {
  vec2(210 + across * 88, 11 + down * 108) + cell / 2
}

fn is_paper(color: TestColor) -> Bool { color.r > 225 and color.g > 215 and color.b > 195 }

// Leaves pink powder on a bar of charge across the top left of the plate.
fn dust_a_bar(tab: BrowserTab) {
  tab.click("Charge pen")
  drag(tab, vec2(30, 50), vec2(60, 50))
  tab.click("Pink")
  point_at(tab, vec2(45, 40))
  tab.pointer_down()
  wait(1s)
  tab.pointer_up()
}

test "the chosen stamp is lifted onto the plate, rolled, and put back with its print" {
  set_time_limit(2m)
  tab = open_studio()
  dust_a_bar(tab)
  drag(tab, on_stamp(2, 1, vec2(80, 100)), on_stamp(2, 1, vec2(80, 100)))
  tab.click("Press")
  wait(1s)
  redraw(tab)
  expect is_pink(color_at(tab, vec2(45, 50))) and is_paper(color_at(tab, vec2(80, 185)))
  expect not is_paper(color_at(tab, on_stamp(2, 1, vec2(80, 100))))

  // A print is only drawn once, as it's fixed, so the tab has to be drawing then.
  wait(350ms)
  redraw(tab, duration: 300ms)
  wait(850ms)
  redraw(tab)
  expect is_pink(color_at(tab, on_stamp(2, 1, vec2(45, 50))))
  expect is_paper(color_at(tab, on_stamp(2, 1, vec2(115, 50))))
  expect is_paper(color_at(tab, on_stamp(0, 0, vec2(45, 50))))
  expect is_bare_plate(color_at(tab, vec2(140, 20)))

  // The print is still there when the GPU has been lost and found again.
  restart_gpu(tab)
  expect is_pink(color_at(tab, on_stamp(2, 1, vec2(45, 50))))
}

test "a new sheet is blank, and the old one can be saved from the album" {
  set_time_limit(3m)
  tab = open_studio(address: "/")
  tab.click("New sheet")
  wait(900ms)
  redraw(tab, duration: 200ms)
  expect is_paper(color_at(tab, on_stamp(0, 0, vec2(8, 80))))

  tab.click("Album")
  redraw(tab)
  expect becomes_true(5s, () => tab.is_visible("Sheet 2, on the desk"))
  tab.click("Save")
  tab.click("Older")
  expect tab.is_visible("Sheet 1") and tab.is_disabled("Older")
  tab.click("Save")

  // A picture of printed stamps doesn't compress as well as one of blank paper.
  [blank, printed] = tab.downloads() else panic("two sheets were saved")
  expect printed.name == "stamps-1.png" and printed.body[1..].starts_with("PNG")
  expect printed.body.size > blank.body.size * 3 / 2
}

test "the tool is drawn at the pointer, and goes when the pointer leaves the desk" {
  set_time_limit(2m)
  tab = open_studio()
  tab.click("Pink")
  point_at(tab, vec2(60, 120))
  redraw(tab)
  bulb = vec2(81, 95)
  expect is_pink(color_at(tab, bulb))

  put_tool_away(tab)
  redraw(tab)
  expect is_bare_plate(color_at(tab, bulb))
}

// The numbers in one row of the ledger: plate, air, paper, tray and source.
fn figures(tab: BrowserTab, row: Str) -> List<Int> {
  tab.texts(css(".ledger .{row}")).map(text => {
    text.cut(' ').0.replace(",", "").replace("−", "-").to_int() else panic("{text} has no number")
  })
}

test "the ledger's specks add up to what has left the jars, and its charges cancel" {
  set_time_limit(3m)
  tab = open_studio(address: "/")
  wait(1s)
  specks = figures(tab, "specks")
  expect specks.size == 5 and specks.all(count => count > 0) and specks[..4].sum() == specks[4]
  expect specks[2] > specks[0] + specks[1] + specks[3]
  charges = figures(tab, "charge")
  expect charges.sum() == 0 and charges[0] > 0 and charges[1] < 0
}

test "picking up a tool takes over from her, and she can be asked back" {
  set_time_limit(3m)
  tab = open_studio(address: "/")
  expect tab.is_visible("Take over") and tab.has_text(css("hgroup"), "rush to the edges")
  tab.press("l")
  wait(300ms)
  expect tab.is_visible("Pick a color and dust the plate, or wipe it to draw afresh.")
  expect tab.attribute("Light pen", "aria-pressed") == "true"

  tab.click("Let her print")
  wait(100ms)
  expect tab.is_visible("Take over")
}

test "the pen's dial sets the width of its mark" {
  set_time_limit(2m)
  tab = open_studio()
  tab.type("Pen size", "1")
  drag(tab, vec2(80, 100), vec2(80, 100))
  redraw(tab)
  expect glows(color_at(tab, vec2(97, 100))) and is_bare_plate(color_at(tab, vec2(112, 100)))
}

test "the guide explains the flaws, and lists the keys" {
  tab = open_tab("/")
  tab.click("How it works")
  expect tab.has_text(css("dialog"), "Hollow centers")
    and tab.has_text(css("dialog"), "Run off six")
  tab.click("Close")
  expect tab.count(css("dialog")) == 0
}

test "on a phone, the sheet is below the plate, a tap marks a stamp, and nothing is cut off" {
  set_time_limit(2m)
  tab = open_studio()
  tab.resize(390, 800)
  wait(100ms)
  drag(tab, vec2(80, 360), vec2(80, 360))
  redraw(tab)
  expect is_paper(color_at(tab, vec2(80, 360))) and is_bare_plate(color_at(tab, vec2(80, 100)))
  expect color_at(tab, vec2(50.7, 333)).b < 120 and color_at(tab, vec2(50.7, 333)).r > 150
  expect not tab.overflows_horizontally(css("html"))
}

test "a browser with no GPU is told so" {
  tab = open_tab("/")
  wait(50ms)
  expect tab.is_visible("This page needs WebGPU.")
}
