// What the page's tests use to open the desk and work on it.
import shading { Vec2, vec2 }
import test_tabs { BrowserTab, becomes_true, css, open_blank_tab, wait }
import ../opening { Seeds }
import ../scene/layout { Layout }

// With this, a page has the same world as a test gets from the same seed.
pub data FixedSeed { seed: u32 }

pub FixedSeed is Seeds {
  fn next(self) -> u32 { @seed }
}

// The software GPU is slow, so these tabs only draw when a test looks.
pub fn open_studio(address: Str = "/?blank", has_touch: Bool = false) -> BrowserTab {
  tab = open_blank_tab()
  tab.add_gpu()
  if has_touch { tab.add_touch_screen() }
  tab.resize(1100, 640)
  tab.visit(address)
  tab.set_frame_rate(15)
  redraw(tab, duration: 150ms)
  tab
}

pub fn redraw(tab: BrowserTab, duration: Duration = 70ms) {
  tab.set_gpu_drawing(true)
  wait(duration)
  tab.set_gpu_drawing(false)
}

// The page looks for a new GPU after two seconds, and then draws every print again.
pub fn restart_gpu(tab: BrowserTab) {
  tab.lose_gpu(missing_for: 1s)
  redraw(tab, duration: 2150ms)
}

// The pixel of the canvas that shows a place on the desk.
pub fn pixel_of(tab: BrowserTab, at: Vec2) -> (F64, F64) {
  box = tab.bounding_box(css("canvas"))
  layout = Layout.new(vec2(F32(box.width), F32(box.height)))
  pixel = (at - layout.camera.top_left) / layout.pixel
  (F64(pixel.x), F64(pixel.y))
}

pub fn point_at(tab: BrowserTab, at: Vec2) {
  (x, y) = pixel_of(tab, at)
  tab.point_at(css("canvas"), x, y)
}

pub fn drag(tab: BrowserTab, from: Vec2, to: Vec2) {
  point_at(tab, from)
  tab.pointer_down()
  point_at(tab, to)
  tab.pointer_up()
  put_tool_away(tab)
}

pub fn put_finger(tab: BrowserTab, at: Vec2, finger: Int = 1) {
  (x, y) = pixel_of(tab, at)
  tab.finger_down(css("canvas"), x, y, finger: finger)
}

pub fn slide_finger(tab: BrowserTab, to: Vec2, finger: Int = 1) {
  (x, y) = pixel_of(tab, to)
  tab.finger_move(css("canvas"), x, y, finger: finger)
}

// This leaves the finger down.
pub fn drag_by_finger(tab: BrowserTab, from: Vec2, to: Vec2, finger: Int = 1) {
  put_finger(tab, from, finger: finger)
  slide_finger(tab, to, finger: finger)
}

pub fn put_tool_away(tab: BrowserTab) { tab.hover(css("h1")) }

// The place on the desk for a cell of a stamp. This is worked out by hand, for the wide layout.
pub fn on_stamp(across: F32, down: F32, cell: Vec2) -> Vec2 {
  vec2(210 + across * 88, 11 + down * 108) + cell / 2
}

pub fn click_stamp(tab: BrowserTab, stamp: Int) {
  middle = on_stamp(F32(stamp % 3), F32(stamp / 3), vec2(80, 100))
  drag(tab, middle, middle)
}

// "The bar" is one stroke of the broadest charge pen, from (40, 100) to (120, 100).
pub fn drag_bar(tab: BrowserTab) {
  tab.click("Charge pen")
  tab.type("Pen size", "1")
  drag(tab, vec2(40, 100), vec2(120, 100))
}

// Draws the bar, dusts it and presses it on the marked stamp.
pub fn print_bar(tab: BrowserTab) {
  drag_bar(tab)
  for button in ["Dust all", "Press"] { tab.click(button) }
  wait(6s)
  expect becomes_true(1s, () => tab.is_visible("Let her print"))
}

// The button is off for a second after it changes.
pub fn ask_her_back(tab: BrowserTab) {
  expect becomes_true(1100ms, () => tab.is_enabled("Let her print"))
  tab.click("Let her print")
}

// Fails if Tab doesn't lead to the target.
pub fn tab_to(tab: BrowserTab, target: Str) {
  for _ in 0..40 {
    if tab.is_focused(target) { break }
    tab.press("tab")
  }

  expect tab.is_focused(target)
}

pub fn press_times(tab: BrowserTab, key: Str, times: Int) {
  for _ in 0..times { tab.press(key) }
}

// Leaves powder on a short line of charge across the top left of the plate.
pub fn dust_a_dash(tab: BrowserTab, ink: Str = "Pink") {
  tab.click("Charge pen")
  drag(tab, vec2(30, 50), vec2(60, 50))
  tab.click(ink)
  point_at(tab, vec2(45, 40))
  tab.pointer_down()
  wait(1s)
  tab.pointer_up()
}

// The line under the title.
pub fn caption(tab: BrowserTab) -> Text { tab.texts(css("hgroup p"))[0] }

pub fn says_called_off(tab: BrowserTab) -> Bool { tab.has_text(css("hgroup"), "was called off") }
