// Working at the desk with only a keyboard.
import shading { vec2 }
import test_tabs { BrowserTab, css, wait }
import ./helpers { color_at, glows, is_bare_plate, open_studio, redraw }

with test_tabs

// Fails if Tab doesn't lead to the target.
fn tab_to(tab: BrowserTab, target: Str) {
  for _ in 0..40 {
    if tab.is_focused(target) { break }
    tab.press("tab")
  }

  expect tab.is_focused(target)
}

fn press_times(tab: BrowserTab, key: Str, times: Int) {
  for _ in 0..times { tab.press(key) }
}

test "a line can be drawn with the arrows and Space" {
  set_time_limit(5m)
  tab = open_studio()
  tab_to(tab, css("canvas"))
  press_times(tab, "left", 10)
  tab.key_down("space")
  press_times(tab, "down", 10)
  tab.key_up("space")
  press_times(tab, "right", 20)
  redraw(tab)
  expect glows(color_at(tab, vec2(40, 120)))
  expect is_bare_plate(color_at(tab, vec2(60, 100))) and is_bare_plate(color_at(tab, vec2(80, 140)))
}
