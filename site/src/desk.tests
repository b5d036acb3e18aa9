// Working at the desk with only a keyboard, or with several fingers.
import shading { vec2 }
import test_tabs { BrowserTab, css, wait }
import ./helpers/ledgers { next_ledger, plate_charge }
import ./helpers/looks { color_at, glows, is_bare_plate, marked_stamps }
import ./helpers/pages {
  drag, drag_by_finger, on_stamp, open_studio, press_times, put_finger, redraw, slide_finger,
  tab_to,
}

with test_tabs

test "a line can be drawn with the arrows and Space" {
  set_time_limit(5m)
  tab = open_studio()
  tab_to(tab, css("canvas"))
  press_times(tab, "left", 10)
  tab.key_down("space")
  press_times(tab, "down", 10)
  tab.key_up("space")
  press_times(tab, "right", 20)
  redraw(tab)
  expect glows(color_at(tab, vec2(40, 120)))
  expect is_bare_plate(color_at(tab, vec2(60, 100))) and is_bare_plate(color_at(tab, vec2(80, 140)))
}

fn ready_with(tool: Str) -> BrowserTab {
  tab = open_studio()
  if tool == "Light pen" { tab.click("Charge all") }
  wait(1200ms)
  tab.click(tool)
  tab
}

test "each pen makes the same mark by the keys as by the mouse, right out to a corner" {
  set_time_limit(5m)
  pen = each("Charge pen", "Light pen")
  by_keys = ready_with(pen)
  untouched = next_ledger(by_keys)
  tab_to(by_keys, css("canvas"))
  press_times(by_keys, "up", 30)
  press_times(by_keys, "shift+left", 3)
  by_keys.key_down("space")
  press_times(by_keys, "right", 30)
  by_keys.key_up("space")
  marked = next_ledger(by_keys)
  by_keys.close()

  by_mouse = ready_with(pen)
  drag(by_mouse, vec2(77, 0), vec2(160, 0))
  expect marked != untouched and marked == next_ledger(by_mouse)
}

test "the puffer puffs while Space is down, and stops when that or the focus goes" {
  set_time_limit(5m)
  tab = ready_with("Puffer")
  tab_to(tab, css("canvas"))

  // The tool isn't on the plate until an arrow has put it there.
  tab.key_down("space")
  expect next_ledger(tab).source.specks == 0
  tab.key_up("space")

  tab.press("up")
  tab.key_down("space")
  expect next_ledger(tab).source.specks != 0
  if each(false, true) { tab.press("tab") } else { tab.key_up("space") }
  expect next_ledger(tab).source.specks == next_ledger(tab).source.specks
}

test "while one finger draws, any other is ignored" {
  set_time_limit(5m)
  tab = open_studio(has_touch: true)
  drag_by_finger(tab, vec2(40, 60), vec2(120, 60))
  tab.finger_up()
  alone = plate_charge(tab)
  tab.click("Undo")
  expect alone > 0 and plate_charge(tab) == 0

  put_finger(tab, vec2(40, 60))
  drag_by_finger(tab, vec2(40, 140), vec2(120, 140), finger: 2)
  tab.finger_up(finger: 2)
  put_finger(tab, on_stamp(1, 0, vec2(80, 100)), finger: 2)
  tab.finger_up(finger: 2)
  slide_finger(tab, vec2(120, 60))
  tab.finger_up()
  expect plate_charge(tab) == alone and marked_stamps(tab) == [0]

  tab.click("Undo")
  expect plate_charge(tab) == 0
}
