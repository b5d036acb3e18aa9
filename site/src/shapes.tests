// Dragging out shapes and letters, by mouse, by touch and by the keys.
import shading { vec2 }
import test_tabs { BrowserTab, css, wait }
import ./helpers/ledgers { plate_charge, read_ledger }
import ./helpers/looks { color_at, glows, is_bare_plate }
import ./helpers/pages {
  ask_her_back, drag, drag_bar, drag_by_finger, open_studio, point_at, press_times, put_tool_away,
  redraw, tab_to,
}

with test_tabs

test "a Line is only a preview until it's let go, and is then the bar, and Escape cancels a Box" {
  set_time_limit(5m)
  tab = open_studio()
  drag_bar(tab)
  bar = plate_charge(tab)
  expect 100_000 <= bar < 110_000
  tab.click("Undo")

  tab.click("Line")
  point_at(tab, vec2(40, 100))
  tab.pointer_down()
  for at in [vec2(80, 20), vec2(120, 100)] {
    point_at(tab, at)
    expect plate_charge(tab) == 0
  }

  redraw(tab)
  expect color_at(tab, vec2(60, 100)).r > 85 and is_bare_plate(color_at(tab, vec2(62, 55)))
  tab.pointer_up()
  expect plate_charge(tab) == bar

  for button in ["Box", "Filled"] { tab.click(button) }
  point_at(tab, vec2(20, 140))
  tab.pointer_down()
  point_at(tab, vec2(140, 190))
  tab.press("escape")
  point_at(tab, vec2(150, 195))
  redraw(tab)
  expect is_bare_plate(color_at(tab, vec2(60, 165)))
  tab.pointer_up()

  // Nor does a click draw anything.
  drag(tab, vec2(80, 160), vec2(80, 160))
  tab.click("Line")
  drag(tab, vec2(80, 160), vec2(80, 160))
  expect plate_charge(tab) == bar

  tab.click("Undo")
  expect plate_charge(tab) == 0 and read_ledger(tab).source.charge == 0
}

test "typing sets off no shortcut, and words that are refused say why and draw nothing" {
  set_time_limit(5m)
  tab = open_studio()
  tab.click("Letters")
  for key in ["a", "d", "f", "l", "p", "w", "shift+c", "space"] { tab.press(key) }
  expect plate_charge(tab) == 0 and tab.value("Words to letter") == "adflpwC "
  expect tab.is_visible("Let her print") and tab.count(css("dialog")) == 0
  expect tab.attribute("Charge pen", "aria-pressed") == "true"

  tab.type("Words to letter", "Café")
  expect tab.has_text(css("#refusal"), "“é”")
  drag(tab, vec2(10, 170), vec2(150, 192))
  expect plate_charge(tab) == 0 and tab.is_disabled("Undo")

  tab.type("Words to letter", "Cafe")
  expect not tab.has_text(css("#refusal"), "é")
  drag(tab, vec2(10, 170), vec2(150, 192))
  expect plate_charge(tab) != 0

  // The drag has taken the focus from the words, so this doesn't undo the typing.
  tab.press("ctrl+z")
  expect plate_charge(tab) == 0 and tab.value("Words to letter") == "Cafe"
}

test "choosing a shape takes up the last pen, and the light pen cuts one out" {
  set_time_limit(5m)
  tab = open_studio()
  for button in ["Charge all", "Light pen", "Blue", "Oval", "Filled"] { tab.click(button) }
  wait(1200ms)
  drag(tab, vec2(40, 45), vec2(120, 125))
  redraw(tab)
  expect is_bare_plate(color_at(tab, vec2(80, 85))) and glows(color_at(tab, vec2(44, 49)))
}

test "beginning a shape takes over from her, before it's let go" {
  set_time_limit(5m)
  tab = open_studio()
  tab.click("Box")
  ask_her_back(tab)
  point_at(tab, vec2(40, 45))
  wait(100ms)
  expect tab.is_visible("Take over")
  tab.pointer_down()
  wait(100ms)
  expect tab.is_visible("Let her print")
}

// Holds Space, and steers ten strides right and five down.
fn drag_by_keys(tab: BrowserTab) {
  tab_to(tab, css("canvas"))
  tab.press("up")
  tab.key_down("space")
  press_times(tab, "right", 10)
  press_times(tab, "down", 5)
}

test "the keys drag a box, whatever the mouse does, and Escape or Tab cancels it" {
  set_time_limit(5m)
  tab = open_studio()
  for control in ["Box", "Filled"] {
    tab_to(tab, control)
    tab.press("space")
  }

  for key in ["escape", "tab"] {
    drag_by_keys(tab)
    tab.press(key)
    tab.key_repeat("space")
    tab.press("left")
    tab.key_up("space")
    expect plate_charge(tab) == 0
    tab.focus("Filled")
  }

  drag_by_keys(tab)
  point_at(tab, vec2(10, 10))
  put_tool_away(tab)
  expect plate_charge(tab) == 0
  tab.key_up("space")
  expect plate_charge(tab) == 19_200
}

test "a finger drags a shape, unless the browser takes the touch away" {
  set_time_limit(5m)
  tab = open_studio(has_touch: true)
  tab.tap("Oval")
  drag_by_finger(tab, vec2(40, 45), vec2(120, 125))
  tab.cancel_touch()
  expect plate_charge(tab) == 0

  drag_by_finger(tab, vec2(40, 45), vec2(120, 125))
  tab.finger_up()
  redraw(tab)
  expect glows(color_at(tab, vec2(40, 85))) and is_bare_plate(color_at(tab, vec2(80, 85)))
}
