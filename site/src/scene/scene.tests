// What the desk's picture shows of the charge, the powder, the tools and the jobs.
import test_tabs { wait }
import ../helpers/looks {
  color_at, glows, is_bare_plate, is_paper, is_pink, is_red, is_yellow, shows_below,
}
import ../helpers/pages {
  click_stamp, drag, dust_a_dash, on_stamp, open_studio, point_at, put_tool_away, redraw,
  restart_gpu,
}

with test_tabs

test "the charge pen leaves a glowing line, and the light pen cuts it" {
  set_time_limit(5m)
  tab = open_studio()
  drag(tab, vec2(20, 50), vec2(120, 50))
  redraw(tab)
  expect glows(color_at(tab, vec2(70, 50))) and is_bare_plate(color_at(tab, vec2(70, 150)))

  tab.click("Light pen")
  drag(tab, vec2(70, 20), vec2(70, 90))
  redraw(tab)
  expect is_bare_plate(color_at(tab, vec2(70, 50))) and glows(color_at(tab, vec2(40, 50)))
}

test "powder hangs in the air at the puffer, and then settles on the charge or in the tray" {
  set_time_limit(5m)
  tab = open_studio()
  drag(tab, vec2(50, 100), vec2(110, 100))
  tab.click("Pink")
  point_at(tab, vec2(80, 60))
  tab.pointer_down()
  wait(3s)
  redraw(tab)
  expect is_pink(color_at(tab, vec2(77, 63)))

  tab.pointer_up()
  put_tool_away(tab)
  wait(4s)
  redraw(tab)
  expect is_pink(color_at(tab, vec2(80, 234))) and not is_pink(color_at(tab, vec2(80, 220)))
  expect is_pink(color_at(tab, vec2(80, 98))) and is_bare_plate(color_at(tab, vec2(77, 63)))
}

test "the corona wire leaves charge behind it, and the wiper takes it off" {
  set_time_limit(5m)
  tab = open_studio()
  tab.click("Charge all")
  wait(500ms)
  redraw(tab)
  expect glows(color_at(tab, vec2(80, 30))) and is_bare_plate(color_at(tab, vec2(80, 180)))
  expect shows_below(tab, vec2(80, 85), 30, wire => min(wire.r, wire.g) > 220)

  tab.click("Wipe")
  wait(1200ms)
  redraw(tab)
  expect not glows(color_at(tab, vec2(80, 30))) and glows(color_at(tab, vec2(80, 180)))
  expect shows_below(tab, vec2(-9, 90), 35, steel => steel.r > 140 and steel.b > steel.r)
}

test "the chosen stamp is lifted onto the plate, rolled, and put back with its print" {
  set_time_limit(5m)
  tab = open_studio()
  dust_a_dash(tab)
  click_stamp(tab, 5)
  tab.click("Press")
  wait(1s)
  redraw(tab)
  expect is_pink(color_at(tab, vec2(45, 50))) and is_paper(color_at(tab, vec2(80, 185)))
  expect not is_paper(color_at(tab, on_stamp(2, 1, vec2(80, 100))))
  expect shows_below(tab, vec2(120, 105), 35, color => is_red(color))

  // A print is only drawn once, as it's fixed, so the tab has to be drawing then.
  wait(350ms)
  redraw(tab, duration: 200ms)
  expect color_at(tab, vec2(-11, 100)).r > 80  // The heat lights up the desk.
  wait(950ms)
  redraw(tab)
  expect is_pink(color_at(tab, on_stamp(2, 1, vec2(45, 50))))
  expect is_paper(color_at(tab, on_stamp(2, 1, vec2(115, 50))))
  expect is_paper(color_at(tab, on_stamp(0, 0, vec2(45, 50))))
  expect is_bare_plate(color_at(tab, vec2(140, 20)))

  // The selvage's third ring is filled with pink, and its first is still empty.
  expect is_pink(color_at(tab, vec2(333, 230))) and is_paper(color_at(tab, vec2(313, 230)))

  // The print is still there when the GPU has been lost and found again.
  restart_gpu(tab)
  expect is_pink(color_at(tab, on_stamp(2, 1, vec2(45, 50))))
}

test "pink printed over yellow makes red" {
  set_time_limit(5m)
  tab = open_studio()
  tab.type("Pull", "1")
  tab.type("Electrode", "1")
  dust_a_dash(tab, ink: "Yellow")
  tab.click("Press")
  wait(2600ms)
  restart_gpu(tab)
  expect is_yellow(color_at(tab, on_stamp(0, 0, vec2(45, 50))))

  dust_a_dash(tab)
  tab.click("Press")
  wait(2600ms)
  restart_gpu(tab)
  expect is_red(color_at(tab, on_stamp(0, 0, vec2(45, 50))))
}

test "a dusting is done with a puffer that can be seen" {
  set_time_limit(5m)
  tab = open_studio()
  tab.click("Blue")
  tab.click("Dust all")

  // Halfway up the plate, it turns at the left side, and its nozzle is the only brass there.
  wait(1280ms)
  redraw(tab)
  expect shows_below(tab, vec2(26, 60), 25, brass => brass.r > 150 and brass.b < brass.r - 50)
}

test "the tool is drawn at the pointer, and goes when the pointer leaves the desk" {
  set_time_limit(5m)
  tab = open_studio()
  tab.click("Pink")
  point_at(tab, vec2(60, 120))
  redraw(tab)
  bulb = vec2(81, 95)
  expect is_pink(color_at(tab, bulb))

  tab.click("Charge pen")
  point_at(tab, vec2(60, 120))
  redraw(tab)
  expect color_at(tab, bulb).g > 150

  put_tool_away(tab)
  redraw(tab)
  expect is_bare_plate(color_at(tab, bulb))
}
