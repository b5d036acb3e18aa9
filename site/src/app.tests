import shading { Vec2, vec2 }
import test_tabs { BrowserTab, css, open_tab, wait }
import ./helpers/ledgers { Rows, read_ledger, strip_width }
import ./helpers/looks {
  color_at, glows, is_bare_plate, is_paper, is_pink, is_red, is_yellow, shows_below,
}
import ./helpers/pages {
  ask_her_back, click_stamp, drag, on_stamp, open_studio, point_at, put_tool_away, redraw,
  restart_gpu,
}

with test_tabs

test "the charge pen leaves a glowing line, and the light pen cuts it" {
  set_time_limit(5m)
  tab = open_studio()
  drag(tab, vec2(20, 50), vec2(120, 50))
  redraw(tab)
  expect glows(color_at(tab, vec2(70, 50))) and is_bare_plate(color_at(tab, vec2(70, 150)))

  tab.click("Light pen")
  drag(tab, vec2(70, 20), vec2(70, 90))
  redraw(tab)
  expect is_bare_plate(color_at(tab, vec2(70, 50))) and glows(color_at(tab, vec2(40, 50)))
}

test "powder hangs in the air at the puffer, and then settles on the charge or in the tray" {
  set_time_limit(5m)
  tab = open_studio()
  drag(tab, vec2(50, 100), vec2(110, 100))
  tab.click("Pink")
  point_at(tab, vec2(80, 60))
  tab.pointer_down()
  wait(3s)
  redraw(tab)
  expect is_pink(color_at(tab, vec2(77, 63)))

  tab.pointer_up()
  put_tool_away(tab)
  wait(4s)
  redraw(tab)
  expect is_pink(color_at(tab, vec2(80, 234))) and not is_pink(color_at(tab, vec2(80, 220)))
  expect is_pink(color_at(tab, vec2(80, 98))) and is_bare_plate(color_at(tab, vec2(77, 63)))
}

test "the corona wire leaves charge behind it, and the wiper takes it off" {
  set_time_limit(5m)
  tab = open_studio()
  tab.click("Charge all")
  wait(500ms)
  redraw(tab)
  expect glows(color_at(tab, vec2(80, 30))) and is_bare_plate(color_at(tab, vec2(80, 180)))
  expect shows_below(tab, vec2(80, 85), 30, wire => min(wire.r, wire.g) > 220)

  tab.click("Wipe")
  wait(1200ms)
  redraw(tab)
  expect not glows(color_at(tab, vec2(80, 30))) and glows(color_at(tab, vec2(80, 180)))
  expect shows_below(tab, vec2(-9, 90), 35, steel => steel.r > 140 and steel.b > steel.r)
}

// Leaves powder on a short line of charge across the top left of the plate.
fn dust_a_dash(tab: BrowserTab, ink: Str = "Pink") {
  tab.click("Charge pen")
  drag(tab, vec2(30, 50), vec2(60, 50))
  tab.click(ink)
  point_at(tab, vec2(45, 40))
  tab.pointer_down()
  wait(1s)
  tab.pointer_up()
}

test "the chosen stamp is lifted onto the plate, rolled, and put back with its print" {
  set_time_limit(5m)
  tab = open_studio()
  dust_a_dash(tab)
  click_stamp(tab, 5)
  tab.click("Press")
  wait(1s)
  redraw(tab)
  expect is_pink(color_at(tab, vec2(45, 50))) and is_paper(color_at(tab, vec2(80, 185)))
  expect not is_paper(color_at(tab, on_stamp(2, 1, vec2(80, 100))))
  expect shows_below(tab, vec2(120, 105), 35, color => is_red(color))

  // A print is only drawn once, as it's fixed, so the tab has to be drawing then.
  wait(350ms)
  redraw(tab, duration: 200ms)
  expect color_at(tab, vec2(-11, 100)).r > 80  // The heat lights up the desk.
  wait(950ms)
  redraw(tab)
  expect is_pink(color_at(tab, on_stamp(2, 1, vec2(45, 50))))
  expect is_paper(color_at(tab, on_stamp(2, 1, vec2(115, 50))))
  expect is_paper(color_at(tab, on_stamp(0, 0, vec2(45, 50))))
  expect is_bare_plate(color_at(tab, vec2(140, 20)))

  // The selvage's third ring is filled with pink, and its first is still empty.
  expect is_pink(color_at(tab, vec2(333, 230))) and is_paper(color_at(tab, vec2(313, 230)))

  // The print is still there when the GPU has been lost and found again.
  restart_gpu(tab)
  expect is_pink(color_at(tab, on_stamp(2, 1, vec2(45, 50))))
}

test "pink printed over yellow makes red" {
  set_time_limit(5m)
  tab = open_studio()
  tab.type("Pull", "1")
  tab.type("Electrode", "1")
  dust_a_dash(tab, ink: "Yellow")
  tab.click("Press")
  wait(2600ms)
  restart_gpu(tab)
  expect is_yellow(color_at(tab, on_stamp(0, 0, vec2(45, 50))))

  dust_a_dash(tab)
  tab.click("Press")
  wait(2600ms)
  restart_gpu(tab)
  expect is_red(color_at(tab, on_stamp(0, 0, vec2(45, 50))))
}

// Dusts the plate and presses it, and draws as the print is fixed.
fn print_in(tab: BrowserTab, ink: Str) {
  tab.click(ink)
  tab.click("Dust all")
  tab.click("Press")
  wait(5000ms)
  redraw(tab, duration: 300ms)
  wait(1s)
}

// Whether the first stamp is nearly bare for eight pixels along one of three parallel lines. It
// takes three, since the paper may have slipped.
fn has_bare_strip(tab: BrowserTab, start: Vec2, along: Vec2) -> Bool {
  [-1, 0, 1].any(slip => {
    from = start + along.normalize_or_zero().perpendicular() * F32(slip)
    colors = List.filled_by(8, k => color_at(tab, on_stamp(0, 0, from + along * F32(k))))
    colors.all(color => color.g > 185)
  })
}

test "pink that's flooded over a soot bar leaves a pale rim on each side of it" {
  set_time_limit(5m)
  tab = open_studio()
  tab.type("Pen size", "0.5")
  drag(tab, vec2(30, 100), vec2(130, 100))
  print_in(tab, "Soot")
  for button in ["Wipe", "Wipe", "Charge all"] { tab.click(button) }
  wait(3800ms)
  tab.type("Electrode", "0.7")
  print_in(tab, "Pink")
  redraw(tab)
  expect has_bare_strip(tab, vec2(38, 87), vec2(12, 0))
  expect has_bare_strip(tab, vec2(38, 113), vec2(12, 0))
  expect has_bare_strip(tab, vec2(17, 96.5), vec2(0, 1))
  expect has_bare_strip(tab, vec2(143, 96.5), vec2(0, 1))
  expect not has_bare_strip(tab, vec2(38, 79), vec2(12, 0))
  expect color_at(tab, on_stamp(0, 0, vec2(80, 93))).r < 100
}

test "with the weakest pull, the paper takes nothing from a charged plate" {
  set_time_limit(5m)
  tab = open_studio()
  dust_a_dash(tab)
  tab.type("Pull", "0")
  tab.click("Press")
  wait(2s)
  counted = read_ledger(tab)

  // Only fog, which has no charge under it, is held so lightly.
  expect counted.plate.specks > 500 and counted.paper.specks < counted.plate.specks / 10
}

// How many specks land in the middle of a fully charged plate, from a short puff.
fn landed_with_electrode(level: Str) -> Int {
  tab = open_studio()
  tab.click("Charge all")
  wait(1200ms)
  tab.type("Electrode", level)
  tab.click("Puffer")
  point_at(tab, vec2(80, 80))
  tab.pointer_down()
  wait(600ms)
  landed = read_ledger(tab).plate.specks
  tab.close()
  landed
}

test "the electrode's dial fills in the middle of a solid" {
  set_time_limit(5m)
  expect landed_with_electrode("1") > landed_with_electrode("0") * 5 + 500
}

test "the page opens on a row of her printed stamps" {
  set_time_limit(5m)
  tab = open_studio(address: "/")
  for across in 0..3 {
    expect shows_below(tab, on_stamp(F32(across), 0, vec2(80, 0)), 8, frame => not is_paper(frame))
    expect is_paper(color_at(tab, on_stamp(F32(across), 1, vec2(80, 8))))
  }
}

test "a dusting is done with a puffer that can be seen" {
  set_time_limit(5m)
  tab = open_studio()
  tab.click("Blue")
  tab.click("Dust all")

  // Halfway up the plate, it turns at the left side, and its nozzle is the only brass there.
  wait(1280ms)
  redraw(tab)
  expect shows_below(tab, vec2(26, 60), 25, brass => brass.r > 150 and brass.b < brass.r - 50)
}

test "a dusting's puffer keeps its color, while the player's and the toolbar show the next" {
  set_time_limit(5m)
  tab = open_studio()
  tab.type("Electrode", "1")
  for button in ["Yellow", "Dust all", "Press"] { tab.click(button) }
  wait(1s)
  tab.click("Pink")
  tab.type("Electrode", "0")
  point_at(tab, vec2(110, 120))
  wait(280ms)
  redraw(tab)
  expect is_pink(color_at(tab, vec2(131, 95)))
  expect shows_below(tab, vec2(39, 40), 30, bulb => bulb.r > 170 and bulb.g > bulb.b + 70)

  wait(5s)
  expect tab.is_visible("Let her print")
  expect tab.attribute("Pink", "aria-pressed") == "true" and tab.value("Electrode") == "0"
  expect strip_width(tab, :tray, :pink) == 0 and strip_width(tab, :tray, :yellow) > 0
}

test "the tool is drawn at the pointer, and goes when the pointer leaves the desk" {
  set_time_limit(5m)
  tab = open_studio()
  tab.click("Pink")
  point_at(tab, vec2(60, 120))
  redraw(tab)
  bulb = vec2(81, 95)
  expect is_pink(color_at(tab, bulb))

  tab.click("Charge pen")
  point_at(tab, vec2(60, 120))
  redraw(tab)
  expect color_at(tab, bulb).g > 150

  put_tool_away(tab)
  redraw(tab)
  expect is_bare_plate(color_at(tab, bulb))
}

test "the ledger's specks add up to what has left the jars, and its charges cancel" {
  set_time_limit(5m)
  tab = open_studio(address: "/")
  wait(1s)
  Rows { plate, air, paper, tray, source } = read_ledger(tab)
  places = [plate, air, paper, tray]
  expect places.all(row => row.specks > 0) and places.sum(row => row.specks) == source.specks
  expect paper.specks > plate.specks + air.specks + tray.specks
  expect places.sum(row => row.charge) == -source.charge and plate.charge > 0 and air.charge < 0
}

test "picking up a tool takes over from her, and she can be asked back" {
  set_time_limit(5m)
  tab = open_studio(address: "/")
  expect tab.is_visible("Take over") and tab.has_text(css("hgroup"), "rush to the edges")
  tab.press("l")
  wait(300ms)
  expect tab.is_visible("Pick a color and dust the plate, or wipe it to draw afresh.")
  expect tab.attribute("Light pen", "aria-pressed") == "true"

  ask_her_back(tab)
  wait(100ms)
  expect tab.is_visible("Take over")
}

test "Let her print has a tip about the plate and the sheet, which Take over doesn't show" {
  set_time_limit(5m)
  tab = open_studio()
  tab.focus("Album")
  tab.press("tab")
  wait(1s)
  for words in ["She wipes the plate", "puts the sheet in the album and takes a new one"] {
    expect tab.has_text(css("[role=tooltip]"), words)
  }

  tab.press("enter")
  wait(500ms)
  expect tab.is_visible("Take over") and tab.texts(css("[role=tooltip]")).is_empty()
}

test "the hint follows a newcomer through Charge all, Dust all and Press" {
  set_time_limit(5m)
  tab = open_studio()
  tab.click("Charge all")
  wait(1500ms)
  expect tab.has_text(css("hgroup"), "Pick a color")

  tab.click("Dust all")
  wait(4s)
  expect tab.is_visible("Press it onto the marked stamp. Click another to move the mark.")

  tab.click("Press")
  wait(3s)
  expect tab.has_text(css("hgroup"), "Pick a color")
}

test "the pen's dial sets the width of its mark" {
  set_time_limit(5m)
  tab = open_studio()
  tab.type("Pen size", "1")
  drag(tab, vec2(80, 100), vec2(80, 100))
  redraw(tab)
  expect glows(color_at(tab, vec2(97, 100))) and is_bare_plate(color_at(tab, vec2(112, 100)))
}

test "the guide explains the flaws, and lists the keys" {
  tab = open_tab("/")
  tab.click("How it works")
  expect tab.has_text(css("dialog"), "Hollow centers")
    and tab.has_text(css("dialog"), "Run off six")
  for topic in ["calls off a pressing", "Shapes and letters.", "Undo.", "The rack.", "The guide."] {
    expect tab.has_text(css("dialog"), topic)
  }

  tab.click("Close")
  expect tab.count(css("dialog")) == 0
}

test "on a phone, the sheet is below the plate, a tap marks a stamp, and nothing is cut off" {
  set_time_limit(5m)
  tab = open_studio()
  tab.resize(390, 800)
  wait(100ms)
  drag(tab, vec2(80, 360), vec2(80, 360))
  redraw(tab)
  expect is_paper(color_at(tab, vec2(80, 360))) and is_bare_plate(color_at(tab, vec2(80, 100)))
  expect color_at(tab, vec2(50.7, 333)).b < 120 and color_at(tab, vec2(50.7, 333)).r > 150
  expect not tab.overflows_horizontally(css("html"))
}

test "a browser with no GPU is told so" {
  tab = open_tab("/")
  wait(50ms)
  expect tab.is_visible("This page needs WebGPU.")
}
