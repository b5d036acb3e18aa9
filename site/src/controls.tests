import shading { vec2 }
import test_tabs { BrowserTab, css, wait }
import ./helpers/ledgers { plate_charge, read_ledger, strip_width }
import ./helpers/looks { color_at, glows, is_bare_plate }
import ./helpers/pages { caption, drag, dust_a_dash, open_studio, point_at, redraw }

with test_tabs

test "each job's key starts it and explains it, and Stop ends it" {
  set_time_limit(5m)
  tab = open_studio()
  for (key, words) in [
    ("n", "This sheet goes in the album."),
    ("shift+c", "A corona wire sprays"),
    ("w", "A wipe never gets it all"),
    ("d", "Specks rush to the edges first"),
  ] {
    tab.press(key)
    wait(400ms)
    expect caption(tab).starts_with(words)
    tab.click("Stop")
    wait(100ms)
    expect tab.is_visible("Let her print")
  }

  // A stamp that's in the press has to go back first.
  tab.press("p")
  wait(400ms)
  expect caption(tab).starts_with("A speck jumps only if")
  tab.click("Stop")
  wait(200ms)
  expect tab.is_visible("Stop")
  wait(300ms)
  expect tab.is_visible("Let her print")
}

test "Run off six goes on from one stamp to the next" {
  set_time_limit(5m)
  tab = open_studio()
  tab.click("Run off six")
  wait(5s)
  expect caption(tab).starts_with("A speck jumps only if")
  wait(1700ms)
  expect caption(tab).starts_with("Specks rush to the edges first")
}

test "each jar fills the puffer with its own ink" {
  set_time_limit(5m)
  tab = open_studio()
  for used, jar in ["Yellow", "Orange", "Pink", "Green", "Blue", "Soot"] {
    tab.click(jar)
    point_at(tab, vec2(80, 0))
    tab.pointer_down()
    wait(100ms)
    tab.pointer_up()
    wait(300ms)
    expect tab.attribute(jar, "aria-pressed") == "true"

    // The inks are in the order of the jars.
    for index, ink in Ink.all { expect (strip_width(tab, :air, ink) == 0) == (index > used) }
  }
}

// A key that's down for a moment too long repeats.
fn hold(tab: BrowserTab, key: Str) {
  tab.key_down(key)
  for _ in 0..5 {
    wait(30ms)
    tab.key_repeat(key)
  }

  tab.key_up(key)
}

test "holding P presses the stamp just once" {
  set_time_limit(5m)
  tab = open_studio()
  hold(tab, "p")
  expect tab.is_visible("Stop")
  wait(2600ms)
  expect tab.is_visible("Let her print")
}

test "a job whose key is held is done just once, but a held arrow goes on turning a dial" {
  set_time_limit(5m)
  tab = open_studio()
  for (key, time) in [("w", 1300ms), ("d", 3600ms), ("p", 2500ms), ("n", 1s)] {
    hold(tab, key)
    expect tab.is_visible("Stop")
    wait(time)
    expect tab.is_visible("Let her print")
  }

  tab.type("Pull", "0.5")
  tab.focus("Pull")
  hold(tab, "right")
  expect tab.value("Pull") == "0.56"
}

test "Undo and Ctrl+Z each take back one mark, and are off while a job runs" {
  set_time_limit(5m)
  tab = open_studio()
  expect tab.is_disabled("Undo")
  drag(tab, vec2(40, 60), vec2(120, 60))
  one_bar = plate_charge(tab)
  drag(tab, vec2(40, 140), vec2(120, 140))
  two_bars = plate_charge(tab)

  tab.click("New sheet")
  tab.press("ctrl+z")
  expect plate_charge(tab) == two_bars and tab.is_disabled("Undo")
  wait(1s)
  tab.key_down("control")
  hold(tab, "z")
  tab.key_up("control")
  expect plate_charge(tab) == one_bar and one_bar != two_bars

  tab.click("Undo")
  expect plate_charge(tab) == 0 and tab.is_disabled("Undo")
}

test "the pen's dial sets the width of its mark" {
  set_time_limit(5m)
  tab = open_studio()
  tab.type("Pen size", "1")
  drag(tab, vec2(80, 100), vec2(80, 100))
  redraw(tab)
  expect glows(color_at(tab, vec2(97, 100))) and is_bare_plate(color_at(tab, vec2(112, 100)))
}

// How many specks land in the middle of a fully charged plate, from a short puff.
fn landed_with_electrode(level: Str) -> Int {
  tab = open_studio()
  tab.click("Charge all")
  wait(1200ms)
  tab.type("Electrode", level)
  tab.click("Puffer")
  point_at(tab, vec2(80, 80))
  tab.pointer_down()
  wait(600ms)
  landed = read_ledger(tab).plate.specks
  tab.close()
  landed
}

test "the electrode's dial fills in the middle of a solid" {
  set_time_limit(5m)
  expect landed_with_electrode("1") > landed_with_electrode("0") * 5 + 500
}

test "with the weakest pull, the paper takes nothing from a charged plate" {
  set_time_limit(5m)
  tab = open_studio()
  dust_a_dash(tab)
  tab.type("Pull", "0")
  tab.click("Press")
  wait(2s)
  counted = read_ledger(tab)

  // Only fog, which has no charge under it, is held so lightly.
  expect counted.plate.specks > 500 and counted.paper.specks < counted.plate.specks / 10
}

test "whatever has a tip for the mouse can take the focus, and so show it" {
  set_time_limit(5m)
  tab = open_studio()
  expect tab.count(css("[data-tip]")) > 10
  expect tab.count(css(`[data-tip]:not(button, [tabindex="0"])`)) == 0
}
