// Stopping by the button and by Escape, and what the page shows of a pressing that's called off.
import shading { vec2 }
import test_tabs { BrowserTab, becomes_true, css, wait }
import ./helpers/ledgers { empty_row, read_ledger }
import ./helpers/looks { color_at, is_paper, is_pink, shows_below }
import ./helpers/pages {
  FixedSeed, drag, drag_bar, on_stamp, open_studio, point_at, redraw, restart_gpu,
}
import ./session { Seeds }

with test_tabs, Seeds = FixedSeed { seed: 7 }

fn open_with_dusted_bar() -> BrowserTab {
  tab = open_studio()
  drag_bar(tab)
  tab.click("Dust all")
  wait(4s)
  expect becomes_true(30s, () => read_ledger(tab).air == empty_row)
  tab
}

fn says_called_off(tab: BrowserTab) -> Bool { tab.has_text(css("hgroup"), "was called off") }

test "Stop puts a lifting stamp back within half a second, and says so just until then" {
  set_time_limit(5m)
  tab = open_with_dusted_bar()
  before = read_ledger(tab)
  tab.click("Press")
  wait(250ms)
  tab.click("Stop")
  for _ in 0..7 {
    wait(70ms)
    expect says_called_off(tab) == tab.is_visible("Stop")
  }

  expect tab.is_visible("Let her print") and tab.is_disabled("Undo") and read_ledger(tab) == before
}

// The roller is paler than usual, since it's fading. This looks to the right of the bar.
fn shows_roller(tab: BrowserTab, row: F32) -> Bool {
  shows_below(tab, vec2(150, row), 4, rubber => rubber.r > rubber.g + 25)
}

// How many of 40 places along a row of the bar are pink.
fn pink_along(tab: BrowserTab, row: F32) -> Int {
  List.filled_by(40, k => color_at(tab, vec2(F32(40 + k * 2), row))).count(is_pink)
}

test "the stamp slides back blank from under the roller, and the plate keeps the bar's lower half" {
  set_time_limit(5m)
  tab = open_with_dusted_bar()
  tab.click("Press")
  wait(950ms)
  tab.click("Stop")
  redraw(tab)
  expect says_called_off(tab) and is_paper(color_at(tab, vec2(80, 60)))
  expect shows_roller(tab, 97)

  // It's between the plate and the sheet now.
  redraw(tab, duration: 135ms)
  expect not is_paper(color_at(tab, vec2(80, 60))) and is_paper(color_at(tab, vec2(180, 60)))
  expect shows_roller(tab, 97) and not shows_roller(tab, 115)

  redraw(tab, duration: 290ms)
  expect tab.is_visible("Let her print") and read_ledger(tab).paper == empty_row

  // A roller always leaves the most stubborn specks behind.
  expect pink_along(tab, 88) < 10 and pink_along(tab, 112) > 30

  for key in ["s", "d", "p"] { tab.press(key) }
  wait(6500ms)
  restart_gpu(tab)
  expect not shows_below(tab, on_stamp(0, 0, vec2(80, 70)), 30, color => not is_paper(color))
  for top in [76, 104] {
    expect shows_below(tab, on_stamp(1, 0, vec2(80, F32(top))), 10, color => is_pink(color))
  }
}

test "Escape calls off a pressing, wherever the focus is, and though a tip is showing" {
  set_time_limit(5m)
  tab = open_studio()
  for place in ["Press", "Run off six", "Words to letter", css("canvas")] {
    tab.click("Press")
    tab.focus(place)
    tab.hover(place)
    wait(500ms)
    expect tab.count(css("[role=tooltip]")) == (if place == "Run off six" { 1 } else { 0 })
    tab.press("escape")
    wait(100ms)
    expect says_called_off(tab)
    wait(400ms)
    expect tab.is_visible("Let her print")
  }

  tab.press("escape")
  wait(100ms)
  expect tab.is_visible("Let her print")
}

test "Escape does nothing while she works, and her pressing prints after Take over and Stop" {
  set_time_limit(5m)
  tab = open_studio(address: "/")
  paper_before = read_ledger(tab).paper
  while not tab.has_text(css("hgroup"), "A speck jumps only if") {
    tab.press("escape")
    wait(100ms)
    expect tab.is_visible("Take over")
  }

  wait(750ms)
  tab.click("Take over")
  tab.click("Stop")
  wait(600ms)
  expect tab.is_visible("Stop") and not says_called_off(tab)
  wait(1200ms)
  restart_gpu(tab)
  expect tab.is_visible("Let her print") and read_ledger(tab).paper != paper_before
  expect shows_below(tab, on_stamp(0, 1, vec2(80, 0)), 8, frame => not is_paper(frame))
}

test "an Escape that cancels a shape leaves the dusting alone, even if held, and the next stops it" {
  set_time_limit(5m)
  tab = open_studio()
  for button in ["Box", "Dust all"] { tab.click(button) }
  point_at(tab, vec2(20, 40))
  tab.pointer_down()
  point_at(tab, vec2(140, 90))
  tab.key_down("escape")
  tab.key_repeat("escape")
  tab.key_up("escape")
  tab.pointer_up()
  wait(300ms)
  expect tab.is_visible("Stop") and tab.is_disabled("Lay my drawing")

  tab.press("escape")
  wait(100ms)
  expect tab.is_visible("Let her print")
}

test "an Escape that closes a dialog stops nothing" {
  set_time_limit(5m)
  tab = open_studio()
  drag(tab, vec2(40, 100), vec2(120, 100))
  for button in ["Wipe", "Run off six"] { tab.click(button) }
  wait(100ms)
  for button in ["How it works", "Album", "Remove stencil 1"] {
    tab.click(button)
    wait(100ms)
    expect tab.count(css("dialog[open]")) == 1
    tab.press("escape")
    wait(500ms)
    expect tab.count(css("dialog[open]")) == 0 and tab.is_visible("Stop")
  }

  tab.press("escape")
  wait(100ms)
  expect tab.is_visible("Let her print")
}
