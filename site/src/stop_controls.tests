// Calling off a pressing from the page, and what the page shows of it.
import shading { vec2 }
import test_tabs { BrowserTab, becomes_true, css, wait }
import ./helpers {
  FixedSeed, color_at, drag, is_paper, is_pink, on_stamp, open_studio, redraw, restart_gpu,
  shows_below,
}
import ./session { Seeds }

with test_tabs, Seeds = FixedSeed { seed: 7 }

fn open_with_dusted_bar() -> BrowserTab {
  tab = open_studio()
  tab.type("Pen size", "1")
  drag(tab, vec2(40, 100), vec2(120, 100))
  tab.click("Dust all")
  wait(4s)
  expect becomes_true(30s, () => ledger(tab)[1] == "Air 0 specks 0 charge")
  tab
}

fn ledger(tab: BrowserTab) -> List<Text> { tab.texts(css(".ledger > div")) }

fn says_called_off(tab: BrowserTab) -> Bool { tab.has_text(css("hgroup"), "was called off") }

test "Stop puts a lifting stamp back within half a second, and says so just until then" {
  set_time_limit(5m)
  tab = open_with_dusted_bar()
  before = ledger(tab)
  tab.click("Press")
  wait(250ms)
  tab.click("Stop")
  for _ in 0..7 {
    wait(70ms)
    expect says_called_off(tab) == tab.is_visible("Stop")
  }

  expect tab.is_visible("Let her print") and tab.is_disabled("Undo") and ledger(tab) == before
}

// The roller is paler than usual, since it's fading. This looks to the right of the bar.
fn shows_roller(tab: BrowserTab, row: F32) -> Bool {
  shows_below(tab, vec2(150, row), 4, rubber => rubber.r > rubber.g + 25)
}

// How many of 40 places along a row of the bar are pink.
fn pink_along(tab: BrowserTab, row: F32) -> Int {
  List.filled_by(40, k => color_at(tab, vec2(F32(40 + k * 2), row))).count(is_pink)
}

test "the stamp slides back blank from under the roller, and the plate keeps the bar's lower half" {
  set_time_limit(5m)
  tab = open_with_dusted_bar()
  tab.click("Press")
  wait(950ms)
  tab.click("Stop")
  redraw(tab)
  expect says_called_off(tab) and is_paper(color_at(tab, vec2(80, 60)))
  expect shows_roller(tab, 97)

  // It's between the plate and the sheet now.
  redraw(tab, duration: 135ms)
  expect not is_paper(color_at(tab, vec2(80, 60))) and is_paper(color_at(tab, vec2(180, 60)))
  expect shows_roller(tab, 97) and not shows_roller(tab, 115)

  redraw(tab, duration: 290ms)
  expect tab.is_visible("Let her print") and ledger(tab)[2] == "Paper 0 specks 0 charge"

  // A roller always leaves the most stubborn specks behind.
  expect pink_along(tab, 88) < 10 and pink_along(tab, 112) > 30

  for key in ["s", "d", "p"] { tab.press(key) }
  wait(6500ms)
  restart_gpu(tab)
  expect not shows_below(tab, on_stamp(0, 0, vec2(80, 70)), 30, color => not is_paper(color))
  for top in [76, 104] {
    expect shows_below(tab, on_stamp(1, 0, vec2(80, F32(top))), 10, color => is_pink(color))
  }
}
