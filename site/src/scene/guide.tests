import test_tabs { BrowserTab, TestColor, css, wait }
import ../helpers/albums { open_album }
import ../helpers/ledgers { ledger_text, strip_width }
import ../helpers/looks { color_at, glows, is_bare_plate, is_paper }
import ../helpers/pages {
  FixedSeed, ask_her_back, drag, drag_bar, on_stamp, open_studio, redraw, restart_gpu,
}
import ../opening { Seeds }

with test_tabs, Seeds = FixedSeed { seed: 7 }

// Eight pixels along a row, which cross one of the guide's lines and the gap beside it.
fn strip_at(tab: BrowserTab, at: Vec2) -> List<TestColor> {
  List.filled_by(8, k => color_at(tab, at + vec2(F32(k) * 0.64, 0)))
}

fn is_ruled_in_blue(strip: [TestColor]) -> Bool {
  strip.any(color => color.b > 100 and color.b > color.r + 40 and color.g > color.r + 15)
    and strip.any(color => color.b < 85)
    and not strip.any(color => glows(color))
}

fn shows_guide(tab: BrowserTab, at: Vec2 = vec2(78, 100)) -> Bool {
  redraw(tab)
  is_ruled_in_blue(strip_at(tab, at))
}

// Prints the bar in blue on the first stamp, and leaves the plate clean.
fn open_with_blue_print() -> BrowserTab {
  tab = open_studio()
  tab.type("Electrode", "1")
  drag_bar(tab)
  for button in ["Blue", "Dust all", "Press", "Wipe", "Wipe"] { tab.click(button) }
  wait(9s)
  restart_gpu(tab)
  tab
}

test "the guide shows the marked stamp's print where it lies, unless it's off or she's at work" {
  set_time_limit(10m)
  tab = open_with_blue_print()
  expect tab.is_checked("Guide")
  for at in [vec2(78, 100), vec2(78, 83), vec2(78, 117), vec2(23, 103), vec2(132, 100)] {
    expect is_ruled_in_blue(strip_at(tab, at))
  }

  for at in [vec2(78, 77), vec2(78, 123), vec2(12, 100), vec2(143, 100)] {
    expect not is_ruled_in_blue(strip_at(tab, at))
  }

  tab.press("s")
  expect not shows_guide(tab)
  for _ in 0..5 { tab.press("s") }
  expect shows_guide(tab)

  tab.click("Guide")
  expect not shows_guide(tab)
  tab.press("space")
  expect shows_guide(tab)

  // She takes a second to put the sheet away, and the print is on the desk till then.
  ask_her_back(tab)
  expect not shows_guide(tab)
  tab.click("Take over")
  expect shows_guide(tab)
}

test "a color that Escape calls off is neither on the stamp nor in the guide" {
  set_time_limit(10m)
  tab = open_with_blue_print()
  for button in ["Charge all", "Yellow", "Dust all", "Press"] { tab.click(button) }
  wait(5650ms)
  tab.press("escape")
  wait(100ms)
  expect tab.has_text(css("hgroup"), "was called off")

  // The plate has to be clean for the guide to be seen.
  for _ in 0..3 { tab.click("Wipe") }
  wait(8s)
  restart_gpu(tab)
  expect strip_width(tab, :paper, :yellow) == 0
  expect shows_guide(tab) and shows_guide(tab, at: vec2(78, 83))
  expect strip_at(tab, vec2(78, 40)).all(is_bare_plate)
  expect is_paper(color_at(tab, on_stamp(0, 0, vec2(78, 40))))
}

// The ledger and the album's picture, after a second color has gone on over the bar.
fn overprinted(is_guide_on: Bool) -> (List<Text>, List<u8>) {
  // Frames come every 66 or 67 ms of the test's clock, and each tab has to open in step with them.
  wait(Duration.from_ms(66 * 67 - Clock.now().ms() % (66 * 67)))
  tab = open_with_blue_print()
  if not is_guide_on { tab.click("Guide") }
  drag(tab, vec2(80, 60), vec2(80, 60))
  for button in ["Lay stencil 1", "Yellow", "Dust all", "Press"] { tab.click(button) }
  wait(12s)
  figures = ledger_text(tab)
  open_album(tab)
  tab.click("Save")
  picture = tab.downloads().last()?.body else panic("nothing was saved")
  tab.close()
  (figures, picture)
}

test "a second color prints speck for speck the same with the guide on or off" {
  set_time_limit(10m)
  expect overprinted(true) == overprinted(false)
}
