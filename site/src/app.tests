// The page as a whole.
import shading { vec2 }
import test_tabs { becomes_true, wait }
import ./helpers/albums { color_on, open_album, save, shows }
import ./helpers/ledgers { plate_charge }
import ./helpers/looks { color_at, is_paper, is_pink, shows_below }
import ./helpers/pages { on_stamp, open_studio }
import ./helpers/png { Pixels }

with test_tabs

test "the page opens on a row of her printed stamps" {
  set_time_limit(5m)
  tab = open_studio(address: "/")
  for across in 0..3 {
    expect shows_below(tab, on_stamp(F32(across), 0, vec2(80, 0)), 8, frame => not is_paper(frame))
    expect is_paper(color_at(tab, on_stamp(F32(across), 1, vec2(80, 8))))
  }
}

// How many of a stamp's cells are pink in their middle, out of 32,000.
fn pink_cells(picture: Pixels, stamp: Int) -> Int {
  List
    .filled_by(160 * 200, k => color_on(picture, stamp, k % 160 * 256 + 128, k / 160 * 256 + 128))
    .count(is_pink)
}

test "Charge all, Dust all and Press print a first stamp, and the album saves it" {
  set_time_limit(10m)
  tab = open_studio()
  tab.click("Charge all")
  wait(1200ms)
  expect plate_charge(tab) == 735_800

  for button in ["Dust all", "Press"] { tab.click(button) }
  wait(6s)
  expect becomes_true(1s, () => tab.is_visible("Let her print"))
  open_album(tab)
  expect shows(tab, "Sheet 1, on the desk")
  picture = save(tab, "stamps-1.png")
  expect pink_cells(picture, 0) > 5000
  for stamp in 1..6 { expect pink_cells(picture, stamp) == 0 }
}
