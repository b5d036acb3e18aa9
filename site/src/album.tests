import shading { vec2 }
import test_tabs { BrowserTab, becomes_true, css, wait }
import ./helpers/albums { color_on, draw_pictures_for, open_album, save, shows }
import ./helpers/inking { Inking, looks_like, spots_of }
import ./helpers/looks { color_at, is_paper, is_pink }
import ./helpers/pages {
  FixedSeed, ask_her_back, drag_bar, on_stamp, open_studio, print_bar, redraw,
}
import ./helpers/png { Pixels }
import ./opening { Seeds }
import ./rules/paper { Impression }
import ./scene/portrait { Readback }
import ./world { World }

with test_tabs, Seeds = FixedSeed { seed: 7 }

// The picture has every speck of the sheet, in its place and its color, and is paper elsewhere.
fn expect_picture_of(sheet: [Impression], picture: Pixels) {
  expect (picture.width, picture.height) == (1812, 1524)
  inked = Inking(sheet)
  for impression in sheet {
    for spot in spots_of(impression) {
      color = color_on(picture, spot.stamp, spot.x, spot.y)
      expect min(color.r, min(color.g, color.b)) < 170
    }

    pure = inked.pure_spots(impression)
    expect pure.size > 20
    for spot in pure {
      expect looks_like(color_on(picture, spot.stamp, spot.x, spot.y), spot.ink)
    }
  }

  for stamp in 0..6 {
    for y in 128..200 * 256 by 256 {
      for x in 128..160 * 256 by 256 {
        if inked.around(stamp, x, y) == :bare { expect is_paper(color_on(picture, stamp, x, y)) }
      }
    }
  }
}

test "a new sheet is blank, and the old one is saved from the album with every speck in place" {
  set_time_limit(10m)
  tab = open_studio(address: "/")
  tab.click("New sheet")
  wait(900ms)
  redraw(tab, duration: 200ms)
  expect is_paper(color_at(tab, on_stamp(0, 0, vec2(8, 80))))

  open_album(tab)
  expect shows(tab, "Sheet 2, on the desk")
  expect_picture_of([], save(tab, "stamps-2.png"))

  tab.click("Older")
  expect shows(tab, "Sheet 1") and tab.is_disabled("Older")
  printed = World.under_way(7).studio.workshop.sheet
  expect printed.size == 9
  expect_picture_of(printed, save(tab, "stamps-1.png"))
}

// Which stamps have the bar in pink. Its edges print best.
fn stamps_with_bar(picture: Pixels) -> List<Int> {
  List.filled_by(6, stamp => stamp).filter(stamp => {
    List.filled_by(40, k => color_on(picture, stamp, (60 + k) * 256, 83 * 256)).count(is_pink) > 20
  })
}

test "the desk's sheet is pictured afresh each time, and once more when it's finished" {
  set_time_limit(10m)
  tab = open_studio()
  open_album(tab)
  expect shows(tab, "Sheet 1, on the desk")
  expect stamps_with_bar(save(tab, "stamps-1.png")).is_empty()
  tab.click("Close")

  // A sheet with nothing on it isn't finished.
  tab.click("New sheet")
  wait(1100ms)
  drag_bar(tab)
  for key in ["s", "s", "s", "s", "s", "d", "p"] { tab.press(key) }
  wait(6500ms)
  open_album(tab)
  wait(1s)
  expect shows(tab, "Sheet 1, on the desk") and tab.is_disabled("Older")
  expect stamps_with_bar(save(tab, "stamps-1.png")) == [5]
  tab.click("Close")

  // This sheet is finished while the album is open.
  tab.click("New sheet")
  tab.click("Album")
  wait(900ms)
  redraw(tab, duration: 200ms)
  expect shows(tab, "Sheet 1") and tab.is_disabled("Older") and tab.is_disabled("Newer")
  expect stamps_with_bar(save(tab, "stamps-1.png")) == [5]
}

test "each pressing prints on the stamp that was marked when it was asked for" {
  set_time_limit(10m)
  tab = open_studio()
  drag_bar(tab)

  // All this is typed before the new sheet is on the desk.
  for key in ["s", "s", "s", "n", "s", "d", "p", "s", "d", "p", "s"] { tab.press(key) }
  wait(13500ms)
  open_album(tab)
  expect shows(tab, "Sheet 1, on the desk")
  expect stamps_with_bar(save(tab, "stamps-1.png")) == [1, 2]
}

test "Let her print puts the player's sheet in the album as it is, and she takes the next" {
  set_time_limit(10m)
  tab = open_studio()
  print_bar(tab)
  open_album(tab)
  expect shows(tab, "Sheet 1, on the desk")
  pressed = save(tab, "stamps-1.png")
  expect stamps_with_bar(pressed) == [0]
  tab.click("Close")

  ask_her_back(tab)
  wait(900ms)
  redraw(tab, duration: 200ms)
  open_album(tab)
  expect shows(tab, "Sheet 2, on the desk")
  tab.click("Older")
  expect shows(tab, "Sheet 1") and save(tab, "stamps-1.png") == pressed
}

fn finish_sheets(tab: BrowserTab, count: Int) {
  for _ in 0..count {
    tab.click("Press")
    tab.click("New sheet")
    wait(3600ms)
  }
}

test "past 24 sheets, the album lets go of hers and keeps the player's, in order" {
  set_time_limit(10m)
  tab = open_studio(address: "/")
  tab.click("New sheet")
  wait(1100ms)
  finish_sheets(tab, 24)

  tab.click("Album")
  expect shows(tab, "Sheet 26, on the desk") and tab.is_disabled("Newer")
  for number in reverse 2..26 {
    tab.click("Older")
    expect tab.texts(css("dialog h2")) == ["Sheet {number}"]
  }

  expect tab.is_disabled("Older")
  tab.click("Newer")
  expect tab.texts(css("dialog h2")) == ["Sheet 3"]
}

// Opens the album, which starts at `newest`, and leafs back through it.
fn oldest_title(tab: BrowserTab, newest: Str) -> Text {
  tab.click("Album")
  expect shows(tab, newest)
  while not tab.is_disabled("Older") { tab.click("Older") }
  title = tab.texts(css("dialog h2"))[0]
  tab.click("Close")
  title
}

test "a sheet is still hers though the player took over during a pressing, and so it's let go" {
  set_time_limit(10m)
  tab = open_studio(address: "/")
  wait(4500ms)
  expect tab.has_text(css("hgroup"), "A speck jumps only if")
  tab.click("Take over")
  expect becomes_true(3s, () => tab.is_visible("Let her print"))

  // Both rows have prints now, so she admires the sheet and takes another.
  ask_her_back(tab)
  wait(7200ms)
  tab.click("Take over")
  finish_sheets(tab, 22)
  expect oldest_title(tab, "Sheet 24, on the desk") == "Sheet 1"
  finish_sheets(tab, 1)
  expect oldest_title(tab, "Sheet 25, on the desk") == "Sheet 2"
}

data SlowGpu {}

SlowGpu is Readback {
  fn lag(self) -> Duration { 1s }
  fn is_refused(self) -> Bool { false }
}

test "a sheet is kept though the GPU is lost as it's read back" with Readback = SlowGpu {} {
  set_time_limit(10m)
  tab = open_studio(address: "/")
  tab.click("New sheet")
  wait(1500ms)
  tab.lose_gpu(missing_for: 1s)
  draw_pictures_for(tab, 2100ms)

  tab.click("Album")
  expect shows(tab, "Sheet 2, on the desk")
  tab.click("Older")
  expect_picture_of(World.under_way(7).studio.workshop.sheet, save(tab, "stamps-1.png"))
}

test "every sheet is kept once and in order, whenever the GPU goes" with Readback = SlowGpu {} {
  set_time_limit(10m)
  tab = open_studio()
  for key in ["p", "n", "p", "n"] { tab.press(key) }

  // The first sheet is finished after 3.5 seconds, and the desk's picture may be ahead of it.
  wait(3200ms)
  tab.click("Album")
  tab.click("Close")
  wait(each(0ms, 700ms, 1500ms, 2500ms))
  for _ in 0..each(1, 2) {
    tab.lose_gpu(missing_for: 1s)
    draw_pictures_for(tab, 2100ms)
  }

  expect becomes_true(5s, () => tab.is_visible("Let her print"))

  tab.click("Album")
  expect shows(tab, "Sheet 3, on the desk")
  for title in ["Sheet 2", "Sheet 1"] {
    tab.click("Older")
    expect shows(tab, title)
  }

  expect tab.is_disabled("Older")
}

data BusyBrowser { refusals: Int }

BusyBrowser is Readback {
  fn lag(self) -> Duration { 0s }

  fn is_refused(edit self) -> Bool {
    @refusals -= 1
    @refusals >= 0
  }
}

// The sheets are finished after 1 and 4.5 seconds, and the browser is asked every 2.
fn expect_both_sheets_after(refusals: Int) {
  tab = open_studio(address: "/")
  for key in ["n", "p", "n"] { tab.press(key) }
  wait(4700ms)
  tab.click("Album")
  wait(100ms)
  expect tab.is_visible("Let her print")
  expect_not_ready(tab, "Sheet 3, on the desk")
  tab.hide()
  wait(2s * (refusals - 2))
  draw_pictures_for(tab, 1s)

  expect shows(tab, "Sheet 3, on the desk")
  tab.click("Older")
  expect shows(tab, "Sheet 2")
  tab.click("Older")
  expect shows(tab, "Sheet 1") and tab.is_disabled("Older")
  expect_picture_of(World.under_way(7).studio.workshop.sheet, save(tab, "stamps-1.png"))
}

test "both sheets outlast two refusals, in order" with Readback = BusyBrowser { refusals: 2 } {
  set_time_limit(10m)
  expect_both_sheets_after(2)
}

test "the album doesn't give up on a picture" with Readback = BusyBrowser { refusals: 12 } {
  set_time_limit(10m)
  expect_both_sheets_after(12)
}

fn expect_not_ready(tab: BrowserTab, title: Str) {
  expect tab.texts(css("dialog h2")) == [title] and tab.count(css("dialog img")) == 0
  expect tab.has_text(css("dialog"), "The picture of {title.cut(',').0} isn't ready")
  expect tab.is_disabled("Save") and tab.is_enabled("Close")
}

fn look_at_desk_sheet(tab: BrowserTab, title: Str) {
  open_album(tab)
  expect shows(tab, title)
  tab.click("Close")
}

test "with no GPU, the album says that a picture isn't ready, and shows it once the GPU is back" {
  set_time_limit(10m)
  tab = open_studio()
  if each(true, false) { look_at_desk_sheet(tab, "Sheet 1, on the desk") }
  print_bar(tab)
  tab.lose_gpu(missing_for: 30s)
  tab.click("Album")
  wait(200ms)
  expect_not_ready(tab, "Sheet 1, on the desk")

  draw_pictures_for(tab, 33s)
  expect shows(tab, "Sheet 1, on the desk")
  expect stamps_with_bar(save(tab, "stamps-1.png")) == [0]
}

test "with no GPU, each picture that's still true can be seen and saved, and no other" {
  set_time_limit(10m)
  tab = open_studio()
  print_bar(tab)
  tab.click("New sheet")
  wait(900ms)
  redraw(tab, duration: 200ms)
  print_bar(tab)
  look_at_desk_sheet(tab, "Sheet 2, on the desk")
  is_printed_again = each(false, true)
  if is_printed_again { print_bar(tab) }

  tab.lose_gpu(missing_for: 1m)
  tab.click("Album")
  if is_printed_again {
    expect_not_ready(tab, "Sheet 2, on the desk")
  } else {
    expect shows(tab, "Sheet 2, on the desk") and stamps_with_bar(save(tab, "stamps-2.png")) == [0]
  }

  tab.click("Older")
  expect shows(tab, "Sheet 1") and stamps_with_bar(save(tab, "stamps-1.png")) == [0]
  tab.click("Close")
  expect tab.count(css("dialog")) == 0
}

test "an old picture doesn't show while the new one is being made" with Readback = SlowGpu {} {
  set_time_limit(10m)
  tab = open_studio()
  look_at_desk_sheet(tab, "Sheet 1, on the desk")
  tab.click("Press")
  wait(2s)
  tab.click("Album")
  expect_not_ready(tab, "Sheet 1, on the desk")
  expect shows(tab, "Sheet 1, on the desk") and tab.is_enabled("Save")
}
