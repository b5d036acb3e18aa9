// What the page's tests use to open the album, save a picture and look in it.
import test_tabs { BrowserTab, TestColor, becomes_true, css, wait }
import ./pages { redraw }
import ./png { Pixels }

// The page draws a picture once, as the album opens, so the tab has to be drawing then.
pub fn open_album(tab: BrowserTab) {
  tab.set_gpu_drawing(true)
  tab.click("Album")
  redraw(tab)
}

// Frames are slow to draw, so the tab is hidden while the page draws its pictures.
pub fn draw_pictures_for(tab: BrowserTab, time: Duration) {
  tab.hide()
  tab.set_gpu_drawing(true)
  wait(time)
  tab.set_gpu_drawing(false)
  tab.show()
}

// Waits for the page with this title, and for its picture.
pub fn shows(tab: BrowserTab, title: Str) -> Bool {
  becomes_true(
    5s,
    () => tab.texts(css("dialog h2")) == [title] and tab.is_visible(css("dialog img")),
  )
}

pub fn save(tab: BrowserTab, name: Str) -> Pixels {
  tab.click("Save")
  file = tab.downloads().last() else panic("nothing was saved")
  expect file.name == name
  png.decode(file.body)
}

// The color at a place on a stamp, in ticks. This is worked out by hand: there are three pixels to
// a cell, and the first stamp's cells start 46 in, past the backing, the selvage and its border.
pub fn color_on(picture: Pixels, stamp: Int, x: Int, y: Int) -> TestColor {
  (left, top) = (46 + stamp % 3 * 176, 46 + stamp / 3 * 216)
  picture.at((left * 256 + x) * 3 / 256, (top * 256 + y) * 3 / 256)
}
