// What the page's tests use to look at the desk's picture.
import shading { Vec2, vec2 }
import test_tabs { BrowserTab, TestColor, css }
import ./pages { on_stamp, pixel_of, redraw }

pub fn color_at(tab: BrowserTab, at: Vec2) -> TestColor {
  (x, y) = pixel_of(tab, at)
  tab.color_at(css("canvas"), x, y)
}

pub fn glows(color: TestColor) -> Bool { color.b > 130 and color.b > color.r + 50 }

pub fn is_bare_plate(color: TestColor) -> Bool { max(color.r, max(color.g, color.b)) < 80 }

pub fn is_pink(color: TestColor) -> Bool { color.r > color.g + 50 and color.r > color.b + 10 }

pub fn is_paper(color: TestColor) -> Bool { color.r > 225 and color.g > 215 and color.b > 195 }

pub fn is_yellow(color: TestColor) -> Bool { color.r > 200 and color.g > 170 and color.b < 110 }

pub fn is_red(color: TestColor) -> Bool { color.r > 130 and color.g < 110 and color.b < 70 }

// Whether any pixel on the way down from `top` passes the test.
pub fn shows_below(tab: BrowserTab, top: Vec2, cells: Int, passes: fn(TestColor) -> Bool) -> Bool {
  for k in 0..cells * 2 {
    if passes(color_at(tab, top + vec2(0, F32(k) / 2))) { return true }
  }

  false
}

// The stamps that have the marker's brackets at their top and their bottom, in the wide layout.
pub fn marked_stamps(tab: BrowserTab) -> List<Int> {
  redraw(tab)
  List.filled_by(6, stamp => stamp).filter(stamp => {
    [-8, 208].all(y => {
      color = color_at(tab, on_stamp(F32(stamp % 3), F32(stamp / 3), vec2(6, F32(y))))
      color.r > 150 and color.b < 120
    })
  })
}
