// Where things are on the desk. Its units are the plate's cells, from the plate's top left corner.
import shading { Camera2d, Quad, Vec2, vec2 }
import ../rules/paper { Stamp, stamp_count, stamps_across, stamps_down }
import ../rules/plate

pub data Rect { center: Vec2, size: Vec2 }

pub const plate_size = vec2(plate.columns, plate.rows)
pub const plate_rect = Rect { center: plate_size / 2, size: plate_size }
pub const tray_rect = Rect { center: vec2(plate_size.x / 2, 225), size: vec2(174, 26) }

// A stamp is the size of the plate with a border, and a sheet has a selvage around its stamps. On
// the desk, the sheet is drawn at half that size.
pub const stamp_border = 8
pub const selvage: F32 = 28
pub const stamp_size = plate_size + stamp_border * 2
pub const sheet_size = stamp_size * vec2(stamps_across, stamps_down) + selvage * 2

pub fn Rect.nowhere() -> Rect { Rect { center: vec2(-9999, -9999), size: Vec2.zero() } }

pub fn Rect.mix(self, other: Rect, share: F32) -> Rect {
  Rect { center: @center.mix(other.center, share), size: @size.mix(other.size, share) }
}

pub fn Rect.bottom(self) -> F32 { @center.y + @size.y / 2 }

pub fn Rect.top_left(self) -> Vec2 { @center - @size / 2 }

pub fn Rect.grown(self, by: F32) -> Rect { Rect { center: @center, size: @size + by * 2 } }

pub fn Rect.quad(self) -> Quad { Quad.rectangle(@center, @size, 0) }

// How far a point is outside the rectangle, whose corners are rounded. It's negative inside.
pub fn Rect.distance(self, to: Vec2, corner: F32 = 0) -> F32 {
  beyond = (to - @center).abs() - @size / 2 + corner
  beyond.max(Vec2.zero()).length() + min(max(beyond.x, beyond.y), 0) - corner
}

// Where a stamp is, on a sheet that's at `sheet`.
pub fn stamp_in(sheet: Rect, stamp: Stamp) -> Rect {
  scale = sheet.size.x / sheet_size.x
  slot = vec2(F32(stamp % stamps_across), F32(stamp / stamps_across))
  Rect {
    center: sheet.top_left() + ((slot + 0.5) * stamp_size + selvage) * scale,
    size: stamp_size * scale,
  }
}

// `pixel` is the size of one of the canvas's pixels.
pub data Layout { camera: Camera2d, pixel: F32, sheet: Rect }

// How much of the desk has to be shown, with the sheet beside the plate or below it.
const wide = Rect { center: vec2(238, 115), size: vec2(526, 266) }
const tall = Rect { center: vec2(80, 198), size: vec2(204, 426) }

// Fits the desk to a canvas of this many pixels. The sheet goes beside the plate or below it,
// whichever lets them be larger, going by whole pixels.
pub fn Layout.new(canvas: Vec2) -> Layout {
  if canvas.x.round() / wide.size.x >= canvas.y.round() / tall.size.y {
    fit(canvas, shown: wide, sheet: Rect { center: vec2(338, 115), size: sheet_size / 2 })
  } else {
    fit(canvas, shown: tall, sheet: Rect { center: vec2(80, 325), size: sheet_size / 3 })
  }
}

fn fit(canvas: Vec2, shown: Rect, sheet: Rect) -> Layout {
  pixels = canvas.max(vec2(1, 1))
  pixel = max(shown.size.x / pixels.x, shown.size.y / pixels.y)
  size = pixels * pixel
  Layout { camera: Camera2d { top_left: shown.center - size / 2, size }, pixel, sheet }
}

// The same view, for a picture that's this many dots across.
pub fn Layout.in_dots(self, across: Int) -> Layout {
  Layout { ..self, pixel: @camera.size.x / F32(across) }
}

pub fn Layout.stamp_at(self, at: Vec2) -> Stamp? {
  for stamp in 0..stamp_count {
    if stamp_in(@sheet, stamp).distance(at) <= 0 { return stamp }
  }

  none
}

// The place that one of the canvas's pixels shows.
pub fn Layout.on_desk(self, pixel: Vec2) -> Vec2 { @camera.top_left + pixel * @pixel }
