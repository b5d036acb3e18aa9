// Where things are on the desk. Its units are the plate's cells, from the plate's top left corner.
import shading { Camera2d, Quad, Vec2, vec2 }
import ../rules/plate

pub data Rect { center: Vec2, size: Vec2 }

pub const plate_size = vec2(plate.columns, plate.rows)
pub const plate_rect = Rect { center: plate_size / 2, size: plate_size }
pub const tray_rect = Rect { center: vec2(plate_size.x / 2, 225), size: vec2(174, 26) }

pub fn Rect.bottom(self) -> F32 { @center.y + @size.y / 2 }

pub fn Rect.top_left(self) -> Vec2 { @center - @size / 2 }

pub fn Rect.grown(self, by: F32) -> Rect { Rect { center: @center, size: @size + by * 2 } }

pub fn Rect.quad(self) -> Quad { Quad.rectangle(@center, @size, 0) }

// How far a point is outside the rectangle, whose corners are rounded. It's negative inside.
pub fn Rect.distance(self, to: Vec2, corner: F32 = 0) -> F32 {
  beyond = (to - @center).abs() - @size / 2 + corner
  beyond.max(Vec2.zero()).length() + min(max(beyond.x, beyond.y), 0) - corner
}

// `pixel` is the size of one of the canvas's pixels.
pub data Layout { camera: Camera2d, pixel: F32 }

// Fits the desk to a canvas of this many pixels.
pub fn Layout.new(canvas: Vec2) -> Layout {
  shown = Rect { center: vec2(80, 115), size: vec2(200, 264) }
  pixel = max(shown.size.x / max(canvas.x, 1), shown.size.y / max(canvas.y, 1))
  size = canvas * pixel
  Layout { camera: Camera2d { top_left: shown.center - size / 2, size }, pixel }
}

// `uv` runs from (0, 0) to (1, 1) across the canvas.
pub fn Layout.on_desk(self, uv: Vec2) -> Vec2 { @camera.top_left + uv * @camera.size }
