// The perforated paper: a whole sheet, or one stamp that has been lifted out of it.
import graphics { RenderPass }
import shading { Rgb, Vec2, abs, floor, noise, round, srgb, vec2, white }
import ../rules/paper { Stamp, stamp_count }
import ./inks
import ./layout { Rect, selvage, sheet_size, stamp_size }
import ./paint { inside, over, paint, shadow }
import ./prints { Prints }

const cream = srgb(0xfaf3e3)
const marker = srgb(0xe0a020)

// These are in a stamp's own cells, whatever size it's drawn at. The pitch divides both its sides.
const hole_pitch: F32 = 8
const hole_radius: F32 = 2.1

// `lifted` leaves a gap in the sheet.
pub fn draw(edit pass: RenderPass, prints: Prints, place: Rect, lifted: Stamp?, pixel: F32) {
  gap = if lifted is some(stamp) { layout.stamp_in(place, stamp) } else { Rect.nowhere() }
  draw_paper(edit pass, place, gap, prints.inks_used, pixel)
  for stamp in 0..stamp_count {
    if lifted != stamp { prints.draw(edit pass, stamp, layout.stamp_in(place, stamp)) }
  }
}

pub fn draw_blank(edit pass: RenderPass, place: Rect, pixel: F32) {
  draw_paper(edit pass, place, Rect.nowhere(), 0, pixel)
}

fn draw_paper(edit pass: RenderPass, place: Rect, gap: Rect, inks_used: u32, pixel: F32) {
  scale = place.size.x / sheet_size.x
  paint(edit pass, place.grown(10), at => {
    local = (at - place.top_left()) / scale - selvage
    solid = inside(-distance_to_hole(local) * scale, pixel) * inside(-gap.distance(at), pixel)
    color = fibers(local) * selvage_marks(local, inks_used, pixel / scale)
    over(color.opaque() * (inside(place.distance(at), pixel) * solid), shadow(place, at, 2.5))
  })
}

pub fn draw_lifted(edit pass: RenderPass, prints: Prints, stamp: Stamp, place: Rect, pixel: F32) {
  scale = place.size.x / stamp_size.x
  paint(edit pass, place.grown(16), at => {
    local = (at - place.top_left()) / scale
    edge = max(place.distance(at), -distance_to_hole(local) * scale)
    over(fibers(local).opaque() * inside(edge, pixel), shadow(place, at, 7 * scale * scale))
  })

  prints.draw(edit pass, stamp, place)
}

// Brackets in the corners of the stamp that's marked for pressing.
pub fn draw_marker(edit pass: RenderPass, place: Rect, pixel: F32) {
  paint(edit pass, place.grown(2), at => {
    from_corner = place.size / 2 - (at - place.center).abs()
    bracket = max(abs(place.distance(at, corner: 2)) - 0.7, max(from_corner.x, from_corner.y) - 13)
    marker.opaque() * inside(bracket, pixel)
  })
}

fn fibers(at: Vec2) -> Rgb {
  cream * (0.93 + noise(at * vec2(0.22, 0.45)) * 0.035 + noise(at * 0.02) * 0.035)
}

// Rows of holes run along the sides of every stamp, and on to the edge of the sheet.
fn distance_to_hole(at: Vec2) -> F32 {
  to_line = at - (at / stamp_size).map(round) * stamp_size
  to_hole = at - (at / hole_pitch).map(round) * hole_pitch
  min(vec2(to_line.x, to_hole.y).length(), vec2(to_hole.x, to_line.y).length()) - hole_radius
}

// As on a real sheet, the selvage has a row of rings, and each is filled once its ink is used.
fn selvage_marks(at: Vec2, inks_used: u32, pixel: F32) -> Rgb {
  from_first = at - vec2(sheet_size.x / 2 - selvage - 50, sheet_size.y - selvage * 1.5)
  ink = floor(from_first.x / 20 + 0.5).to_int_clamped(0, 5)
  distance = (from_first - vec2(F32(ink) * 20, 0)).length() - 6.5
  is_used = (inks_used >> ink) & 1 == 1
  white.mix(
    inks.melted[ink],
    inside(if is_used { distance } else { abs(distance + 0.5) - 0.5 }, pixel),
  )
}
