// The guide, which shows a stamp's prints on the plate where a pressing with no slip would meet
// them. It's ruled in slanting lines, since charge glows and powder comes in specks.
import graphics { RenderPass, Texture }
import shading { Rgb, Vec2, abs, black, fract, smoothstep, vec2 }
import ./layout { plate_rect, stamp_border, stamp_size }
import ./paint { inside, paint }

// Cells from one line to the next, along a row.
const pitch: F32 = 4

// `picture` is the stamp's, and is white where there's no powder.
pub fn draw(edit pass: RenderPass, picture: Texture, pixel: F32) {
  paint(edit pass, plate_rect, at => {
    seen = blurred(picture, at)
    cover = 1 - min(seen.r, min(seen.g, seen.b))
    to_line = abs(fract((at.x + at.y) / pitch) - 0.5) * pitch
    ruling = 0.045 + inside(to_line - 0.55, pixel * 1.4) * 0.16
    ink_of(seen, cover).opaque() * (smoothstep(0.2, 0.65, cover) * ruling)
  })
}

// A stray speck of fog is lost in this, but the finest line isn't.
fn blurred(picture: Texture, at: Vec2) -> Rgb {
  var sum = black
  for offset in [vec2(-1, -1), vec2(1, -1), vec2(-1, 1), vec2(1, 1)] {
    sum += picture.sample((at + offset * 0.6 + stamp_border) / stamp_size, mip_level: 2).rgb()
  }

  sum / 4
}

// The ink, without the paper that shows through it. A dark one is paled, to show on the plate.
fn ink_of(seen: Rgb, cover: F32) -> Rgb {
  ink = (seen - (1 - cover)) / max(cover, 0.01)
  ink + (1 - max(ink.r, max(ink.g, ink.b))).powi(2) * 0.5
}
