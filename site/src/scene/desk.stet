// The desk, which is a cutting mat under a lamp.
import shading { Rgb, Vec2, fract, noise, smoothstep, srgb, vec2 }
import ./layout { Layout }
import ./paint { inside }

const mat = srgb(0x1f4a47)
const ruling = srgb(0x4d8078)

pub fn color_at(at: Vec2, uv: Vec2, layout: Layout) -> Rgb {
  lines = max(grid(at, 10, layout.pixel) * 0.14, grid(at, 50, layout.pixel) * 0.3)
  wear = 0.88 + noise(at * 0.04) * 0.16 + noise(at * 1.7) * 0.08
  lamplight = 0.3 + 0.8 * smoothstep(0.85, 0.05, (uv - vec2(0.5, 0.35)).length())
  mat.mix(ruling, lines) * (wear * lamplight)
}

fn grid(at: Vec2, spacing: F32, pixel: F32) -> F32 {
  to_line = ((at / spacing + 0.5).map(fract) - 0.5).abs() * spacing
  inside(min(to_line.x, to_line.y) - 0.15, pixel)
}
