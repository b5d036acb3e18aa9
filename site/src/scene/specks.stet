// Draws specks, each as a dot of its own.
import gpu
import graphics { RenderPass }
import shading { Quad, Rgba, Vec2, random, smoothstep, vec2 }
import ../rules/plate
import ../rules/powder { Speck }
import ./inks

const ticks_per_unit = 16

// Tens of thousands of specks go to the GPU at each frame, so each is packed into one word. From
// the top, that has 12 bits for each of x and y, and then 3 for each of the ink and the charge.
pub fn pack(speck: Speck) -> u32 {
  x = (speck.x - plate.first_tick) / ticks_per_unit
  y = (speck.y - plate.first_tick) / ticks_per_unit
  u32(((x * 4096 + y) * 8 + Int(speck.ink)) * 8 + speck.charge - 4)
}

// `at` and `radius` are in cells, and `ink` is the number of one of Ink's cases.
pub data Dot { at: Vec2, radius: F32, ink: Int where 0 <= it <= 5 }

// A larger speck carries more charge.
pub fn unpack(word: u32) -> Dot {
  units = vec2(F32(word >> 18), F32((word >> 6) & 4095))
  Dot {
    at: units * ticks_per_unit / plate.ticks_per_cell - plate.margin,
    radius: 0.44 + F32(word & 7) * 0.045,
    ink: Int(min((word >> 3) & 7, 5)),
  }
}

// How much of this pixel a dot covers, where `uv` runs across the dot's square.
pub fn roundness(uv: Vec2) -> F32 { smoothstep(0.5, 0.28, (uv - 0.5).length()) }

pub fn draw_landed(edit pass: RenderPass, specks: [Speck]) {
  pass.draw_quads(
    gpu.Buffer.of(specks.map(pack)),
    :alpha,
    word => Quad.square(unpack(word).at, unpack(word).radius * 1.2),
    (pixel, word) => {
      // Each speck is a little ball, lit from the top left, and no two are quite the same shade.
      light = 1.25 - (pixel.uv.x + pixel.uv.y) * 0.45 - random(Int(word)) * 0.2
      (inks.dry[unpack(word).ink] * light).with_alpha(roundness(pixel.uv))
    },
  )
}

// A thick cloud hazes over, since each speck also has a wide, faint blur around it.
pub fn draw_airborne(edit pass: RenderPass, specks: [Speck]) {
  pass.draw_quads(
    gpu.Buffer.of(specks.map(pack)),
    :alpha,
    word => Quad.square(unpack(word).at, unpack(word).radius * 3.6),
    (pixel, word) => {
      dot = unpack(word)
      distance = (pixel.uv - 0.5).length()
      opacity = smoothstep(0.1, 0.03, distance) * 0.6 + smoothstep(0.5, 0, distance) * 0.035
      above_tray = smoothstep(plate.rows + plate.margin, plate.rows + plate.margin - 8, dot.at.y)
      inks.dry[dot.ink].with_alpha(opacity * above_tray)
    },
  )
}
