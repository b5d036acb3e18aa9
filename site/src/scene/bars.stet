// The bars that sweep down the plate: the corona wire, the wiper and the roller.
import graphics { RenderPass }
import shading { Rgb, Rgba, Vec2, abs, exp, noise, rgb, sin, smoothstep, srgb, vec2 }
import ../physics/sweeps { wiper_rows }
import ./layout { Rect, plate_size }
import ./paint { inside, light, over, paint, shadow }

const steel = srgb(0xa9b0b8)
const rubber = srgb(0xa8362a)

fn bar(y: F32, thickness: F32) -> Rect {
  Rect { center: vec2(plate_size.x / 2, y), size: vec2(plate_size.x + 20, thickness) }
}

// A lit cylinder that lies along `rect`, with its shadow.
fn rod(rect: Rect, color: Rgb, at: Vec2, pixel: F32) -> Rgba {
  down = (at.y - rect.center.y) / rect.size.y * 2
  lit = color * (0.15 + smoothstep(1.3, 0, abs(down + 0.3)) * 0.85)
    + smoothstep(0.25, 0, abs(down + 0.45)) * 0.18
  over(lit.opaque() * inside(rect.distance(at, corner: 1), pixel), shadow(rect, at, 3))
}

// The air around a corona wire glows violet, in flickering beads.
pub fn draw_corona_wire(edit pass: RenderPass, progress: F32, time: F32, pixel: F32) {
  wire = bar(progress * plate_size.y, 0.5)
  paint(edit pass, wire.grown(30), at => {
    distance = max(wire.distance(at), 0)
    beads = noise(vec2(at.x * 0.35, sin(time) * 40)).powi(2)
    haze =
      exp(-distance / (1 + beads * 3)) + exp(-distance / 6) * 0.3 * smoothstep(30, 10, distance)
    light(rgb(0.5, 0.3, 1) * haze + inside(wire.distance(at), pixel))
  })
}

// The wiper has its lamp just ahead of its blade.
pub fn draw_wiper(edit pass: RenderPass, progress: F32, pixel: F32) {
  blade = bar(progress * wiper_rows - 3, 6)
  paint(edit pass, blade.grown(30), at => {
    distance = max(blade.distance(at), 0)
    lamp = rgb(1, 0.9, 0.6) * (exp(-distance / 7) * smoothstep(30, 10, distance) * 0.4)
    over(rod(blade, steel, at, pixel), light(lamp * smoothstep(-3, 3, at.y - blade.center.y)))
  })
}

// The roller fades in at the top of the plate, and out at the bottom.
pub fn draw_roller(edit pass: RenderPass, travel: F32, solidity: F32, pixel: F32) {
  roller = bar(travel * plate_size.y, 17)
  opacity = smoothstep(0, 0.04, travel) * smoothstep(1, 0.96, travel) * solidity
  paint(edit pass, roller.grown(8), at => {
    is_axle = abs(at.x - roller.center.x) > plate_size.x / 2 + 4
    rod(roller, if is_axle { steel } else { rubber }, at, pixel) * opacity
  })
}
