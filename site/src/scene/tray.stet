// The waste tray, which has a glass front. Its heap shows the latest powder to fall, in layers, and
// settles under its own weight so that it never overflows.
import gpu
import graphics { RenderPass }
import shading { Rgb, Vec2, abs, exp, floor, noise, random, sin, smoothstep, srgb, vec2 }
import ../physics/heap { Heap, layer_count, specks_per_layer }
import ../rules/powder { Tally }
import ./inks
import ./layout { tray_rect }
import ./paint { inside, over, paint, shadow }

const tin = srgb(0x8d9499)
const empty_tray = srgb(0x14171a)

pub fn draw(edit pass: RenderPass, heap: Heap, tray: Tally, pixel: F32) {
  total = F32(tray.total())
  fullness = 1 - exp(-total / 45_000)
  depth_in_layers = min(total / specks_per_layer, layer_count)
  layers = gpu.Buffer.of(heap.layers.map(ink => inks.dry[Int(ink)]))
  paint(edit pass, tray_rect.grown(12), at => {
    above_floor = tray_rect.bottom() - 2 - at.y
    height = heap_height(at.x) * fullness
    depth = (1 - above_floor / max(height, 0.01)) * depth_in_layers + (grain(at) - 0.5) * 1.8
    layer = layers.items()[min(depth, depth_in_layers).to_int_clamped(0, layer_count - 1)]
    powder = layer * (0.42 + grain(at + 99) * 0.3)
    contents = empty_tray.mix(powder, inside(above_floor - height + grain(at) * 0.6 + 0.2, pixel))
    box = behind_glass(contents, at, pixel).opaque()
    over(box * inside(tray_rect.distance(at, corner: 3), pixel), shadow(tray_rect, at, 5))
  })
}

fn heap_height(x: F32) -> F32 {
  hump = smoothstep(130, 0, abs(x - tray_rect.center.x))
  (tray_rect.size.y - 5) * (0.4 + hump * 0.42 + noise(vec2(x * 0.05, 3)) * 0.18)
}

fn grain(at: Vec2) -> F32 {
  cell = (at * 2).map(floor)
  random((cell.x + cell.y * 1000).to_int_clamped(-999_999, 999_999))
}

// The tray is open at the top, so its tin edge runs around the other three sides.
fn behind_glass(contents: Rgb, at: Vec2, pixel: F32) -> Rgb {
  glint = smoothstep(0.9, 1, sin((at.x + at.y * 0.8) * 0.07)) * 0.025 + 0.004
  to_edge = tray_rect.distance(vec2(at.x, max(at.y, tray_rect.center.y)), corner: 3)
  edge = tin * (0.4 + 0.2 * sin(at.x * 0.04 + 1))
  edge.mix(contents + glint, inside(to_edge + 2, pixel))
}
