// What the scene's shaders share.
import gpu
import graphics { RenderPass }
import shading { Rgb, Rgba, Vec2, saturate, smoothstep, vec2 }
import ./layout { Rect }

// Colors one rectangle. `color` is given each pixel's place on the desk, and returns a color that's
// already scaled by its alpha, so that it can both cover things and add light.
pub inline fn paint(edit pass: RenderPass, area: Rect, color: pure fn(Vec2) -> Rgba) {
  pass.draw_quads(
    gpu.Buffer.of([area]),
    :premultiplied,
    rect => rect.quad(),
    (pixel, _) => color(pixel.position_2d()),
  )
}

// How much of a pixel a shape covers, given the distance to its edge.
pub fn inside(distance: F32, pixel: F32) -> F32 { saturate(0.5 - distance / pixel) }

// Light is added to what's below, and covers none of it.
pub fn light(color: Rgb) -> Rgba { color.with_alpha(0) }

pub fn over(top: Rgba, below: Rgba) -> Rgba { top + below * (1 - top.a) }

// The shadow of a rectangle that's this far above the desk. The lamp is up and to the left.
pub fn shadow(rect: Rect, at: Vec2, height: F32) -> Rgba {
  distance = rect.distance(at - vec2(0.3, 0.6) * height, corner: height)
  Rgba { r: 0, g: 0, b: 0, a: smoothstep(height * 1.2, -height, distance) * 0.75 }
}
