// The tools that are held over the plate. Each is drawn along an axis that starts at its tip.
import graphics { RenderPass }
import shading { Rgb, Rgba, Vec2, abs, direction, exp, noise, sin, smoothstep, srgb, vec2 }
import ../hand { Hand }
import ../physics/pens { Nib, Pen }
import ../rules/powder { Ink }
import ./inks
import ./layout { Rect }
import ./paint { inside, light, over, paint }

const brass = srgb(0xd8b060)
const violet = srgb(0x7a5cff)
const lamplight = srgb(0xffe9a8)
const barrel = srgb(0xe8e2d4)

// A tool leans up and to the right. This turns a place on the desk to lie along it.
const unlean = direction(0.9)

pub fn draw(edit pass: RenderPass, hand: Hand, ink: Ink, time: F32, pixel: F32) {
  if not hand.is_in_booth() { return }
  match hand.tool {
    :pen(pen) => draw_pen(edit pass, pen, hand, time, pixel)
    :puffer => draw_puffer(edit pass, inks.dry[Int(ink)], hand, time, pixel)
  }
}

pub fn color_of(pen: Pen) -> Rgb {
  if pen == :charge { violet } else { lamplight }
}

fn draw_pen(edit pass: RenderPass, pen: Pen, hand: Hand, time: F32, pixel: F32) {
  nib = hand.nib
  color = color_of(pen)
  brightness: F32 = if hand.is_down { 1 } else { 0.15 }
  paint(edit pass, Rect { center: nib.at, size: vec2(130, 130) }, at => {
    along = (at - nib.at).rotate(unlean)
    body = over(
      part(along, 20, 24, 3.1, 3.1, color, pixel),
      part(along, 12, 52, 2.5, 2.8, barrel, pixel),
    )
    tool = over(body, part(along, 1, 12, 0.3, 2, brass, pixel))
    over(tool, over(beam(at, nib, color, brightness, time, pixel), cast_shadow(along, 52)))
  })
}

// A ring shows how wide a mark the pen makes, and it's filled with light while it's making one.
fn beam(at: Vec2, nib: Nib, color: Rgb, brightness: F32, time: F32, pixel: F32) -> Rgba {
  offset = at - nib.at
  beyond = offset.length() - nib.radius
  rays = noise(offset.normalize_or_zero() * 5 + sin(time * 1.7) * 30).powi(3)
  glow = exp(-max(beyond, 0) / (1.2 + rays * 5)) * 0.3 + exp(-offset.length() / 1.5) * 2
  light(color * (glow * brightness + inside(abs(beyond) - 0.12, pixel) * 0.5))
}

// The bulb is the color of its powder, and pumps while it's squeezed.
fn draw_puffer(edit pass: RenderPass, color: Rgb, hand: Hand, time: F32, pixel: F32) {
  tip = hand.nib.at
  bulb: F32 = if hand.is_down { 7.6 + sin(time * 16) * 0.9 } else { 8.8 }
  paint(edit pass, Rect { center: tip, size: vec2(130, 130) }, at => {
    along = (at - tip).rotate(unlean)
    tool = over(
      part(along, 22, 33, 3, bulb, color * 0.8, pixel),
      part(along, 1, 20, 0.9, 1.8, brass, pixel),
    )
    over(tool, cast_shadow(along, 38))
  })
}

// A lit, round part of a tool, from one distance along it to another, and from one radius to
// another.
fn part(along: Vec2, from: F32, to: F32, near: F32, far: F32, color: Rgb, pixel: F32) -> Rgba {
  x = along.x.clamp(from, to)
  radius = shading.mix(near, far, (x - from) / (to - from))
  offset = along - vec2(x, 0)
  from_highlight = (offset / radius - vec2(0.1, -0.4)).length()
  lit = color * (0.2 + smoothstep(1.5, 0, from_highlight) * 0.8)
    + smoothstep(0.3, 0, from_highlight) * 0.3
  lit.opaque() * inside(offset.length() - radius, pixel)
}

// The shadow starts at the tip, and falls further from the tool as that rises off the plate.
fn cast_shadow(along: Vec2, length: F32) -> Rgba {
  x = along.x.clamp(0, length)
  distance = (along - vec2(x, x * 0.22)).length()
  shading.black.with_alpha(smoothstep(1.5 + x * 0.14, 0, distance) * 0.55)
}
