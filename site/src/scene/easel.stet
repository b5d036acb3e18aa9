// The plate in its brass frame, and the glow that shows its charge.
import graphics { RenderPass, Texture }
import shading { Rgb, Rgba, Vec2, abs, noise, rgb, sin, smoothstep, srgb, vec2 }
import ./layout { Rect, plate_rect, plate_size }
import ./paint { inside, over, paint, shadow }

const selenium = srgb(0x17141f)
const brass = srgb(0xb08d4a)
const frame_width: F32 = 7

// `charges` has each cell's charge, as a share of the most that it can hold.
pub fn draw(edit pass: RenderPass, charges: Texture, time: F32, pixel: F32) {
  frame = plate_rect.grown(frame_width)
  paint(edit pass, frame.grown(14), at => {
    face = surface(at) + glow(charges.sample(at / plate_size), at, time)
    framed = frame_color(at, pixel).mix(face, inside(plate_rect.distance(at), pixel))
    over(framed.opaque() * inside(frame.distance(at, corner: 4), pixel), shadow(frame, at, 6))
  })
}

// Selenium is a dark mirror, in which the lamp makes a long streak.
fn surface(at: Vec2) -> Rgb {
  streak = smoothstep(70, 0, abs(at.x + at.y * 0.55 - 85))
  polish = noise(vec2(at.x * 0.04, at.y * 2.5))
  under_frame = smoothstep(1, -5, plate_rect.distance(at - vec2(0.6, 1.2)))
  selenium * ((0.85 + streak * 1.1 + polish * 0.3) * (0.3 + under_frame * 0.7))
}

fn glow(charge: Rgba, at: Vec2, time: F32) -> Rgb {
  crackle = noise(at * 0.9 + vec2(sin(time * 0.7), time % 100) * 3)
  rgb(0.05, 0.12, 0.5) * (charge.r * (0.8 + crackle * 0.4))
}

fn frame_color(at: Vec2, pixel: F32) -> Rgb {
  across = plate_rect.distance(at) / frame_width
  bevel = 0.45 + 0.55 * smoothstep(0, 0.22, across) * smoothstep(1.05, 0.75, across)
  sheen = 0.62 + 0.3 * sin((at.x + at.y * 0.55) * 0.035 - 1.2) + noise(at * vec2(0.2, 3)) * 0.12

  // There's a slotted screw in each corner.
  from_screw = (at - plate_rect.center).abs() - plate_size / 2 - frame_width * 0.4
  head = inside(from_screw.length() - 1.9, pixel)
  slot = inside(abs(from_screw.x - from_screw.y * 0.4) - 0.3, pixel)
  ring = inside(from_screw.length() - 2.3, pixel) - head
  brass * (bevel * sheen * (1 - ring * 0.7 + head * (0.5 - slot * 1.3)))
}
