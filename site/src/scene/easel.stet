// The plate in its brass frame, and the glow that shows its charge.
import graphics { RenderPass, Texture }
import shading {
  Rgb, Rgba, Vec2, abs, cos, noise, rgb, saturate, sin, smoothstep, sqrt, srgb, vec2,
}
import ./layout { Rect, plate_rect, plate_size }
import ./paint { inside, over, paint, shadow }

const selenium = srgb(0x17141f)
const brass = srgb(0xb08d4a)
const frame_width: F32 = 7

// `field` has each cell's net charge, its surroundings and its lure, as shares of a full charge.
pub fn draw(edit pass: RenderPass, field: Texture, time: F32, pixel: F32) {
  frame = plate_rect.grown(frame_width)
  paint(edit pass, frame.grown(14), at => {
    face = surface(at) + glow(field.sample(at / plate_size), at, time)
    framed = frame_color(at, pixel).mix(face, inside(plate_rect.distance(at), pixel))
    over(framed.opaque() * inside(frame.distance(at, corner: 4), pixel), shadow(frame, at, 6))
  })
}

// Selenium is a dark mirror, in which the lamp makes a long streak.
fn surface(at: Vec2) -> Rgb {
  streak = smoothstep(70, 0, abs(at.x + at.y * 0.55 - 85))
  polish = noise(vec2(at.x * 0.04, at.y * 2.5))
  under_frame = smoothstep(1, -5, plate_rect.distance(at - vec2(0.6, 1.2)))
  selenium * ((0.85 + streak * 1.1 + polish * 0.3) * (0.3 + under_frame * 0.7))
}

// Charge that powder hasn't yet canceled glows blue, and is brightest where its field reaches the
// air. Around it, contours of the field creep slowly inward.
fn glow(field: Rgba, at: Vec2, time: F32) -> Rgb {
  (net, surroundings, lure) = (saturate(field.r), saturate(field.g), saturate(field.b))
  drift = vec2(sin(time * 0.31), cos(time * 0.23)) * 40
  crackle = smoothstep(0.12, 0, abs(noise(at * 0.22 + drift) - noise(at * 0.17 - drift * 0.7)))
  fringe = saturate(net - surroundings) * net
  contours = smoothstep(0.75, 1, sin(sqrt(surroundings) * 34 - time * 2.5))
    * smoothstep(0.002, 0.04, surroundings) * smoothstep(0.25, 0.1, surroundings) * (1 - net)
  rgb(0.035, 0.05, 0.33) * (net * (0.9 + crackle * 0.35) + surroundings * 0.12 + contours * 0.12)
    + rgb(0.1, 0.36, 0.8) * (fringe * (0.8 + crackle * 0.6) + lure * net * 0.2)
}

fn frame_color(at: Vec2, pixel: F32) -> Rgb {
  across = plate_rect.distance(at) / frame_width
  bevel = 0.45 + 0.55 * smoothstep(0, 0.22, across) * smoothstep(1.05, 0.75, across)
  sheen = 0.62 + 0.3 * sin((at.x + at.y * 0.55) * 0.035 - 1.2) + noise(at * vec2(0.2, 3)) * 0.12

  // There's a slotted screw in each corner.
  from_screw = (at - plate_rect.center).abs() - plate_size / 2 - frame_width * 0.4
  head = inside(from_screw.length() - 1.9, pixel)
  slot = inside(abs(from_screw.x - from_screw.y * 0.4) - 0.3, pixel)
  ring = inside(from_screw.length() - 2.3, pixel) - head
  brass * (bevel * sheen * (1 - ring * 0.7 + head * (0.5 - slot * 1.3)))
}
