// Designs with faraway places on them.
import math { tau }
import shading { Vec2, cos, direction, sin, vec2 }
import ../physics/dice { Dice }
import ../physics/pens { Nib }
import ./design { Design, Layer, firm_pull }
import ./sketch { Sketch }

const lantern = vec2(62, 47)

pub fn lighthouse(edit dice: Dice) -> Design {
  var beams = Sketch(), sky = Sketch()
  for k in 0..7 {
    far = lantern + direction(tau * (F32(k) / 12 + 0.5)) * 110
    beams.join([Nib { at: lantern, radius: 1 }, Nib { at: far, radius: 15 }])
  }

  beams.disc(lantern, 13)
  sky.pick_up(:light)
  sky.disc(lantern, 19)
  sky.line(24, [(0, 146), (160, 146)])
  tower(edit sky, 0)
  sky.pick_up(:charge)
  for y in [76, 96, 116] { sky.line(4.5, [(54, F32(y) + 3), (70, F32(y) - 2)]) }
  Design {
    word: "BEACON",
    key: Layer {
      sketch: lighthouse_lines(edit dice),
      inks: [:blue, :soot, :green],
      electrode: 0.4,
    },
    colors: [
      Layer { sketch: beams, inks: [:yellow, :yellow, :orange], electrode: 0.5, pull: firm_pull },
      Layer {
        sketch: sky,
        inks: [:pink, :blue, :pink],
        electrode: 0.2,
        pull: firm_pull,
        is_flooded: true,
      },
    ],
  }
}

fn tower(edit sketch: Sketch, extra: F32) {
  sketch.stroke([(62, 64, 9 + extra), (62, 126, 15 + extra)])
}

fn lighthouse_lines(edit dice: Dice) -> Sketch {
  var lines = Sketch()
  tower(edit lines, 1.5)
  lines.pick_up(:light)
  tower(edit lines, -0.8)
  lines.pick_up(:charge)
  lines.line(2.4, [(48, 57), (76, 57)])
  lines.box(55, 40, 69, 55, 0.9)
  lines.line(2, [(53, 39), (62, 31), (71, 39), (53, 39)])
  lines.line(1, [(62, 38), (62, 23)])
  for y in [84, 104] { lines.line(2, [(62, F32(y)), (62, F32(y) + 4)]) }
  lines.stroke([(26, 140, 9), (44, 134, 11), (68, 134, 11), (92, 138, 6)])
  for k in 0..5 {
    lines.wave(
      124 + F32(k) * 8.5,
      1.5 + F32(k) * 0.5,
      18 + F32(k) * 5,
      F32(dice.spread(6.0)),
      1 + F32(k) * 0.45,
    )
  }

  for at in [vec2(112, 84), vec2(131, 71), vec2(26, 88)] {
    lines.arc(at + vec2(-4, 3), 5, 0.9, from: 0.62, to: 0.9)
    lines.arc(at + vec2(4, 3), 5, 0.9, from: 0.6, to: 0.88)
  }

  lines
}

const planet = vec2(80, 84)

pub fn saturn(edit dice: Dice) -> Design {
  tilt = direction(F32(dice.spread(0.15)) - 0.4)
  var space = Sketch(), glow = Sketch(), bands = Sketch()
  space.pick_up(:light)
  space.scatter(edit dice, 70, 2.6)
  space.disc(planet, 35)
  for size in [52, 62] { ring(edit space, tilt, F32(size), 2.6, 0, 1) }
  space.disc(vec2(126, 134), 9)
  space.pick_up(:charge)
  for size in [45, 57, 69] { ring(edit space, tilt, F32(size), 0.7, 0, 0.5) }

  glow.disc(planet, 35)
  for size in [52, 62] { ring(edit glow, tilt, F32(size), 3, 0, 1) }

  for k in -3..=2 {
    below = F32(k) * 9.5 + 2
    half = vec2((34 * 34 - below * below).sqrt(), 0).rotate(tilt)
    middle = planet + vec2(0, below).rotate(tilt)
    bands.leaf(middle - half, middle + half, 2.4 + F32(dice.spread(1.5)))
  }

  bands.disc(vec2(126, 134), 9)
  bands.pick_up(:light)
  for size in [52, 62] { ring(edit bands, tilt, F32(size), 3, 0, 0.5) }
  Design {
    word: "ORBIT",
    key: Layer { sketch: space, inks: [:soot, :blue, :soot], electrode: 0.5, is_flooded: true },
    colors: [
      Layer { sketch: glow, inks: [:yellow, :pink, :green], electrode: 0.2, pull: firm_pull },
      Layer { sketch: bands, inks: [:orange, :yellow, :blue], electrode: 0.5, pull: firm_pull },
    ],
  }
}

// Part of a ring that's seen from a low angle. Its near half runs from 0 to 0.5.
fn ring(edit sketch: Sketch, tilt: Vec2, size: F32, radius: F32, from: F32, to: F32) {
  sketch.trace(size * 5 * (to - from), share => {
    angle = shading.mix(from, to, share) * tau
    Nib {
      at: planet + (vec2(cos(angle), sin(angle) * 0.36) * size).rotate(tilt),
      radius: radius * (0.7 + 0.3 * cos(angle).abs()),
    }
  })
}

pub fn peaks(edit dice: Dice) -> Design {
  sun = vec2(108 + F32(dice.spread(14.0)), 50)
  var forest = Sketch(), slopes = Sketch(), dawn = Sketch()
  for k in 0..8 {
    pine(edit forest, vec2(13 + F32(k) * 19, 160), 36 + F32(dice.spread(20.0)))
  }

  for summit in summits { mountain(edit slopes, summit, 0) }
  slopes.pick_up(:light)
  for summit in summits { snow(edit slopes, summit) }

  dawn.disc(sun, 21)
  for k in 0..7 { dawn.arc(sun, 29 + F32(k) * 12, 3.6 - F32(k) * 0.4) }
  dawn.pick_up(:light)
  for summit in summits { mountain(edit dawn, summit, 1.5) }
  Design {
    word: "PEAKS",
    key: Layer { sketch: forest, inks: [:soot, :green, :soot], electrode: 0.5 },
    colors: [
      Layer { sketch: slopes, inks: [:blue, :blue, :green], electrode: 0.1, pull: firm_pull },
      Layer { sketch: dawn, inks: [:pink, :orange, :yellow], electrode: 0.3, pull: firm_pull },
    ],
  }
}

const summits = [vec2(54, 42), vec2(116, 68)]

// A stroke that widens steadily from a point is a triangle.
fn mountain(edit sketch: Sketch, summit: Vec2, extra: F32) {
  sketch.join([
    Nib { at: summit, radius: 1 + extra },
    Nib { at: summit + vec2(0, 90), radius: 50 + extra },
  ])
}

fn snow(edit sketch: Sketch, summit: Vec2) {
  for k in -2..=1 {
    sketch.leaf(summit + vec2(0, 5), summit + vec2(F32(k) * 9 + 2, 38 + F32(k % 2) * 7), 3)
  }
}

fn pine(edit sketch: Sketch, foot: Vec2, height: F32) {
  top = foot.y - height
  sketch.stroke([(foot.x, top - 3, 0.5), (foot.x, foot.y, 1.8)])
  for k in 0..6 {
    (y, reach) = (top + F32(k) * height / 7, 3 + F32(k) * 1.5)
    sketch.line(1.3, [(foot.x - reach, y + reach), (foot.x, y), (foot.x + reach, y + reach)])
  }
}
