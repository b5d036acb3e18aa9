// Designs that grow outward from a center, and are different each time.
import math { tau }
import shading { Vec2, direction, sqrt, vec2 }
import ../physics/dice { Dice }
import ../physics/pens { Nib }
import ./design { Design, Layer, firm_pull }
import ./sketch { Sketch }

const flower = vec2(80, 68)
const golden_angle: F32 = 2.39996

// Each leaf's stalk and tip.
const leaves: [(Vec2, Vec2); _] = [(vec2(80, 156), vec2(18, 126)), (vec2(82, 152), vec2(142, 120))]

pub fn sunflower(edit dice: Dice) -> Design {
  petal_count = dice.between(13, 18)
  var petals = Sketch(), garden = Sketch()
  add_petals(edit petals, petal_count, 0)
  for leaf in leaves { petals.leaf(leaf.0, leaf.1, 10) }
  garden.pick_up(:light)
  add_petals(edit garden, petal_count, 1.5)
  garden.disc(flower, 30)
  Design {
    word: "BLOOM",
    key: Layer {
      sketch: sunflower_lines(petal_count),
      inks: [:soot, :soot, :blue],
      electrode: 0.5,
    },
    colors: [
      Layer { sketch: petals, inks: [:yellow, :pink, :yellow], electrode: 0.5, pull: firm_pull },
      Layer {
        sketch: garden,
        inks: [:blue, :green, :pink],
        electrode: 0.15,
        pull: firm_pull,
        is_flooded: true,
      },
    ],
  }
}

fn add_petals(edit sketch: Sketch, count: Int, extra: F32) {
  for k in 0..count {
    outward = direction(F32(k) / F32(count) * tau)
    sketch.leaf(flower + outward * 14, flower + outward * (55 + extra), 6 + extra)
  }
}

fn sunflower_lines(petal_count: Int) -> Sketch {
  var lines = Sketch()
  for k in 1..90 {
    distance = sqrt(F32(k)) * 2.5
    lines.disc(flower + direction(F32(k) * golden_angle) * distance, 0.9 + distance * 0.035)
  }

  for k in 0..petal_count {
    outward = direction(F32(k) / F32(petal_count) * tau)
    lines.leaf(flower + outward * 27, flower + outward * 42, 0.4)
  }

  lines.stroke([(80, 118, 2), (82, 140, 2.6), (80, 161, 3)])
  for leaf in leaves {
    (stalk, tip) = leaf
    lines.leaf(stalk, tip, 0.8)
    for k in 2..7 {
      for side in [-0.7, 0.7] {
        root = stalk.mix(tip, F32(k) / 9)
        lines.leaf(root, root + (tip - stalk).rotate(direction(F32(side))) * 0.17, 0.3)
      }
    }
  }

  lines
}

// A Lichtenberg figure, the pattern of a discharge. Dusting those is where the photocopier began.
pub fn spark(edit dice: Dice) -> Design {
  center = vec2(80, 85)
  var figure = Sketch(), flash = Sketch(), rim = Sketch()
  for k in 0..9 {
    branch(edit figure, edit dice, Nib { at: center, radius: 2.3 }, F32(k) / 9 * tau)
  }

  flash.disc(center, 58)
  rim.pick_up(:light)
  rim.disc(center, 36)
  Design {
    word: "SPARK",
    key: Layer { sketch: figure, inks: [:soot, :blue, :soot], electrode: 0.5 },
    colors: [
      Layer { sketch: flash, inks: [:yellow, :yellow, :pink], electrode: 0.6, pull: firm_pull },
      Layer { sketch: rim, inks: [:pink, :orange, :blue], electrode: 0.35, is_flooded: true },
    ],
  }
}

// A branch zigzags outward as it thins, and now and then puts out a thinner one.
fn branch(edit sketch: Sketch, edit dice: Dice, start: Nib, heading: F32) {
  var nib = start
  while nib.radius > 0.55 {
    next = Nib {
      at: nib.at + direction(heading + F32(dice.spread(1.0))) * 6,
      radius: nib.radius * 0.89,
    }

    sketch.join([nib, next])
    nib = next
    if nib.radius < 1.7 and dice.chance(0.5) {
      turn: F32 = if dice.chance(0.5) { 0.7 } else { -0.7 }
      branch(edit sketch, edit dice, Nib { ..nib, radius: nib.radius * 0.68 }, heading + turn)
    }
  }
}
