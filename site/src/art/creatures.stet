// Designs with animals on them.
import math { tau }
import shading { Vec2, direction, vec2 }
import ../physics/dice { Dice }
import ./design { Design, Layer, firm_pull }
import ./sketch { Sketch }

pub fn moth(edit dice: Dice) -> Design {
  var wings = Sketch(), night = Sketch()
  moth_wings(edit wings, 0)
  wings.pick_up(:light)
  wings.disc(vec2(37, 56), 9)
  wings.disc(vec2(57, 105), 7)
  wings.mirror()

  night.pick_up(:light)
  moth_wings(edit night, 2)
  night.mirror()
  night.scatter(edit dice, 40, 2.2)
  Design {
    word: "MOTH",
    key: Layer { sketch: moth_lines(), inks: [:soot, :soot, :blue], electrode: 0.5 },
    colors: [
      Layer { sketch: wings, inks: [:yellow, :pink, :orange], electrode: 0.45, pull: firm_pull },
      Layer { sketch: night, inks: [:blue, :green, :soot], electrode: 0.45, is_flooded: true },
    ],
  }
}

fn moth_wings(edit sketch: Sketch, extra: F32) {
  sketch.stroke([
    (77, 76, 6 + extra),
    (54, 66, 16 + extra),
    (34, 55, 17 + extra),
    (16, 40, 3 + extra),
  ])
  sketch.stroke([
    (77, 88, 5 + extra),
    (58, 104, 17 + extra),
    (52, 126, 7 + extra),
    (40, 152, 2 + extra),
  ])
}

fn moth_lines() -> Sketch {
  var lines = Sketch()
  lines.stroke([(76, 70, 2.2), (54, 51, 2), (34, 39, 1.6), (15, 38, 0.8)])
  for k in 0..3 {
    lines.stroke([
      (76, 76, 0.8),
      (58, 64 + F32(k) * 6, 0.7),
      (49 - F32(k * k) * 3, 59 + F32(k) * 9, 0.5),
    ])
  }

  lines.stroke([(76, 90, 0.8), (66, 116, 0.8), (53, 129, 0.8), (41, 150, 0.6)])
  lines.arc(vec2(37, 56), 7, 1)
  lines.disc(vec2(37, 56), 3)
  lines.arc(vec2(57, 105), 5, 1.4)

  // A feathery antenna.
  lines.stroke([(78, 60, 0.9), (73, 42, 0.8), (61, 26, 0.6)])
  for k in 0..5 {
    stem = vec2(75 - F32(k * k) * 0.4 - F32(k) * 1.5, 47 - F32(k) * 4.6)
    lines.line(0.55, [(stem.x - 5, stem.y + 1), (stem.x, stem.y), (stem.x + 3, stem.y - 4)])
  }

  lines.mirror()
  lines.stroke([(80, 62, 4), (80, 76, 7), (80, 98, 6), (80, 120, 1.5)])
  lines.pick_up(:light)
  for k in 0..4 {
    lines.arc(vec2(80, 76 + F32(k) * 7), 10, 0.8, from: 0.13, to: 0.37)
  }

  lines
}

// The cat has been rubbed with a balloon.
pub fn cat(edit dice: Dice) -> Design {
  var glow = Sketch(), rings = Sketch()
  for k in 0..9 {
    spark(edit glow, cat_head, direction(tau * (0.42 + F32(k) / 12)))
  }

  for x in [63, 97] { glow.disc(vec2(F32(x), 86), 11) }

  for k in 0..5 { rings.arc(cat_head, 56 + F32(k) * 14, 4.5) }
  rings.stroke([(80, 97, 4), (80, 102, 2)])
  Design {
    word: "STATIC",
    key: Layer { sketch: cat_lines(edit dice), inks: [:soot, :blue, :soot], electrode: 0.5 },
    colors: [
      Layer { sketch: glow, inks: [:yellow, :orange, :yellow], electrode: 0.6, pull: firm_pull },
      Layer { sketch: rings, inks: [:pink, :yellow, :green], electrode: 0.1, pull: firm_pull },
    ],
  }
}

const cat_head = vec2(80, 90)

fn spark(edit sketch: Sketch, center: Vec2, outward: Vec2) {
  corners =
    [vec2(52, 0), vec2(66, -5), vec2(64, 5), vec2(82, 0)].map(at => center + at.rotate(outward))
  sketch.line(2.6, corners.map(at => (at.x, at.y)))
}

fn cat_lines(edit dice: Dice) -> Sketch {
  var lines = Sketch()
  lines.stroke([(72, 90, 31), (76, 94, 30)])
  lines.stroke([(60, 72, 15), (45, 38, 1)])
  lines.stroke([(76, 128, 20), (72, 164, 32)])
  for k in 0..13 {
    outward = direction(tau * (0.33 + F32(k) * 0.033))
    root = cat_head + outward * vec2(34, 26)
    lines.leaf(root - outward * 8, root + outward * (17 + F32(dice.spread(7.0))), 1.8)
  }

  lines.mirror()
  lines.pick_up(:light)
  lines.disc(vec2(63, 86), 10)
  lines.stroke([(58, 62, 4.5), (51, 50, 0.6)])
  lines.stroke([(80, 102, 1), (77, 109, 1), (70, 108, 0.8)])
  for k in 0..3 {
    lines.line(0.8, [(64, 102 + F32(k) * 2), (42, 97 + F32(k) * 8)])
  }

  lines.pick_up(:charge)
  lines.leaf(vec2(63, 77), vec2(63, 95), 2.6)
  lines.mirror()
  lines.pick_up(:light)
  lines.stroke([(80, 97, 4), (80, 102, 2)])
  lines.leaf(vec2(80, 126), vec2(80, 172), 8)
  lines
}

pub fn carp(edit dice: Dice) -> Design {
  var patches = Sketch(), water = Sketch()
  carp_fins(edit patches, 0)
  carp_body(edit patches, 0)
  patches.pick_up(:light)
  for at in [vec2(68, 62), vec2(103, 72), vec2(90, 104)] {
    patches.disc(at, 10 + F32(dice.spread(4.0)))
  }

  water.pick_up(:light)
  for k in 0..3 { water.arc(vec2(44, 26), 18 + F32(k) * 15, 1.2) }
  for k in 0..2 { water.arc(vec2(134, 138), 9 + F32(k) * 13, 1.2) }
  carp_fins(edit water, 1.5)
  carp_body(edit water, 2)
  Design {
    word: "CARP",
    key: Layer { sketch: carp_lines(), inks: [:soot, :blue, :soot], electrode: 0.5 },
    colors: [
      Layer { sketch: patches, inks: [:orange, :pink, :yellow], electrode: 0.7, pull: firm_pull },
      Layer { sketch: water, inks: [:blue, :green, :blue], electrode: 0.3, is_flooded: true },
    ],
  }
}

fn carp_body(edit sketch: Sketch, extra: F32) {
  sketch.stroke([
    (52, 34, 8 + extra),
    (74, 48, 18 + extra),
    (96, 78, 17 + extra),
    (92, 108, 9 + extra),
    (72, 124, 3 + extra),
  ])
}

// Each fin's root and tip.
const fins: [(Vec2, Vec2); _] = [
  (vec2(76, 122), vec2(30, 112)),
  (vec2(76, 122), vec2(46, 154)),
  (vec2(70, 60), vec2(46, 88)),
  (vec2(86, 42), vec2(124, 34)),
  (vec2(106, 88), vec2(126, 106)),
]

fn carp_fins(edit sketch: Sketch, extra: F32) {
  for fin in fins { sketch.leaf(fin.0, fin.1, 7.5 + extra) }
}

// An outline is a shape with a slightly thinner one erased from it.
fn carp_lines() -> Sketch {
  var lines = Sketch()
  for fin in fins {
    (root, tip) = fin
    for k in -1..=1 {
      lines.leaf(root, root.mix(tip, 0.85) + (tip - root).perpendicular() * (F32(k) * 0.13), 0.4)
    }
  }

  carp_body(edit lines, 1.2)
  lines.pick_up(:light)
  carp_body(edit lines, -0.8)
  lines.pick_up(:charge)
  lines.disc(vec2(54, 43), 2.6)
  lines.disc(vec2(63, 31), 2.6)
  lines.arc(vec2(56, 37), 21, 0.7, from: -0.03, to: 0.21)
  for k, center in [vec2(78, 52), vec2(86, 60), vec2(92, 70), vec2(96, 81), vec2(96, 92)] {
    heading = 0.11 + F32(k) * 0.04
    for side in -1..=1 {
      at = center + direction(heading * tau).perpendicular() * (F32(side) * (9 - F32(k) * 0.5))
      lines.arc(at, 4, 0.6, from: heading - 0.22, to: heading + 0.22)
    }
  }

  lines
}
