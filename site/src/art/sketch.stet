// A sketch is what the printmaker means to draw, as short lines in the order that she'll make them.
// Places are in cells. A shape is a stroke whose width changes, as with a brush.
import math { tau }
import shading { Vec2, direction, sin, vec2 }
import ../physics/dice { Dice }
import ../physics/pens { Nib, Pen }
import ../rules/plate

// Longer lines are cut up, so that she can be seen to draw them.
const longest_segment: F32 = 5

pub data Segment { pen: Pen, from: Nib, to: Nib }

// The first `mirrored` segments already have their reflections.
pub type Sketch {
  pub readonly segments: List<Segment> = [],
  pen: Pen = :charge,
  mirrored: Size = 0,
}

pub fn Sketch.new() -> Sketch { Sketch {} }

pub fn Sketch.pick_up(edit self, pen: Pen) { @pen = pen }

// Joins the nibs with straight lines.
pub fn Sketch.join(edit self, nibs: [Nib]) {
  for k in 1..nibs.size {
    (from, to) = (nibs[k - 1], nibs[k])
    length = (to.at - from.at).length() + (to.radius - from.radius).abs()
    pieces = (length / longest_segment).ceil().to_int_clamped(1, 999)
    for piece in 0..pieces {
      (start, end) = (F32(piece) / F32(pieces), F32(piece + 1) / F32(pieces))
      @segments.push(Segment { pen: @pen, from: from.mix(to, start), to: from.mix(to, end) })
    }
  }
}

// Straight lines through each (x, y).
pub fn Sketch.line(edit self, radius: F32, points: [(F32, F32)]) {
  @join(points.map(((x, y)) => Nib { at: vec2(x, y), radius }))
}

// A smooth curve through each (x, y, radius).
pub fn Sketch.stroke(edit self, points: [(F32, F32, F32)]) {
  nibs = points.map(((x, y, radius)) => Nib { at: vec2(x, y), radius })
  for k in 1..nibs.size {
    (before, after) = (nibs[max(k - 2, 0)], nibs[min(k + 1, nibs.size - 1)])
    @trace(
      (nibs[k].at - nibs[k - 1].at).length(),
      share => spline(before, nibs[k - 1], nibs[k], after, share),
    )
  }
}

// A Catmull-Rom spline, from the second nib to the third.
fn spline(a: Nib, b: Nib, c: Nib, d: Nib, share: F32) -> Nib {
  (first, second, third) = (a.mix(b, share + 1), b.mix(c, share), c.mix(d, share - 1))
  first.mix(second, (share + 1) / 2).mix(second.mix(third, share / 2), share)
}

// Follows a curve of about this length, as `nib_at` goes from 0 to 1.
pub fn Sketch.trace(edit self, length: F32, nib_at: fn(F32) -> Nib) {
  pieces = (length / (longest_segment - 1)).to_int_clamped(3, 999)
  @join(List.filled_by(pieces + 1, piece => nib_at(F32(piece) / F32(pieces))))
}

pub fn Sketch.disc(edit self, at: Vec2, radius: F32) {
  @join([Nib { at, radius: 0 }, Nib { at, radius }])
}

// Part of a circle, clockwise from the right, in turns.
pub fn Sketch.arc(edit self, center: Vec2, size: F32, radius: F32, from: F32 = 0, to: F32 = 1) {
  @trace((to - from) * tau * size + 16, share => {
    Nib { at: center + direction(shading.mix(from, to, share) * tau) * size, radius }
  })
}

// A shape that's pointed at both ends, and `radius` wide in the middle.
pub fn Sketch.leaf(edit self, from: Vec2, to: Vec2, radius: F32) {
  @trace((to - from).length() + 8, share => {
    Nib { at: from.mix(to, share), radius: 0.4 + sin(share * tau / 2) * radius }
  })
}

// A ripple from one side of the plate to the other.
pub fn Sketch.wave(edit self, y: F32, height: F32, length: F32, phase: F32, radius: F32) {
  @trace(plate.columns, share => {
    x = share * plate.columns
    Nib { at: vec2(x, y + sin(x / length * tau + phase) * height), radius }
  })
}

pub fn Sketch.box(edit self, left: F32, top: F32, right: F32, bottom: F32, radius: F32) {
  @line(radius, [(left, top), (right, top), (right, bottom), (left, bottom), (left, top)])
}

// Dots all over the plate, from the top down, of which most are small.
pub fn Sketch.scatter(edit self, edit dice: Dice, count: Int, largest: F32) {
  for k in 0..count {
    at = vec2(F32(dice.fraction()) * plate.columns, F32(k) / F32(count) * plate.rows)
    @disc(at, 1 + F32(dice.fraction()).powi(3) * (largest - 1))
  }
}

// Draws everything since the last call again, on the other half of the plate.
pub fn Sketch.mirror(edit self) {
  half = @segments[@mirrored..]
  @segments.append(half.map(segment => Segment {
    ..segment,
    from: flipped(segment.from),
    to: flipped(segment.to),
  }))

  @mirrored = @segments.size
}

fn flipped(nib: Nib) -> Nib { Nib { ..nib, at: vec2(plate.columns - nib.at.x, nib.at.y) } }
