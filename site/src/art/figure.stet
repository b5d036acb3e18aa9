// The shapes and letters that the player drags out with a pen. Places are in cells.
import math { tau }
import shading { Vec2, direction, saturate, vec2 }
import ../physics/pens { Nib, Pen }
import ../rules/plate
import ../rules/stencil { Stencil }
import ./lettering { Wording }
import ./sketch { Sketch }

pub type Form = line | box | oval | filled_box | filled_oval | letters(Wording)

// The pen was dragged between `from` and `to`, which are a line's ends, or two corners of the box
// that holds any other form. `radius` is the pen's size.
pub data Figure { pen: Pen, form: Form, from: Vec2, to: Vec2, radius: F32 }

// An oval as large as the plate is then within a sixteenth of a cell of its true curve.
const oval_sides = 96

// The radius of her pen when she letters, as a share of the letters' height.
const letter_weight: F32 = 0.1

pub fn Figure.stencil(self) -> Stencil {
  (center, half) = ((@from + @to) / 2, (@to - @from).abs() / 2)
  match @form {
    :line => @outline([@from, @to])
    :box => @outline([@from, vec2(@to.x, @from.y), @to, vec2(@from.x, @to.y), @from])
    :oval => @outline(
      List.filled_by(oval_sides + 1, k => center + direction(F32(k) / oval_sides * tau) * half)
    )
    :filled_box => fill(at => box_coverage(at - center, half))
    :filled_oval => fill(at => oval_coverage(at - center, half))
    :letters(wording) => letter(wording, center, half * 2)
  }
}

fn Figure.outline(self, corners: [Vec2]) -> Stencil {
  nibs = corners.map(at => Nib { at, radius: @radius })
  pens.stencil_of(List.filled_by(nibs.size - 1, k => (nibs[k], nibs[k + 1])))
}

// `coverage` says how much of the cell around a place is covered, from 0 to 1.
fn fill(coverage: fn(Vec2) -> F32) -> Stencil {
  Stencil.of(List.filled_by(plate.cell_count, cell => {
    pens.amount_for(coverage(vec2(F32(cell % plate.columns), F32(cell / plate.columns)) + 0.5))
  }))
}

// In this and the next, `offset` is from the shape's center, and `half` is half its size.
fn box_coverage(offset: Vec2, half: Vec2) -> F32 {
  overlap = (offset + 0.5).min(half) - (offset - 0.5).max(-half)
  saturate(overlap.x) * saturate(overlap.y)
}

// The distance to the edge is only estimated, so the box keeps a thin oval from spilling.
fn oval_coverage(offset: Vec2, half: Vec2) -> F32 {
  in_box = box_coverage(offset, half)
  if in_box == 0 { return 0 }
  reach = (offset / half).length()
  if reach == 0 { return in_box }
  beyond = (reach - 1) * reach / (offset / half / half).length()
  min(saturate(0.5 - beyond), in_box)
}

// The letters keep her proportions, and are as large as will fit with the width of their strokes.
fn letter(wording: Wording, center: Vec2, room: Vec2) -> Stencil {
  if wording.is_empty() or min(room.x, room.y) == 0 { return Stencil.blank() }
  proportions = vec2(lettering.width_of(wording, 1), 1)
  fits = room / (proportions + letter_weight * 2)
  height = min(fits.x, fits.y)
  var sketch = Sketch()
  top_left = center - proportions * (height / 2)
  lettering.write(edit sketch, wording, top_left, height, height * letter_weight)
  pens.stencil_of(sketch.segments.map(segment => (segment.from, segment.to)))
}
