// A picture of the fixed powder on each stamp. Fixed powder never moves, so each impression is only
// drawn once, over those before it.
import gpu
import graphics { RenderPass, Sampler, Texture }
import shading { Camera2d, Quad, Vec2, vec2, white }
import ../rules/paper { Impression, Slip, Stamp, stamp_count }
import ../rules/plate
import ../rules/powder { Ink, Tally }
import ./inks
import ./layout { Rect, plate_rect, stamp_border, stamp_size }
import ./specks { roundness, unpack }

const pixels_across = (plate.columns + 2 * stamp_border) * 4
const pixels_down = (plate.rows + 2 * stamp_border) * 4

// Heat spreads a speck to this many times its width.
const melted_size: F32 = 1.55

// A picture is white where there's no powder. `inks_used` has a bit for each ink on the sheet.
pub type Prints { pictures: List<Texture>, drawn: Size = 0, pub readonly inks_used: u32 = 0 }

pub fn Prints.new() -> Prints {
  Prints { pictures: List.filled_by(stamp_count, _ => picture_of((edit _) => {})) }
}

pub fn Prints.follow(edit self, sheet: [Impression]) {
  // However many impressions there are, each new one is drawn, and none is drawn twice.
  spec first = if sheet.size < old @drawn { 0 } else { old @drawn }
  claim every at in first..sheet.size { melt(sheet[at]) called }
  claim melt.calls.size == sheet.size - first and @drawn == sheet.size

  // Only a new sheet can have fewer impressions than before.
  if sheet.size < @drawn { self = Prints() }
  for impression in sheet[@drawn..] {
    @inks_used = @inks_used | inks_in(impression)

    // Each film is a filter over those before it, so pink over yellow makes red.
    film = melt(impression)
    @pictures[impression.stamp].redraw(none, (edit pass) => {
      pass.fill_with_alpha(:multiply, pixel => film.sample(pixel.uv))
    })
  }

  @drawn = sheet.size
}

// A few stray specks from an earlier color don't count.
fn inks_in(impression: Impression) -> u32 {
  var tally = Tally(), bits: u32 = 0
  tally.add_all(impression.specks)
  for ink in Ink.all {
    if tally.count(ink) * 5 > tally.total() { bits = bits | (u32(1) << Int(ink)) }
  }

  bits
}

pub fn slip_in_cells(slip: Slip) -> Vec2 {
  vec2(F32(slip.right), F32(slip.down)) / plate.ticks_per_cell
}

// One impression on white. Its specks melt into a single film, which is no darker where they
// overlap.
fn melt(impression: Impression) -> Texture {
  top_left = plate_rect.center - stamp_size / 2 - slip_in_cells(impression.slip)
  picture_of((edit pass) => {
    pass.camera = Camera2d { top_left, size: stamp_size }
    pass.draw_quads(
      gpu.Buffer.of(impression.specks.map(specks.pack)),
      :alpha,
      word => Quad.square(unpack(word).at, unpack(word).radius * melted_size),
      (pixel, word) => inks.melted[unpack(word).ink].with_alpha(roundness(pixel.uv) * 0.93),
    )
  })
}

fn picture_of(draw: fn(edit RenderPass)) -> Texture {
  graphics.create_texture_by_drawing(
    pixels_across,
    pixels_down,
    white.opaque(),
    draw,
    format: :rgba8,
    sampler: Sampler { repeats: false, most_mipmaps: 3 },
  )
}

pub fn Prints.picture(self, stamp: Stamp) -> read Texture { @pictures[stamp] }

// Colors paper that has already been drawn at `place`.
pub fn Prints.draw(self, edit pass: RenderPass, stamp: Stamp, place: Rect) {
  picture = @pictures[stamp]
  pass.draw_quads(
    gpu.Buffer.of([place]),
    :multiply,
    rect => rect.quad(),
    (pixel, _) => pixel.sample_with_bias(picture, pixel.uv, -0.4),
  )
}
