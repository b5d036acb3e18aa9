// The shape that's being dragged, as a flat wash of its pen's color.
import gpu
import graphics { RenderPass, Texture }
import shading { rgba }
import ../art/figure { Figure }
import ../rules/plate
import ../rules/workshop { full_charge }
import ./layout { plate_rect, plate_size }
import ./paint { paint }
import ./tools

// `cover` has the share of each cell that `figure` covers.
pub type Preview { cover: Texture, figure: Figure? = none }

pub fn Preview.new() -> Preview {
  Preview { cover: graphics.create_writable_texture(plate.columns, plate.rows) }
}

pub fn Preview.follow(edit self, dragged: Figure?) {
  if dragged == @figure { return }
  @figure = dragged
  stencil = dragged?.stencil() else return
  shares =
    gpu.Buffer.of(List.filled_by(plate.cell_count, cell => F32(stencil.at(cell)) / full_charge))
  @cover.fill((column, row) => rgba(shares.items()[row * plate.columns + column], 0, 0, 0))
}

pub fn Preview.draw(self, edit pass: RenderPass) {
  color = tools.color_of(@figure?.pen else return)
  paint(edit pass, plate_rect, at => color.opaque() * (@cover.sample(at / plate_size).r * 0.55))
}
