// Draws the studio. A Scene has only pictures, so a new one can take over if the GPU is lost.
import browser
import gpu
import graphics { Frame, Sampler, Texture }
import shading { black, rgba, vec2 }
import ../rules/plate
import ../rules/workshop { full_charge }
import ../studio { Studio }
import ./desk
import ./easel
import ./layout { Layout }

pub type Scene { charges: Texture }

pub fn Scene.new() -> Scene {
  Scene { charges: graphics.create_writable_texture(plate.columns, plate.rows) }
}

pub fn Scene.draw(edit self, canvas: HTMLCanvasElement, studio: Studio) {
  charges = gpu.Buffer.of(studio.workshop.plate_charges.map(charge => F32(charge) / full_charge))
  @charges.fill((column, row) => rgba(charges.items()[row * plate.columns + column], 0, 0, 0))

  frame = Frame.new(canvas)
  layout = Layout.new(vec2(F32(frame.width), F32(frame.height)))
  frame.render_to_screen(black, (edit pass) => {
    pass.camera = layout.camera
    pass.fill(pixel => desk.color_at(pixel.position_2d(), pixel.uv, layout))
    easel.draw(edit pass, @charges, F32(studio.time), layout.pixel)
  })
}
