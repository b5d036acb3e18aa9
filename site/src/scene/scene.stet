// Draws the studio. A Scene has only pictures, so a new one can take over if the GPU is lost.
import browser
import gpu
import graphics { Frame, RenderPass, Texture }
import shading { black, rgba, vec2 }
import ../physics/field { Field }
import ../physics/raster { Raster }
import ../rules/plate
import ../rules/workshop { full_charge }
import ../studio { Studio }
import ./bars
import ./desk
import ./easel
import ./layout { Layout }
import ./specks
import ./tray { Heap }

pub type Scene { field: Texture, heap: Heap = Heap() }

pub fn Scene.new() -> Scene {
  Scene { field: graphics.create_writable_texture(plate.columns, plate.rows) }
}

pub fn Scene.draw(edit self, canvas: HTMLCanvasElement, studio: Studio) {
  @copy_field(studio.air.field)
  @heap.follow(studio.workshop.tray)

  frame = Frame.new(canvas)
  layout = Layout.new(vec2(F32(frame.width), F32(frame.height)))
  frame.render_to_screen(black, (edit pass) => {
    pass.camera = layout.camera
    pass.fill(pixel => desk.color_at(pixel.position_2d(), pixel.uv, layout))
    easel.draw(edit pass, @field, F32(studio.time), layout.pixel)
    @heap.draw(edit pass, studio.workshop.tray, layout.pixel)
    specks.draw_landed(edit pass, studio.workshop.on_plate)
    specks.draw_airborne(edit pass, studio.workshop.in_air)
    draw_job(edit pass, studio, layout)
  })
}

fn draw_job(edit pass: RenderPass, studio: Studio, layout: Layout) {
  job = studio.jobs.first() else return
  match job {
    :charge_plate =>
      bars.draw_corona_wire(edit pass, studio.progress(), F32(studio.time), layout.pixel)
    :wipe => bars.draw_wiper(edit pass, studio.progress(), layout.pixel)
    :dust(_) | :press => {}
  }
}

fn Scene.copy_field(edit self, field: Field) {
  (net, surroundings, lure) = (shares(field.net), shares(field.surroundings), shares(field.lure))
  @field.fill((column, row) => {
    cell = row * plate.columns + column
    rgba(net.items()[cell], surroundings.items()[cell], lure.items()[cell], 0)
  })
}

fn shares(raster: Raster) -> gpu.Buffer<F32> {
  gpu.Buffer.of(raster.values.map(charge => F32(charge / full_charge)))
}
