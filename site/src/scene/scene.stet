// Draws the studio. A Scene has only pictures, so a new one can take over if the GPU is lost.
import browser
import gpu
import graphics { Frame, RenderPass, Texture }
import shading { black, rgb, rgba, smoothstep, vec2 }
import ../art/figure { Figure }
import ../jobs
import ../physics/field { Field }
import ../physics/raster { Raster }
import ../queue { Running }
import ../rules/plate
import ../rules/workshop { full_charge }
import ../studio { Studio }
import ./bars
import ./desk
import ./easel
import ./guide
import ./layout { Layout, Rect, plate_rect, stamp_in, stamp_size }
import ./paint { light, paint }
import ./preview { Preview }
import ./prints { Prints, slip_in_cells }
import ./sheet
import ./specks
import ./tools
import ./tray

pub type Scene { field: Texture, prints: Prints, preview: Preview }

pub fn Scene.new() -> Scene {
  Scene {
    field: graphics.create_writable_texture(plate.columns, plate.rows),
    prints: Prints(),
    preview: Preview(),
  }
}

pub fn Scene.draw(
  edit self,
  canvas: HTMLCanvasElement,
  on_page: Layout,
  studio: Studio,
  dragged: Figure?,
  shows_guide: Bool,
) {
  claim Prints.follow(sheet: studio.workshop.sheet) called

  @copy_field(studio.air.field)
  @prints.follow(studio.workshop.sheet)
  @preview.follow(dragged)

  frame = Frame.new(canvas)
  layout = on_page.in_dots(frame.width)
  frame.render_to_screen(black, (edit pass) => {
    pass.camera = layout.camera
    pass.fill(pixel => desk.color_at(pixel.position_2d(), pixel.uv, layout))
    easel.draw(edit pass, @field, F32(studio.time), layout.pixel)
    if shows_guide {
      guide.draw(edit pass, @prints.picture(studio.choices.setup.stamp), layout.pixel)
    }

    tray.draw(edit pass, studio.heap, studio.workshop.tray, layout.pixel)
    specks.draw_landed(edit pass, studio.workshop.on_plate)
    if studio.is_open_to_pens() { @preview.draw(edit pass) }
    specks.draw_airborne(edit pass, studio.workshop.in_air)
    @draw_sheet(edit pass, studio, layout)
    if studio.queue.running is some(running) { @draw_job(edit pass, studio, running, layout) }
    for (hand, setup) in [
      (studio.queue.running?.hand, studio.working_setup()),
      (studio.player_hand, studio.choices.setup),
    ] {
      if hand is some(held) {
        tools.draw(edit pass, held, setup.ink, F32(studio.time), layout.pixel)
      }
    }
  })
}

fn Scene.draw_sheet(self, edit pass: RenderPass, studio: Studio, layout: Layout) {
  if studio.queue.job() is some(:new_sheet) {
    // The finished sheet slides off to the right, and uncovers a blank one.
    past_edge = layout.camera.top_left.x + layout.camera.size.x - layout.sheet.top_left().x + 10
    slide = vec2(past_edge * studio.queue.progress().powi(3), 0)
    sheet.draw_blank(edit pass, layout.sheet, layout.pixel)
    sheet.draw(
      edit pass,
      @prints,
      Rect { ..layout.sheet, center: layout.sheet.center + slide },
      none,
      layout.pixel,
    )
  } else {
    sheet.draw(edit pass, @prints, layout.sheet, studio.queue.pressing()?.stamp, layout.pixel)
    sheet.draw_marker(edit pass, stamp_in(layout.sheet, studio.choices.setup.stamp), layout.pixel)
  }
}

fn Scene.draw_job(self, edit pass: RenderPass, studio: Studio, running: Running, layout: Layout) {
  match running.order.job {
    :charge_plate | :lay(_) =>
      bars.draw_corona_wire(edit pass, running.progress(), F32(studio.time), layout.pixel)
    :wipe => bars.draw_wiper(edit pass, running.progress(), layout.pixel)
    :press(_) => @draw_pressing(edit pass, studio, running, layout)
    else => {}
  }
}

fn Scene.draw_pressing(
  self,
  edit pass: RenderPass,
  studio: Studio,
  running: Running,
  layout: Layout,
) {
  pressing = running.pressing else return
  progress = running.progress()

  // If it's called off, the stamp slides back from where it is, and the roller and the heat fade.
  staying = smoothstep(1, 0, running.way_back())
  in_press = Rect { center: plate_rect.center - slip_in_cells(pressing.slip), size: stamp_size }
  place = stamp_in(layout.sheet, pressing.stamp).mix(in_press, jobs.stamp_lift(progress) * staying)
  sheet.draw_lifted(edit pass, @prints, pressing.stamp, place, layout.pixel)
  specks.draw_landed(edit pass, studio.workshop.loose)
  bars.draw_roller(edit pass, jobs.roller_travel(progress), staying, layout.pixel)

  flash = rgb(1, 0.42, 0.1) * (jobs.heat(progress) * staying * 0.5)
  paint(
    edit pass,
    place.grown(40),
    at => light(flash * smoothstep(40, -30, place.distance(at, corner: 30)).powi(2)),
  )
}

fn Scene.copy_field(edit self, field: Field) {
  (net, surroundings, lure) = (shares(field.net), shares(field.surroundings), shares(field.lure))
  @field.fill((column, row) => {
    cell = row * plate.columns + column
    rgba(net.items()[cell], surroundings.items()[cell], lure.items()[cell], 0)
  })
}

fn shares(raster: Raster) -> gpu.Buffer<F32> {
  gpu.Buffer.of(raster.values.map(charge => F32(charge / full_charge)))
}
