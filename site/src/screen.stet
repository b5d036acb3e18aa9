// The desk's canvas: the GPU that draws on it, and where on the desk a pointer is.
import browser
import gpu
import graphics
import shading { Vec2, vec2 }
import ./controls
import ./desk
import ./rules/paper { Stamp }
import ./scene/layout { Layout }
import ./scene/scene { Scene }
import ./world { World }

var canvas: HTMLCanvasElement? = none
pub live is_on_page = @canvas is not none

// It's none while the browser is being asked.
pub var has_gpu: Bool? = none

// A scene's textures belong to one GPU, so it comes and goes with that, and not with a frame.
var scene: Scene? = none

pub fn show_on(element: HTMLCanvasElement) { @canvas = element }

// A browser may take its GPU away, as after a long sleep, and then have none for a while.
task find_gpu {
  loop {
    @has_gpu = await gpu.start()
    if @has_gpu == true {
      @scene = Scene()
      await gpu.lost()
      (@has_gpu, @scene) = (none, none)
    }

    await sleep(2s)
  }
}

pub fn draw(world: World) {
  edit shown = @scene else return
  graphics.resize_to_display(desk_canvas())
  shows_guide = controls.is_guide_on and not world.is_hers
  shown.draw(desk_canvas(), desk_layout(), world.studio, desk.dragged, shows_guide)
}

pub fn stamp_under(event: PointerEvent) -> Stamp? { desk_layout().stamp_at(place_of(event)) }

pub fn place_of(event: PointerEvent) -> Vec2 {
  desk_layout().on_desk(vec2(F32(event.x), F32(event.y)))
}

// This goes by the canvas's size on the page. Its size in dots depends on the screen, and isn't
// kept up while there's no GPU.
fn desk_layout() -> Layout {
  box = desk_canvas().get_bounding_client_rect()
  Layout.new(vec2(F32(box.width), F32(box.height)))
}

fn desk_canvas() -> HTMLCanvasElement {
  @canvas else panic("the desk is only drawn or pointed at once it's on the page")
}
