// Runs the world while the page is open: it passes on what the player does, steps the world 60
// times a second, and draws it on each frame.
import browser
import gpu
import graphics
import router
import shading { Vec2, vec2 }
import ./album
import ./captions
import ./choices { Choices }
import ./controls
import ./desk
import ./hand { Hand }
import ./input { Input }
import ./physics/air { step_seconds }
import ./rack { Slot }
import ./rules/accounts { Accounts }
import ./rules/paper { Impression, Stamp }
import ./rules/stencil { Stencil }
import ./scene/layout { Layout }
import ./scene/scene { Scene }
import ./world { Turn, World }

var screen: HTMLCanvasElement? = none
pub var has_gpu: Bool? = none

// A scene's textures belong to one GPU, so it comes and goes with that, and not with a frame.
var scene: Scene? = none

// What the player has done since the last frame.
var inputs: List<Input> = []
var has_player_worked = false

// These follow the world.
var chosen = Choices {}
pub live setup = @chosen.setup
pub var turn = Turn.hers
pub var can_undo = false
pub var drawing = Stencil.blank()
pub var slots: List<Slot> = []
pub var sheet: List<Impression> = []
pub var caption = ""
pub var figures: Accounts? = none

// Counting takes a few milliseconds, and figures that changed faster couldn't be read.
const seconds_between_counts = 0.25
var counted_at = -1.0

// A stamp goes back too quickly for the caption to wait for the next count.
var was_called_off = false

pub fn show_on(canvas: HTMLCanvasElement) { @screen = canvas }

pub fn send(input: Input) {
  @inputs.push(input)
  if input is :point(Hand { is_down: true, .. }) | :draw(_) | :order(_) | :new_sheet {
    @has_player_worked = true
  }

  // A second change may come before the next frame, and has to build on this one.
  @chosen = @chosen.after(input)
}

pub fn stamp_under(event: PointerEvent) -> Stamp? { desk_layout().stamp_at(place_of(event)) }

pub fn place_of(event: PointerEvent) -> Vec2 {
  desk_layout().on_desk(vec2(F32(event.x), F32(event.y)))
}

// This goes by the canvas's size on the page. Its size in dots depends on the screen, and isn't
// kept up while there's no GPU.
fn desk_layout() -> Layout {
  canvas = @screen else panic("the desk is only drawn or pointed at once it's on the page")
  box = canvas.get_bounding_client_rect()
  Layout.new(vec2(F32(box.width), F32(box.height)))
}

// Nothing outlasts the page.
task guard_work {
  run while @has_player_worked

  await router.ask_before_leaving(
    "Leave, and lose your stencils and any sheets that you haven't saved?"
  )
}

// A browser may take its GPU away, as after a long sleep, and then have none for a while.
task find_gpu {
  loop {
    @has_gpu = await gpu.start()
    if @has_gpu == true {
      @scene = Scene()
      await gpu.lost()
      (@has_gpu, @scene) = (none, none)
    }

    await sleep(2s)
  }
}

// The world outlasts the GPU. While there's none it takes no steps, but still hears the player.
task play {
  run while @screen is some(canvas)

  claim open_world.calls.size <= 1

  var world = open_world()
  var last_frame = await Window.next_frame(), unspent = step_seconds / 4.0
  loop {
    now = await Window.next_frame()

    // Steps are all the same length. A hidden tab gets no frames, so the gap is limited.
    unspent = min(unspent + (now - last_frame) / 1000.0, 4.25 * step_seconds)
    last_frame = now
    play_frame(edit world, edit unspent, canvas)
  }
}

// `unspent` is how many seconds the world is behind.
fn play_frame(edit world: World, edit unspent: F64, canvas: HTMLCanvasElement) {
  // All that the player has done since the last frame reaches the world, and nothing else does.
  claim every input in old @inputs { World.accept(input: input) called }
  claim World.accept.calls.size == old @inputs.size

  for input in replace(edit @inputs, []) { world.accept(input) }
  while @has_gpu == true and unspent >= step_seconds {
    world.step()
    unspent -= step_seconds
  }

  report(edit world)
  if edit @scene is some(shown) {
    graphics.resize_to_display(canvas)
    shows_guide = controls.is_guide_on and not world.is_hers
    shown.draw(canvas, desk_layout(), world.studio, desk.dragged, shows_guide)
  }
}

// Tells the rest of the page how the world stands.
fn report(edit world: World) {
  // Each sheet that the world hands over goes to the album, just as it is.
  claim World.collect_sheets called
  claim after World.collect_sheets(_) returned sheets {
    every finished in sheets { album.add_finished(finished) called }
  }

  claim @sheet == world.studio.workshop.sheet

  @chosen = world.studio.choices
  @turn = world.turn()
  @can_undo = world.can_undo()
  (@drawing, @slots) = (world.studio.drawing.picture, world.studio.rack.slots)
  is_news = world.studio.queue.is_called_off() != @was_called_off
  @was_called_off = world.studio.queue.is_called_off()
  if is_news or world.studio.time >= @counted_at + seconds_between_counts {
    (@figures, @counted_at) = (accounts.of(world.studio.workshop), world.studio.time)
    if @turn != :hers or not world.studio.queue.is_empty() { @caption = captions.of(world.studio) }
  }

  for finished in world.collect_sheets() { album.add_finished(finished) }
  @sheet = world.studio.workshop.sheet
}

// A test chooses the seed, so that it can work out just what the page should show.
pub port Seeds {
  next() -> u32
}

pub data RandomSeeds {}

pub RandomSeeds is Seeds {
  fn next(self) -> u32 { u32(Random.below(1_000_000)) }
}

fn open_world() -> World {
  seed = Seeds.next()
  if Window.address().ends_with("?blank") { World(seed) } else { World.under_way(seed) }
}
