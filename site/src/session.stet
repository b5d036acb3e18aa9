// Runs the world while the page is open: it passes on what the player does, steps the world 60
// times a second, and draws it on each frame.
import router
import ./album
import ./choices { Choices }
import ./input { Input }
import ./opening
import ./physics/air { step_seconds }
import ./rack { Slot }
import ./readings
import ./rules/paper { Impression }
import ./rules/stencil { Stencil }
import ./screen
import ./world { Turn, World }

// What the player has done since the last frame.
var inputs: List<Input> = []
var has_player_worked = false

// These follow the world.
var chosen = Choices {}
pub live setup = @chosen.setup
pub var turn = Turn.hers
pub var can_undo = false
pub var drawing = Stencil.blank()
pub var slots: List<Slot> = []
pub var sheet: List<Impression> = []

pub fn send(input: Input) {
  @inputs.push(input)
  if input.is_work() { @has_player_worked = true }

  // A second change may come before the next frame, and has to build on this one.
  @chosen = @chosen.after(input)
}

// Nothing outlasts the page.
task guard_work {
  run while @has_player_worked

  await router.ask_before_leaving(
    "Leave, and lose your stencils and any sheets that you haven't saved?"
  )
}

// The world outlasts the GPU. While there's none it takes no steps, but still hears the player.
task play {
  run while screen.is_on_page

  claim opening.open_world.calls.size <= 1

  var world = opening.open_world()
  var last_frame = await Window.next_frame(), unspent = step_seconds / 4.0
  loop {
    now = await Window.next_frame()

    // Steps are all the same length. A hidden tab gets no frames, so the gap is limited.
    unspent = min(unspent + (now - last_frame) / 1000.0, 4.25 * step_seconds)
    last_frame = now
    play_frame(edit world, edit unspent)
  }
}

// `unspent` is how many seconds the world is behind.
fn play_frame(edit world: World, edit unspent: F64) {
  // All that the player has done since the last frame reaches the world, and nothing else does.
  claim every input in old @inputs { World.accept(input: input) called }
  claim World.accept.calls.size == old @inputs.size

  for input in replace(edit @inputs, []) { world.accept(input) }
  while screen.has_gpu == true and unspent >= step_seconds {
    world.step()
    unspent -= step_seconds
  }

  pass_on_sheets(edit world)
  report(world)
  readings.follow(world)
  screen.draw(world)
}

fn pass_on_sheets(edit world: World) {
  // Each sheet that the world hands over goes to the album, just as it is.
  claim World.collect_sheets called
  claim after World.collect_sheets(_) returned sheets {
    every finished in sheets { album.add_finished(finished) called }
  }

  for finished in world.collect_sheets() { album.add_finished(finished) }
}

// Tells the rest of the page how the world stands.
fn report(world: World) {
  claim @sheet == world.studio.workshop.sheet

  @chosen = world.studio.choices
  @turn = world.turn()
  @can_undo = world.can_undo()
  (@drawing, @slots) = (world.studio.drawing.picture, world.studio.rack.slots)
  @sheet = world.studio.workshop.sheet
}
