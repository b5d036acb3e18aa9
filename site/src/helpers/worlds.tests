// What tests use to work on a World with no page, and to read it back.
import shading { Vec2, vec2 }
import ../art/figure { Figure, Form }
import ../hand { Hand }
import ../jobs { Job, Request }
import ../physics/pens { Nib, Pen }
import ../rules/accounts
import ../rules/plate { cell_count }
import ../rules/stencil { Stencil }
import ../rules/workshop { Workshop }
import ../world { World }

pub fn run_for(edit world: World, steps: Int) {
  for _ in 0..steps { world.step() }
}

pub fn finish(edit world: World) {
  while world.turn() == :busy { world.step() }
}

// Asks for a job by the input that the page would send.
pub fn ask_for(edit world: World, job: Job) {
  world.accept(if job is :new_sheet { :new_sheet } else { :order([job]) })
}

pub fn run(edit world: World, jobs: Request) {
  world.accept(:order(jobs))
  finish(edit world)
}

// The radius of the pen with its dial at the top.
const broadest: F32 = 20

pub fn hold_pen(
  edit world: World,
  pen: Pen,
  at: Vec2,
  radius: F32 = broadest,
  is_down: Bool = true,
) {
  world.accept(:point(Hand { tool: :pen(pen), nib: Nib { at, radius }, is_down }))
}

// "The bar" is one stroke of the broadest charge pen, from (40, 100) to (120, 100).
pub fn draw_bar(edit world: World, y: F32 = 100, pen: Pen = :charge, radius: F32 = broadest) {
  for (x, is_down) in [(40, true), (120, true), (120, false)] {
    hold_pen(edit world, pen, vec2(F32(x), y), radius: radius, is_down: is_down)
  }
}

pub fn drag_out(
  edit world: World,
  pen: Pen,
  form: Form,
  from: Vec2,
  to: Vec2,
  radius: F32 = broadest,
) {
  world.accept(:draw(Figure { pen, form, from, to, radius }))
}

// The bar as her pen leaves it on a clean plate, which owes nothing to the drawing or to a stencil.
pub fn bar(y: F32 = 100) -> List<Int> {
  var clean = Workshop()
  (from, to) = (Nib { at: vec2(40, y), radius: 20 }, Nib { at: vec2(120, y), radius: 20 })
  pens.draw_line(edit clean, :charge, from, to)
  clean.plate_charges.map(charge => Int(charge))
}

// This and the next two give the charge in each cell, row by row.
pub fn on_plate(world: World) -> List<Int> {
  world.studio.workshop.plate_charges.map(charge => Int(charge))
}

pub fn drawn(world: World) -> List<Int> { cells_of(world.studio.drawing.picture) }

pub fn racked(world: World) -> List<List<Int>> {
  world.studio.rack.slots.map(slot => cells_of(slot.stencil))
}

fn cells_of(stencil: Stencil) -> List<Int> {
  List.filled_by(cell_count, cell => Int(stencil.at(cell)))
}

pub fn jobs_left(world: World) -> Int {
  if world.studio.queue.is_empty() { 0 } else { 1 + world.studio.queue.waiting.size }
}

pub fn stamps_printed(world: World) -> List<Int> {
  world.studio.workshop.sheet.map(impression => Int(impression.stamp))
}

pub fn is_balanced(world: World) -> Bool {
  counted = accounts.of(world.studio.workshop)
  places = [counted.plate, counted.air, counted.paper, counted.tray]
  places.sum(place => place.charge) == -counted.earth
    and places.sum(place => place.powder.total()) == counted.puffed.total()
}
