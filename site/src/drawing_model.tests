// The drawing, Undo and the rack, against a slow model that keeps every mark and replays them.
import shading { vec2 }
import ./helpers/worlds { bar, drag_out, draw_bar, drawn, finish, on_plate, racked, run, run_for }
import ./jobs { Job }
import ./physics/pens { Pen }
import ./world { World }

const cells = 160 * 200

// `plate_before` is none once Undo can't reach the mark.
data ModelMark { pen: Pen, amounts: List<Int>, plate_before: List<Int>? }

data Model { plate: List<Int>, marks: List<ModelMark> = [], rack: List<List<Int>> = [] }

fn marked(charges: [Int], pen: Pen, amounts: [Int]) -> List<Int> {
  List.filled_by(cells, at => {
    if pen == :charge { max(charges[at], amounts[at]) } else { min(charges[at], 24 - amounts[at]) }
  })
}

fn Model.mark(edit self, pen: Pen, amounts: List<Int>) {
  @marks.push(ModelMark { pen, amounts, plate_before: @plate })
  @plate = marked(@plate, pen, amounts)
}

fn Model.drawing(self) -> List<Int> {
  var clean = List.filled(cells, 0)
  for mark in @marks { clean = marked(clean, mark.pen, mark.amounts) }
  clean
}

fn Model.undo(edit self) {
  before = copy @marks.last()?.plate_before else return
  @plate = before
  _ = @marks.pop()
}

fn Model.begin_pressing(edit self) {
  for edit mark in @marks { mark.plate_before = none }
}

fn Model.press(edit self) {
  @begin_pressing()
  for edit charge in @plate { charge -= (charge + 11) / 12 }
}

fn Model.wipe(edit self) {
  picture = @drawing()
  if picture.sum() > 0 and not @rack.has(picture) { @rack.insert(0, picture) }
  @marks.clear()
  for edit charge in @plate {
    charge = if charge > 8 { 4 } else { 0 }
  }
}

// With so few places, marks overlap, and drawings come out alike.
type Place = Int where 0 <= it <= 2

// The heat comes in a pressing's 93rd step.
type Delay = Int where 1 <= it <= 92

type Step =
  | stroke(Pen, Place)
  | fill(Pen, Place)
  | charge_all(is_stopped: Bool)
  | lay(Place, is_stopped: Bool)
  | lay_drawing
  | undo
  | press
  | call_off(steps: Delay)
  | wipe
  | remove(Place)

// Returns the part of `amounts` that the job gets through. Its 66 steps cover the 200 rows.
fn sweep(edit world: World, job: Job, amounts: [Int], is_stopped: Bool) -> List<Int> {
  world.accept(:order([job]))
  run_for(edit world, if is_stopped { 30 } else { 70 })
  world.accept(:stop)
  List.filled_by(cells, at => if is_stopped and at >= 90 * 160 { 0 } else { amounts[at] })
}

fn take_step(edit world: World, edit model: Model, step: Step, flood: [Int]) {
  match step {
    :stroke(pen, place) => {
      draw_bar(edit world, y: F32(70 + place * 25), pen: pen)
      model.mark(pen, bar(y: F32(70 + place * 25)))
    }
    :fill(pen, place) => {
      drag_out(edit world, pen, :filled_box, vec2(-9, -9), vec2(F32(50 + place * 55), 300))
      model.mark(pen, List.filled_by(cells, at => if at % 160 < 50 + place * 55 { 24 } else { 0 }))
    }
    :charge_all(is_stopped) =>
      model.mark(:charge, sweep(edit world, :charge_plate, flood, is_stopped))
    :lay(place, is_stopped) => {
      job = Job.lay(world.studio.rack.slots.get(place)?.stencil else return)
      model.mark(:charge, sweep(edit world, job, model.rack[place], is_stopped))
    }
    :lay_drawing => {
      world.accept(:lay_drawing)
      finish(edit world)
      model.mark(:charge, model.drawing())
    }
    :undo => {
      world.accept(:undo)
      model.undo()
    }
    :press => {
      run(edit world, [:press(0)])
      model.press()
    }
    :call_off(steps) => {
      world.accept(:order([:press(0)]))
      run_for(edit world, steps)
      world.accept(:stop)
      finish(edit world)
      model.begin_pressing()
    }
    :wipe => {
      run(edit world, [:wipe])
      model.wipe()
    }
    :remove(place) => {
      world.accept(:remove_stencil(world.studio.rack.slots.get(place)?.number else return))
      _ = model.rack.remove(place)
    }
  }
}

test "the plate, the drawing, Undo and the rack agree with a model" (steps: [Step; 12]) {
  set_time_limit(5m)
  var world = World(1)
  run(edit world, [:charge_plate])
  flood = on_plate(world)
  run(edit world, [:wipe])
  var model = Model { plate: List.filled(cells, 4), rack: [flood] }
  for step in steps {
    take_step(edit world, edit model, step, flood)
    expect on_plate(world) == model.plate and drawn(world) == model.drawing()
    expect racked(world) == model.rack
    expect world.can_undo() == (model.marks.last()?.plate_before is not none)
  }
}
