// Powder in flight. A speck is so light that it has no momentum: it just goes where the wind, the
// field and its weight take it, until it lands on the plate or falls into the tray.
import shading { Vec2 }
import ../rules/plate { Cell, ticks_per_cell }
import ../rules/powder { Ink, Speck }
import ../rules/workshop { Workshop }
import ./dice { Dice }
import ./field { Field }
import ./wind { Wind }

pub const step_seconds = 1.0 / 60.0

// The field and the wind are the dearest things to work out, so they take turns.
const steps_per_update = 3

// The puffer chokes when the air is this thick, which keeps the frame rate up.
pub const most_in_air = 20_000

// How fast a speck climbs the lure's slopes, for each unit of its charge.
const mobility = 26.0

// A speck can't land on less attraction than this, except by the odd accident that makes fog.
const least_attraction = 0.5
const landing_rate = 0.002
const fog_rate = 0.00016

// In a dusting, specks pass over each cell about a hundred times.
const settling_rounds = 5
const tries_per_round = 14.0

pub type Air { pub readonly field: Field, wind: Wind, dice: Dice, steps: Size = 0 }

pub fn Air.new(seed: u32) -> Air { Air { field: Field(), wind: Wind(), dice: Dice(seed) } }

pub fn Air.stir(edit self, at: Vec2, moved: Vec2) { @wind.stir(at, moved) }

// Blows a round cloud of new specks out of the puffer.
pub fn Air.puff(edit self, edit workshop: Workshop, ink: Ink, at: Vec2, radius: F64, count: Int) {
  claim workshop.follows(old workshop)
  claim workshop.differs_only_in_free_powder(old workshop)
  claim workshop.on_plate == old workshop.on_plate

  for _ in 0..min(count, most_in_air - workshop.in_air.size) {
    (angle, distance) = (@dice.fraction() * 6.283, @dice.fraction().sqrt() * radius)
    (x, y) = (F64(at.x) + angle.cos() * distance, F64(at.y) + angle.sin() * distance)
    workshop.puff(new_speck(edit @dice, ink, x, y))
  }
}

// Dusts the whole plate much as a cloud would, but without the time that it takes to fly there.
pub fn Air.settle(edit self, edit workshop: Workshop, ink: Ink, electrode: F64) {
  for _ in 0..settling_rounds {
    @field.update(workshop, electrode)
    for cell, attraction in @field.attraction.values {
      if not @dice.chance(min(landing_chance(attraction) * tries_per_round, 0.8)) { continue }
      x = F64(cell % plate.columns) + @dice.fraction() * 0.99
      y = F64(cell / plate.columns) + @dice.fraction() * 0.99
      workshop.puff(new_speck(edit @dice, ink, x, y))
      workshop.land(workshop.in_air.size - 1)
    }
  }
}

fn new_speck(edit dice: Dice, ink: Ink, x: F64, y: F64) -> Speck {
  Speck {
    ink,
    charge: dice.between(4, 9),
    grip: random_grip(edit dice),
    x: within_walls(x * ticks_per_cell),
    y: within_floor(y * ticks_per_cell),
  }
}

// Most specks let go of the plate easily, and a few are very stubborn.
fn random_grip(edit dice: Dice) -> powder.Grip {
  (10.0 + dice.fraction() * 60.0 + dice.fraction().powi(10) * 185.0).to_int_clamped(1, 255)
}

fn within_walls(x: F64) -> plate.X { x.round().to_int_clamped(plate.first_tick, plate.last_x) }

fn within_floor(y: F64) -> plate.Y { y.round().to_int_clamped(plate.first_tick, plate.last_y) }

// While `is_covered`, there's paper over the plate, and powder just falls past it.
pub fn Air.step(edit self, edit workshop: Workshop, electrode: F64, is_covered: Bool = false) {
  claim workshop.follows(old workshop)
  claim workshop.differs_only_in_free_powder(old workshop)
    and workshop.puffed == old workshop.puffed
  claim (old workshop.on_plate).is_prefix_of(workshop.on_plate)
  claim if is_covered { workshop.on_plate == old workshop.on_plate }

  if @steps % steps_per_update == 0 { @field.update(workshop, electrode) }
  if @steps % steps_per_update == 1 { @wind.update(workshop.in_air, F64(@steps) * step_seconds) }
  @steps += 1

  for index in reverse 0..workshop.in_air.size {
    speck = workshop.in_air[index]
    below = if is_covered { none } else { speck.cell() }
    if speck.y == plate.last_y {
      workshop.drop_in_tray(index)
    } else if below is some(cell) and @dice.chance(landing_chance(@field.attraction.values[cell])) {
      @field.cancel(cell, speck)
      workshop.land(index)
    } else {
      (x, y) = @next_place(speck, below)
      workshop.drift(index, x, y)
    }
  }
}

// The chance that a speck lands in one step. Even fog stays out of the places that repel.
fn landing_chance(attraction: F64) -> F64 {
  if attraction < -0.25 { return 0.0 }
  fog_rate + max(attraction - least_attraction, 0.0).powi(2) * landing_rate
}

fn Air.next_place(edit self, speck: Speck, below: Cell?) -> (plate.X, plate.Y) {
  // Reading the wind from a random spot nearby hides its grid.
  node = wind.node_at(
    within_walls(F64(speck.x) + @dice.spread(wind.ticks_per_node)),
    within_floor(F64(speck.y) + @dice.spread(wind.ticks_per_node)),
  )
  var rightward = @wind.rightward[node] + @dice.spread(30.0) + toward_middle(speck)
  var downward = @wind.downward[node] + @dice.spread(30.0) + falling_speed(speck)
  if below is some(cell) {
    rightward += @field.lure.slope_across(cell) * mobility * F64(speck.charge)
    downward += @field.lure.slope_down(cell) * mobility * F64(speck.charge)
  }

  ticks = step_seconds * ticks_per_cell
  (within_walls(F64(speck.x) + rightward * ticks), within_floor(F64(speck.y) + downward * ticks))
}

// The tray has a suction fan, so specks fall faster as they near it.
fn falling_speed(speck: Speck) -> F64 {
  depth = max(F64(speck.y) / F64(plate.last_y), 0.0)
  22.0 + F64(speck.charge) * 3.0 + depth * depth * 45.0
}

// The same fan draws air in from the sides, which keeps powder off the booth's walls.
fn toward_middle(speck: Speck) -> F64 {
  x = F64(speck.x) / ticks_per_cell
  (x.clamp(0.0, plate.columns) - x) * 5.0
}
