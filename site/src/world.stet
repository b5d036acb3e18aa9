// The whole world: the studio, and the printmaker who works in it until the player takes over.
import ./art/figure { Figure }
import ./hand { Hand }
import ./input { Input }
import ./jobs { Job, Order, Setup }
import ./printmaker { Printmaker }
import ./rules/paper { Impression }
import ./studio { Studio }

part world/specs

// Either she's at work, or the player's jobs are running, or nothing is.
pub type Turn = hers | busy | idle

pub type World {
  pub readonly studio: Studio,
  pub readonly is_hers: Bool = false,
  printmaker: Printmaker,
}
  claim @studio.is_marker_in_order()
  claim @studio.is_press_in_order()
  // However a pressing is interrupted, its powder is fixed or shed before the stamp leaves the
  // press.
  claim if @studio.queue.pressing() is none or @studio.queue.is_empty() {
    @studio.workshop.is_paper_at_rest()
  }
  // A stamp that's called off has no new print, and is back in half a second, which is 30 steps.
  claim if @studio.queue.is_called_off() {
    @studio.queue.can_call_off() and 0 < @studio.queue.steps_left() <= 30
  }
  // A pressing prints nothing for as long as it can be called off.
  claim every method {
    if @studio.queue.can_call_off() { @studio.workshop.sheet == old @studio.workshop.sheet }
  }
  // Whatever the page calls, the counts are carried on, and fixed powder stays where it is until
  // its sheet is handed over.
  claim every method { @studio.workshop.follows(old @studio.workshop) }
  claim every method except [collect_sheets] { @studio.keeps_prints_of(old @studio) }
  // No print lands on a stamp that it wasn't asked for, whatever has been marked since.
  claim every method { @studio.printed_only_as_asked(old @studio) }
  // She never prints on a sheet that has a pressing of the player's.
  claim every method {
    every at in old @studio.workshop.sheet.size..@studio.workshop.sheet.size {
      @studio.workshop.sheet[at].asker == :player
        or not paper.is_players(old @studio.workshop.sheet)
    }
  }
  // A pressing of hers only waits while the sheet isn't the player's, and behind no job of theirs.
  claim every at, order in @studio.queue.orders() {
    if order is Order { job: :press(_), asker: :printmaker, .. } {
      not paper.is_players(@studio.workshop.sheet)
        and every earlier in 0..at { @studio.queue.orders()[earlier].asker == :printmaker }
    }
  }
  // A stencil only leaves the rack for an input, and none is ever changed.
  claim every method except [accept] {
    slots = @studio.rack.slots
    slots == old @studio.rack.slots
      or (not slots.is_empty() and slots[1..] == old @studio.rack.slots)
  }
  // Only she has jobs that move the jars and dials.
  claim @is_hers or every order in @studio.queue.orders() { order.job is not :set_up(_) }

// A clean plate and a blank sheet.
pub fn World.new(seed: u32) -> World {
  World { studio: Studio(seed), printmaker: Printmaker(seed +% 2) }
}

// She has already printed one row, and has just drawn the design for the next.
pub fn World.under_way(seed: u32) -> World {
  var world = World(seed)
  world.is_hers = true
  world.plan()
  while not world.studio.queue.is_empty() {
    invariant world.studio.is_all_hers() and world.studio.choices.is_marker_settled()

    world.studio.skip_job()
  }

  world.plan()
  while world.studio.queue.job() is not some(:dust) {
    invariant world.studio.is_all_hers() and world.studio.choices.is_marker_settled()

    world.studio.skip_job()
  }

  world
}

pub fn World.accept(edit self, input: Input) {
  // A pen and Undo change the plate's charge, and nothing else touches the workshop.
  claim @studio.workshop.differs_only_in_plate_charge(old @studio.workshop)
  claim uses_pen(input) or input is :undo or identical(@studio.workshop, old @studio.workshop)
  claim if input is :undo { @has_undone_if_it_could(old self) }
  claim input is :undo
    or @studio.is_unmarked_since(old @studio)
    or (uses_pen(input) and @has_mark_to_undo(input, old self))

  // A pen marks the plate and the drawing alike, but neither while a job is changing the charge.
  claim if input is :point(Hand { tool: :pen(pen), .. }) | :draw(Figure { pen, .. }) {
    @studio.is_marked_alike(pen, old @studio)
  }

  claim if @studio.queue.job() is some(:charge_plate | :lay(_) | :draw(_) | :press(_) | :wipe) {
    @studio.is_unmarked_since(old @studio)
  }

  // world/specs.stet says what's right for each of these.
  claim @has_right_rack(input, old self)
  claim @has_right_turn(input, old self)
  claim @has_right_jobs(input, old self)
  claim @has_right_setup(input, old self)
  claim @has_right_marker_if_stopped(input, old self)
  claim @is_called_off_only_by_stop(input, old self)
  claim @keeps_pace_of_pressing(old self)

  // While the desk is the player's, the page can tell just what an input will do to their choices.
  claim old @is_hers or identical(@studio.choices, (old @studio.choices).after(input))

  if @is_hers and input.takes_over() {
    @studio.drop_jobs()
    @is_hers = false
  }

  match input {
    :point(hand) => @studio.point(hand)
    :withdraw => @studio.withdraw_hand()
    :draw(figure) => @studio.draw_figure(figure)
    :undo => if @can_undo() { @studio.undo() }
    :set_up(setup) => @studio.choose(setup)
    :order(jobs) => @studio.order(jobs, asker: :player)
    :lay_drawing => @studio.order([:lay(@studio.drawing.picture)], asker: :player)
    :new_sheet => @studio.order_new_sheet()
    :remove_stencil(number) => @studio.remove_stencil(number)
    :take_over => {}
    :stop => @studio.stop()
    :let_her_work => @is_hers = true
  }
}

pub fn World.turn(self) -> Turn {
  if @is_hers { :hers } else if @studio.queue.is_empty() { :idle } else { :busy }
}

pub fn World.can_undo(self) -> Bool { @turn() == :idle and not @studio.drawing.earlier.is_empty() }

pub fn World.step(edit self) {
  claim @is_hers == old @is_hers
  claim @studio.did_no_more_than((old self).next_job(), old @studio)
  claim @keeps_jobs(old self)
  claim @keeps_jar_and_dials(old self)
  claim @studio.keeps_marker_for((old self).next_job(), old @studio)
  claim @keeps_drawing(old self)
  claim @studio.keeps_paper_unless_called_off(old @studio)

  if @is_hers and @studio.queue.is_empty() { @plan() }
  @studio.step()
}

pub fn World.collect_sheets(edit self) -> List<List<Impression>> {
  claim result == old @studio.finished_sheets and @studio.finished_sheets.is_empty()
  claim identical(@studio.workshop, old @studio.workshop)

  @studio.collect_sheets()
}

fn World.plan(edit self) {
  proved require @is_hers and @studio.queue.is_empty()

  @studio.order(@printmaker.plan(@studio.workshop.sheet), asker: :printmaker)
}
