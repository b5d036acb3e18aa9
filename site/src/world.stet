// The whole world: the studio, and the printmaker who works in it until the player takes over.
import ./art/figure { Figure }
import ./hand { Hand }
import ./input { Input }
import ./jobs { Job, Order, Setup }
import ./printmaker { Printmaker }
import ./rules/paper { Impression }
import ./studio { Studio }

// Either she's at work, or the player's jobs are running, or nothing is.
pub type Turn = hers | busy | idle

pub type World {
  pub readonly studio: Studio,
  pub readonly is_hers: Bool = false,
  printmaker: Printmaker,
}
  // Stop only moves the marker for a New sheet of the player's, which has put it on the first
  // stamp.
  claim @studio.choices.marker_if_stopped == @studio.choices.setup.stamp
    or (@studio.choices.setup.stamp == 0 and any order in @studio.queue.orders() {
      order is Order { job: :new_sheet, asker: :player, .. } and order.setup.stamp != 0
    })
  claim @studio.is_press_in_order()
  // However a pressing is interrupted, its powder is fixed or shed before the stamp leaves the
  // press.
  claim if @studio.queue.pressing() is none or @studio.queue.is_empty() {
    @studio.workshop.is_paper_at_rest()
  }
  // A stamp that's called off has no new print, and is back in half a second, which is 30 steps.
  claim if @studio.queue.is_called_off() {
    @studio.queue.can_call_off() and 0 < @studio.queue.steps_left() <= 30
  }
  // A pressing prints nothing for as long as it can be called off.
  claim every method {
    if @studio.queue.can_call_off() { @studio.workshop.sheet == old @studio.workshop.sheet }
  }
  // Whatever the page calls, the counts are carried on, and fixed powder stays where it is until
  // its sheet is handed over.
  claim every method { @studio.workshop.follows(old @studio.workshop) }
  claim every method except [collect_sheets] { @studio.keeps_prints_of(old @studio) }
  // No print lands on a stamp that it wasn't asked for, whatever has been marked since.
  claim every method { @studio.printed_only_as_asked(old @studio) }
  // She never prints on a sheet that has a pressing of the player's.
  claim every method {
    every at in old @studio.workshop.sheet.size..@studio.workshop.sheet.size {
      @studio.workshop.sheet[at].asker == :player
        or not paper.is_players(old @studio.workshop.sheet)
    }
  }
  // A pressing of hers only waits while the sheet isn't the player's, and behind no job of theirs.
  claim every at, order in @studio.queue.orders() {
    if order is Order { job: :press(_), asker: :printmaker, .. } {
      not paper.is_players(@studio.workshop.sheet)
        and every earlier in 0..at { @studio.queue.orders()[earlier].asker == :printmaker }
    }
  }
  // A stencil only leaves the rack for an input, and none is ever changed.
  claim every method except [accept] {
    slots = @studio.rack.slots
    slots == old @studio.rack.slots
      or (not slots.is_empty() and slots[1..] == old @studio.rack.slots)
  }
  // Only she has jobs that move the jars and dials.
  claim @is_hers or every order in @studio.queue.orders() { order.job is not :set_up(_) }

// A clean plate and a blank sheet.
pub fn World.new(seed: u32) -> World {
  World { studio: Studio(seed), printmaker: Printmaker(seed +% 2) }
}

// She has already printed one row, and has just drawn the design for the next.
pub fn World.under_way(seed: u32) -> World {
  var world = World(seed)
  world.is_hers = true
  world.plan()
  while not world.studio.queue.is_empty() { world.studio.skip_job() }

  world.plan()
  while world.studio.queue.job() is not some(:dust) {
    invariant world.studio.is_all_hers()

    world.studio.skip_job()
  }

  world
}

pub fn World.accept(edit self, input: Input) {
  // A pen and Undo change the plate's charge, and nothing else touches the workshop.
  claim @studio.workshop.differs_only_in_plate_charge(old @studio.workshop)
  claim input is :point(Hand { tool: :pen(_), is_down: true, .. }) | :draw(_) | :undo
    or identical(@studio.workshop, old @studio.workshop)

  // Undo is on just when there's no job and a mark to take back. It then puts the plate and the
  // drawing back as they were before that mark.
  spec was = old @studio.drawing
  claim if input is :undo {
    if not old @is_hers and old @studio.queue.is_empty() and was.earlier.last() is some(latest) {
      latest.has_charges_of(@studio.workshop)
        and @studio.drawing.picture == latest.picture
        and was.earlier == @studio.drawing.earlier + [latest]
    } else {
      identical(self, old self)
    }
  }

  // A pen can always be undone: it begins a mark, or else goes on with a stroke. It does neither
  // while a job is changing the plate's charge.
  spec is_pen = input is :point(Hand { tool: :pen(_), is_down: true, .. }) | :draw(_)
  spec is_held = input is :point(_) and old @studio.player_hand is some(Hand { is_down: true, .. })
  claim input is :undo
    or @studio.is_unmarked_since(old @studio)
    or (is_pen and @studio.drawing.goes_back_to(old @studio.workshop, was))
    or (is_pen
      and is_held
      and not was.earlier.is_empty()
      and @studio.drawing.earlier == was.earlier)
  claim if @studio.queue.job() is some(:charge_plate | :lay(_) | :draw(_) | :press(_) | :wipe) {
    @studio.is_unmarked_since(old @studio)
  }

  claim if input is :point(Hand { tool: :pen(pen), .. }) | :draw(Figure { pen, .. }) {
    @studio.is_marked_alike(pen, old @studio)
  }

  // No input changes the rack, but to remove the stencil that it names.
  claim @studio.rack.slots
    == if input is :remove_stencil(number) {
      (old @studio.rack.slots).filter(slot => slot.number != number)
    } else {
      old @studio.rack.slots
    }

  // Once the player has touched anything, the desk is theirs until they ask her back.
  claim @is_hers == match input {
    :let_her_work => true
    :point(hand) => old @is_hers and not hand.is_down
    :withdraw | :undo | :remove_stencil(_) => old @is_hers
    else => false
  }

  // Taking over drops all that she had planned, as Stop drops any jobs, but for a pressing that has
  // begun. No other input drops a job, and only an order adds one. That keeps the jar and the dials
  // that are chosen just then, and no later input changes them.
  spec is_passing =
    input is :withdraw | :undo | :remove_stencil(_) or (input is :point(hand) and not hand.is_down)
  spec is_stopped = input is :stop or (old @is_hers and not is_passing)
  spec under_way = if old @studio.queue.pressing() is none { 0 } else { 1 }
  spec kept = if is_stopped {
    (old @studio.queue.orders())[..under_way]
  } else {
    old @studio.queue.orders()[..]
  }

  spec stamp = if is_stopped {
    old @studio.choices.marker_if_stopped
  } else {
    old @studio.choices.setup.stamp
  }

  spec current = Setup { ..old @studio.choices.setup, stamp }
  claim if input is :order(more) {
    identical(
      @studio.queue.orders(),
      kept + more.map(job => Order { job, setup: current, asker: :player }),
    )
  } else if input is :lay_drawing | :new_sheet {
    job = if input is :new_sheet { Job.new_sheet } else { Job.lay(old @studio.drawing.picture) }
    identical(@studio.queue.orders(), kept + [Order { job, setup: current, asker: :player }])
  } else {
    identical(@studio.queue.orders(), kept)
  }

  // Stop calls off any pressing of the player's that the heat hasn't fixed, and nothing else does.
  // No input moves the roller, or delays a stamp that's going back.
  claim @studio.queue.is_called_off()
    == (old @studio.queue.is_called_off()
      or (input is :stop and (old @studio.queue).can_call_off()))
  claim if old @studio.queue.pressing() is not none {
    @studio.queue.progress() == old @studio.queue.progress()
      and @studio.queue.steps_left() == (old @studio.queue).steps_left()
  }

  // Only the player's own choosing moves a jar, a dial or the marker, but for a New sheet that's
  // asked for or dropped.
  claim identical(@studio.choices.setup, match input {
    :set_up(chosen) => chosen
    :new_sheet => Setup { ..current, stamp: 0 }
    else => current
  })

  // Stop would leave the marker where the player last moved it, whatever they've asked for since.
  claim @studio.choices.marker_if_stopped
    == if input is :set_up(chosen) and chosen.stamp != stamp {
      chosen.stamp
    } else {
      old @studio.choices.marker_if_stopped
    }

  // While the desk is the player's, the page can tell just what an input will do to their choices.
  claim old @is_hers or identical(@studio.choices, (old @studio.choices).after(input))

  if @is_hers and input.takes_over() {
    @studio.drop_jobs()
    @is_hers = false
  }

  match input {
    :point(hand) => @studio.point(hand)
    :withdraw => @studio.withdraw_hand()
    :draw(figure) => @studio.draw_figure(figure)
    :undo => if @can_undo() { @studio.undo() }
    :set_up(setup) => @studio.choose(setup)
    :order(jobs) => @studio.order(jobs, asker: :player)
    :lay_drawing => @studio.order([:lay(@studio.drawing.picture)], asker: :player)
    :new_sheet => @studio.order_new_sheet()
    :remove_stencil(number) => @studio.remove_stencil(number)
    :take_over => {}
    :stop => @studio.stop()
    :let_her_work => @is_hers = true
  }
}

pub fn World.turn(self) -> Turn {
  if @is_hers { :hers } else if @studio.queue.is_empty() { :idle } else { :busy }
}

pub fn World.can_undo(self) -> Bool { @turn() == :idle and not @studio.drawing.earlier.is_empty() }

pub fn World.step(edit self) {
  claim @is_hers == old @is_hers

  // While the desk is the player's, the jars and dials stay where they were put.
  claim @is_hers or identical(@studio.choices.setup, Setup {
    ..old @studio.choices.setup,
    stamp: @studio.choices.setup.stamp,
  })

  // All that she plans is marked as hers. A job that's been asked for stays as it is until it ends.
  claim if old @studio.queue.is_empty() {
    every order in @studio.queue.orders() { order.asker == :printmaker }
  } else {
    identical(@studio.queue.orders(), old @studio.queue.orders())
      or identical(@studio.queue.orders()[..], (old @studio.queue.orders())[1..])
  }

  // If she has run out of jobs, the most that her next one can be is a wipe, or a new sheet in
  // place of the player's.
  spec her_next = if paper.is_players(old @studio.workshop.sheet) {
    Job.new_sheet
  } else {
    Job.wipe
  }

  spec job = old @studio.queue.job() else (if old @is_hers { her_next } else { Job.admire })
  claim @studio.did_no_more_than(job, old @studio)

  // A pressing that's called off leaves no print, and nothing else takes powder off the paper.
  claim if old @studio.queue.is_called_off() {
    @studio.has_backed_out(old @studio)
  } else {
    not @studio.queue.is_called_off() and @studio.workshop.keeps_paper_of(old @studio.workshop)
  }

  // Nothing of hers gets into the player's drawing, and nor does any fading or ghost.
  claim old @studio.queue.order()
      is some(Order { job: :charge_plate | :lay(_), asker: :player, .. })
    or @studio.drawing.picture == old @studio.drawing.picture
    or (job is :wipe
      and @studio.drawing.picture.is_blank()
      and @studio.rack.has_kept(old @studio.drawing.picture, old @studio.rack))

  // Stop could still put the marker back, unless a job has moved it or a New sheet has ended.
  claim if @studio.choices.setup.stamp != old @studio.choices.setup.stamp {
    @studio.choices.marker_if_stopped == @studio.choices.setup.stamp
  } else {
    @studio.choices.marker_if_stopped == old @studio.choices.marker_if_stopped
      or (job is :new_sheet
        and @studio.queue.orders().size < old @studio.queue.orders().size
        and @studio.choices.marker_if_stopped == @studio.choices.setup.stamp)
  }

  if @is_hers and @studio.queue.is_empty() { @plan() }
  @studio.step()
}

pub fn World.collect_sheets(edit self) -> List<List<Impression>> {
  claim result == old @studio.finished_sheets and @studio.finished_sheets.is_empty()
  claim identical(@studio.workshop, old @studio.workshop)

  @studio.collect_sheets()
}

fn World.plan(edit self) {
  proved require @is_hers and @studio.queue.is_empty()

  @studio.order(@printmaker.plan(@studio.workshop.sheet), asker: :printmaker)
}
