// The spec functions that the world's claims are written in. None of them runs, and they spell
// each rule out afresh, so that a slip in the code can't change both.
part of world

// In these, self is the world just after an input, and `before` is the world just before it.

spec fn uses_pen(input: Input) -> Bool {
  input is :point(Hand { tool: :pen(_), is_down: true, .. }) | :draw(_)
}

// Undo is on just when there's no job and a mark to take back. It then puts the plate and the
// drawing back as they were before that mark.
spec fn World.has_undone_if_it_could(self, before: World) -> Bool {
  earlier = before.studio.drawing.earlier
  if not before.is_hers and before.studio.queue.is_empty() and earlier.last() is some(latest) {
    latest.has_charges_of(@studio.workshop)
      and @studio.drawing.picture == latest.picture
      and earlier == @studio.drawing.earlier + [latest]
  } else {
    identical(self, before)
  }
}

// A pen can always be undone: it begins a mark, or else goes on with a stroke that's held.
spec fn World.has_mark_to_undo(self, input: Input, before: World) -> Bool {
  (now, was) = (@studio.drawing, before.studio.drawing)
  is_held = input is :point(_) and before.studio.player_hand is some(Hand { is_down: true, .. })
  now.goes_back_to(before.studio.workshop, was)
    or (is_held and not was.earlier.is_empty() and now.earlier == was.earlier)
}

// No input changes the rack, but to remove the stencil that it names.
spec fn World.has_right_rack(self, input: Input, before: World) -> Bool {
  slots = before.studio.rack.slots
  if input is :remove_stencil(number) {
    @studio.rack.slots == slots.filter(slot => slot.number != number)
  } else {
    @studio.rack.slots == slots
  }
}

// Once the player has touched anything, the desk is theirs until they ask her back.
spec fn World.has_right_turn(self, input: Input, before: World) -> Bool {
  @is_hers == (input is :let_her_work or (before.is_hers and is_passing(input)))
}

spec fn is_passing(input: Input) -> Bool {
  input is :withdraw | :undo | :remove_stencil(_) or (input is :point(hand) and not hand.is_down)
}

// Taking over drops all that she had planned, as Stop drops any jobs.
spec fn drops_jobs(input: Input, before: World) -> Bool {
  input is :stop or (before.is_hers and not is_passing(input))
}

// The setup that an input finds, once any New sheet that it drops has given the marker back.
spec fn setup_for(input: Input, before: World) -> Setup {
  chosen = before.studio.choices
  stamp = if drops_jobs(input, before) { chosen.marker_if_stopped } else { chosen.setup.stamp }
  Setup { ..chosen.setup, stamp }
}

// A pressing that has begun is never dropped. Only an order adds a job, which keeps the jar and the
// dials that are chosen just then, and no later input changes them.
spec fn World.has_right_jobs(self, input: Input, before: World) -> Bool {
  (now, was) = (@studio.queue.orders(), before.studio.queue.orders())
  in_press = if before.studio.queue.pressing() is none { 0 } else { 1 }
  kept = if drops_jobs(input, before) { was[..in_press] } else { was }
  setup = setup_for(input, before)
  if input is :order(more) {
    identical(now, kept + more.map(job => Order { job, setup, asker: :player }))
  } else if input is :lay_drawing | :new_sheet {
    job = if input is :new_sheet { Job.new_sheet } else { Job.lay(before.studio.drawing.picture) }
    identical(now, kept + [Order { job, setup, asker: :player }])
  } else {
    identical(now, kept)
  }
}

// Stop calls off any pressing of the player's that the heat hasn't fixed, and nothing else does.
spec fn World.is_called_off_only_by_stop(self, input: Input, before: World) -> Bool {
  was = before.studio.queue
  @studio.queue.is_called_off() == (was.is_called_off() or (input is :stop and was.can_call_off()))
}

// No input moves the roller, or delays a stamp that's going back.
spec fn World.keeps_pace_of_pressing(self, before: World) -> Bool {
  (now, was) = (@studio.queue, before.studio.queue)
  was.pressing() is none
    or (now.progress() == was.progress() and now.steps_left() == was.steps_left())
}

// Only the player's own choosing moves a jar, a dial or the marker, but for a New sheet that's
// asked for or dropped.
spec fn World.has_right_setup(self, input: Input, before: World) -> Bool {
  identical(@studio.choices.setup, match input {
    :set_up(chosen) => chosen
    :new_sheet => Setup { ..setup_for(input, before), stamp: 0 }
    else => setup_for(input, before)
  })
}

// Stop would leave the marker where the player last moved it, whatever they've asked for since.
spec fn World.has_right_marker_if_stopped(self, input: Input, before: World) -> Bool {
  @studio.choices.marker_if_stopped
    == if input is :set_up(chosen) and chosen.stamp != setup_for(input, before).stamp {
      chosen.stamp
    } else {
      before.studio.choices.marker_if_stopped
    }
}

// In the rest, `before` is the world one step earlier.

// The job that the next step works on. If she has run out of jobs, the most that her next one can
// be is a wipe, or a new sheet in place of the player's. With no job, it's as if she were admiring.
spec fn World.next_job(self) -> Job {
  if @studio.queue.job() is some(job) { return job }
  if not @is_hers { return :admire }
  if paper.is_players(@studio.workshop.sheet) { :new_sheet } else { :wipe }
}

// While the desk is the player's, the jars and dials stay where they were put.
spec fn World.keeps_jar_and_dials(self, before: World) -> Bool {
  (now, was) = (@studio.choices.setup, before.studio.choices.setup)
  @is_hers or identical(now, Setup { ..was, stamp: now.stamp })
}

// All that she plans is labeled as hers. A job that's been asked for stays as it is until it ends.
spec fn World.keeps_jobs(self, before: World) -> Bool {
  if before.studio.queue.is_empty() {
    every order in @studio.queue.orders() { order.asker == :printmaker }
  } else {
    @studio.has_ended_at_most_one_job(before.studio)
  }
}

// Nothing of hers gets into the player's drawing, and nor does any fading or ghost.
spec fn World.keeps_drawing(self, before: World) -> Bool {
  (now, was) = (@studio, before.studio)
  was.queue.order() is some(Order { job: :charge_plate | :lay(_), asker: :player, .. })
    or now.drawing.picture == was.drawing.picture
    or (before.next_job() is :wipe
      and now.drawing.picture.is_blank()
      and now.rack.has_kept(was.drawing.picture, was.rack))
}
