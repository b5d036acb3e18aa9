// The spec functions that the studio's claims and the world's are written in. None of them runs.
part of studio

// One step of a pressing that's been called off. It prints nothing and takes no more off the plate,
// whose charge doesn't fade. It then either ends, or is a step nearer to that, with the roller
// where it was.
pub spec fn Studio.has_backed_out(self, before: Studio) -> Bool {
  (now, was) = (@workshop, before.workshop)
  is_nearer = if @queue.is_called_off() {
    @queue.orders().size == before.queue.orders().size
      and @queue.steps_left() == before.queue.steps_left() - 1
      and @queue.progress() == before.queue.progress()
  } else {
    @queue.orders().size == before.queue.orders().size - 1 and @queue.pressing() is none
  }

  is_nearer
    and now.sheet == was.sheet
    and now.is_paper_at_rest()
    and now.plate_charges == was.plate_charges
    and was.on_plate.is_prefix_of(now.on_plate)
    and @drawing == before.drawing
    and @rack == before.rack
}

// The paper only has loose powder or charge during a pressing, and until the heat has fixed it.
// The stamp in the press is the one that its job is for.
pub spec fn Studio.is_press_in_order(self) -> Bool {
  pressing = @queue.pressing() else return @workshop.is_paper_at_rest()
  @queue.job() is some(:press(stamp))
    and stamp == pressing.stamp
    and @drawing.earlier.is_empty()
    and (@queue.progress() < jobs.fixed_at or @workshop.is_paper_at_rest())
}

// Stop only moves the marker for a New sheet of the player's, which has put it on the first stamp.
pub spec fn Studio.is_marker_in_order(self) -> Bool {
  @choices.is_marker_settled()
    or (@choices.setup.stamp == 0 and any order in @queue.orders() {
      order is Order { job: :new_sheet, asker: :player, .. } and order.setup.stamp != 0
    })
}

// Any print that's new is on the stamp that the job was for, and says who asked for that job.
pub spec fn Studio.printed_only_as_asked(self, before: Studio) -> Bool {
  every at in before.workshop.sheet.size..@workshop.sheet.size {
    before.queue.order() is some(Order { job: :press(stamp), asker, .. })
      and @workshop.sheet[at].stamp == stamp
      and @workshop.sheet[at].asker == asker
  }
}

// The player has asked for none of the jobs, and none of the prints on the sheet.
pub spec fn Studio.is_all_hers(self) -> Bool {
  not paper.is_players(@workshop.sheet)
    and every order in @queue.orders() { order.asker == :printmaker }
}

// All the powder that was fixed is just where it was: on the desk's sheet, which may have more on
// it now, or on the sheet that has just been finished.
pub spec fn Studio.keeps_prints_of(self, before: Studio) -> Bool {
  if @finished_sheets == before.finished_sheets {
    before.workshop.sheet.is_prefix_of(@workshop.sheet) and @workshop.album == before.workshop.album
  } else {
    @finished_sheets == before.finished_sheets + [before.workshop.sheet]
      and @workshop.sheet.is_empty()
  }
}

// All that one step of a job may have done to the workshop, apart from moving the powder that's in
// the air. With no job, it's as if she were admiring the sheet.
pub spec fn Studio.did_no_more_than(self, job: Job, before: Studio) -> Bool {
  (now, was) = (@workshop, before.workshop)
  is_puffing = before.player_hand is some(Hand { tool: :puffer, is_down: true, .. })
  (job is :dust or is_puffing or now.puffed == was.puffed)
    and (job is :charge_plate | :lay(_) | :draw(_) | :press(_) | :wipe
      or now.plate_charges == was.plate_charges)
    and (job is :press(_) | :wipe or was.on_plate.is_prefix_of(now.on_plate))
    and (job is :press(_) or (now.paper_charges == was.paper_charges and now.loose == was.loose))
    and (job is :press(_) | :new_sheet or now.sheet == was.sheet)
    and (job is :new_sheet or @finished_sheets == before.finished_sheets)
}

pub spec fn Studio.is_unmarked_since(self, before: Studio) -> Bool {
  @drawing == before.drawing and @workshop == before.workshop
}

// Each cell has had the same amount of the pen on the plate as in the drawing.
pub spec fn Studio.is_marked_alike(self, pen: Pen, before: Studio) -> Bool {
  every cell: Cell {
    any amount: PlateCharge {
      @workshop.plate_charges[cell] == pen.leaves(before.workshop.plate_charges[cell], amount)
        and @drawing.picture.at(cell) == pen.leaves(before.drawing.picture.at(cell), amount)
    }
  }
}

// What one step of a job has done to the player's drawing, to Undo and to the rack.
pub spec fn Studio.kept_drawing_for(
  self,
  order: Order,
  is_beginning: Bool,
  before: Studio,
) -> Bool {
  (now, was) = (@drawing, before.drawing)
  is_mark = order.asker == :player and order.job is :charge_plate | :lay(_)
  is_racking = is_beginning and order.job is :wipe
  picture_is_right = if is_racking {
    now.picture.is_blank()
  } else {
    is_mark or now.picture == was.picture
  }

  rack_is_right = if is_racking {
    @rack.has_kept(was.picture, before.rack)
  } else {
    @rack == before.rack
  }

  undo_is_right = if is_mark and is_beginning {
    now.goes_back_to(before.workshop, was)
  } else if is_mark or order.job is :set_up(_) | :move_to(_) | :dust | :admire | :new_sheet {
    now.earlier == was.earlier
  } else {
    now.earlier.is_empty()
  }

  picture_is_right and rack_is_right and undo_is_right
}

// In this many rows from the top, each cell of the plate and of the player's drawing has been
// raised to the stencil's charge. None has been lowered, and the rest are as they were.
pub spec fn Studio.has_laid(self, stencil: Stencil, rows: Int, before: Studio) -> Bool {
  every cell: Cell {
    charge = if cell < rows * plate.columns { stencil.at(cell) } else { 0 }
    @workshop.plate_charges[cell] == max(before.workshop.plate_charges[cell], charge)
      and @drawing.picture.at(cell) == max(before.drawing.picture.at(cell), charge)
  }
}

// In the rest, `before` is the studio one step earlier.

spec fn Studio.keeps_press_in_order(self, before: Studio) -> Bool {
  not before.is_press_in_order() or (@is_press_in_order() and @printed_only_as_asked(before))
}

// A pressing that's called off leaves no print, and nothing else takes powder off the paper.
pub spec fn Studio.keeps_paper_unless_called_off(self, before: Studio) -> Bool {
  if before.queue.is_called_off() { return @has_backed_out(before) }
  not @queue.is_called_off() and @workshop.keeps_paper_of(before.workshop)
}

spec fn Studio.keeps_drawing_for_job(self, before: Studio) -> Bool {
  order = before.queue.order() else return @drawing == before.drawing and @rack == before.rack
  @kept_drawing_for(order, before.queue.progress() == 0, before)
}

// A stencil of the player's is laid from the top, and all of it has been when its job ends.
spec fn Studio.has_gone_on_laying(self, before: Studio) -> Bool {
  some(Order { job: :lay(stencil), asker: :player, .. }) = before.queue.order() else return true
  has_ended = @queue.orders().size < before.queue.orders().size
  rows = if has_ended { plate.rows } else { part_of(plate.rows, @queue.progress()) }
  @has_laid(stencil, rows, before)
}

pub spec fn Studio.has_ended_at_most_one_job(self, before: Studio) -> Bool {
  (now, was) = (@queue.orders(), before.queue.orders())
  identical(now, was) or (not was.is_empty() and identical(now, was[1..]))
}

spec fn Studio.keeps_jar_and_dials_unless_set_up(self, before: Studio) -> Bool {
  (now, was) = (@choices.setup, before.choices.setup)
  before.queue.job() is some(:set_up(_)) or identical(now, Setup { ..was, stamp: now.stamp })
}

// Stop could still put the marker back, unless a job has moved it or a New sheet has ended.
pub spec fn Studio.keeps_marker_for(self, job: Job, before: Studio) -> Bool {
  if @choices.setup.stamp != before.choices.setup.stamp { return @choices.is_marker_settled() }
  has_ended = @queue.orders().size < before.queue.orders().size
  @choices.marker_if_stopped == before.choices.marker_if_stopped
    or (job is :new_sheet and has_ended and @choices.is_marker_settled())
}
