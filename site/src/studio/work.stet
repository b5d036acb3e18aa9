// The work that each job does.
part of studio

// A job dusts with a wider and harder puff than the player's.
const waft_radius = 24.0
const specks_per_waft = 260

// Takes a job from one stage of its progress to another.
fn Studio.work_on(edit self, order: Order, from: F32, to: F32) {
  proved require order.job is :press(_) or not @queue.is_called_off()
  claim @keeps_prints_of(old self)
  claim @did_no_more_than(order.job, old self)
  claim @kept_drawing_for(order, from == 0, old self)
  claim if order is Order { job: :lay(stencil), asker: :player, .. } {
    @has_laid(stencil, part_of(plate.rows, to), old self)
  }

  if order.job.changes_charge() {
    @is_stroking = false
    if not order.is_mark() {
      @drawing.forget_marks()
    } else if from == 0 {
      @drawing.begin_mark(@workshop)
    }
  }

  match order.job {
    :set_up(setup) => @choices.choose(setup)
    :move_to(stamp) => @choices.choose(Setup { ..@choices.setup, stamp })
    :charge_plate => @lay(sweeps.corona(), order.asker, to)
    :lay(stencil) => @lay(stencil, order.asker, to)
    :draw(segments) => @draw(segments[part_of(segments.size, from)..part_of(segments.size, to)])
    :dust => @waft(order.setup.ink, from, to)
    :press(_) if @queue.is_called_off() => press.abandon(edit @workshop)
    :press(stamp) => @press(stamp, order.setup.pull, order.asker, from, to)
    :wipe => @wipe(from, to)
    :admire => {}
    :new_sheet => if to == 1 { @change_sheet() }
  }
}

fn part_of(whole: Int, progress: F32) -> Int { (progress * F32(whole)).to_int_clamped(0, whole) }

// The corona wire sprays charge through a stencil, as far down as it has got.
fn Studio.lay(edit self, stencil: Stencil, asker: Asker, to: F32) {
  passed = stencil.top(part_of(plate.rows, to))
  match asker {
    :player => @drawing.mark(edit @workshop, :charge, passed)
    :printmaker => pens.draw_through(edit @workshop, :charge, passed)
  }
}

fn Studio.draw(edit self, segments: [Segment]) {
  for segment in segments {
    pens.draw_line(edit @workshop, segment.pen, segment.from, segment.to)
    @queue.hold(Hand { tool: :pen(segment.pen), nib: segment.to, is_down: true })
  }
}

fn Studio.waft(edit self, ink: Ink, from: F32, to: F32) {
  (at, is_down) = (jobs.puffer_place(to), to < 1 - jobs.settling_share)
  @queue.hold(Hand { tool: :puffer, nib: Nib { at, radius: 0 }, is_down })
  if not is_down { return }
  @air.stir(at, (at - jobs.puffer_place(from)) * 0.2)
  @air.puff(edit @workshop, ink, at, waft_radius, specks_per_waft)
}

fn Studio.press(edit self, stamp: Stamp, pull: F64, asker: Asker, from: F32, to: F32) {
  claim if 0 <= from <= 1
      and jobs.fixed_at <= to <= 1
      and (from < jobs.fixed_at or (old @workshop).is_paper_at_rest()) {
    @workshop.is_paper_at_rest()
  }

  if from == 0 {
    @queue.put_in_press(Pressing(@workshop, stamp, pull, edit @dice))
  }

  pressing = @queue.pressing() else panic("a pressing lasts as long as its job")
  top = part_of(plate.rows, jobs.roller_travel(from))
  pressing.roll(edit @workshop, top, part_of(plate.rows, jobs.roller_travel(to)))
  if from < jobs.fixed_at <= to { pressing.finish(edit @workshop, asker) }
}

fn Studio.wipe(edit self, from: F32, to: F32) {
  if from == 0 {
    @rack.keep(@drawing.picture)
    @drawing.start_afresh()
  }

  (top, bottom) = (part_of(sweeps.wiper_rows, from), part_of(sweeps.wiper_rows, to))
  sweeps.wipe_rows(edit @workshop, edit @dice, top, bottom)
}

fn Studio.change_sheet(edit self) {
  if not @workshop.sheet.is_empty() { @finished_sheets.push(@workshop.finish_sheet()) }
}
