// The studio: the workshop, with the drawing, the rack and the queue, moved along a step at a time.
import ./art/figure { Figure }
import ./art/sketch { Segment }
import ./choices { Choices }
import ./drawing { Drawing }
import ./dusting { Dusting }
import ./hand { Hand }
import ./jobs { Job, Order, Setup }
import ./physics/air { Air, step_seconds }
import ./physics/dice { Dice }
import ./physics/heap { Heap }
import ./physics/pens { Nib, Pen }
import ./physics/press { Pressing }
import ./physics/sweeps
import ./queue { Queue }
import ./rack { Rack }
import ./rules/paper { Asker, Impression, Stamp }
import ./rules/plate { Cell }
import ./rules/powder { Ink }
import ./rules/stencil { Stencil }
import ./rules/workshop { PlateCharge, Workshop }

part studio/by_hand, studio/work, studio/specs

// `choices` is what's chosen now, for the puffer and the next order. While `is_stroking`, the pen
// adds to the latest mark.
pub type Studio {
  pub readonly workshop: Workshop,
  pub readonly air: Air,
  pub readonly drawing: Drawing,
  pub readonly rack: Rack = Rack(),
  pub readonly heap: Heap = Heap(),
  pub readonly dusting: Dusting = Dusting(),
  pub readonly player_hand: Hand? = none,
  pub readonly queue: Queue = Queue(),
  pub readonly time: F64 = 0.0,
  pub readonly finished_sheets: List<List<Impression>> = [],
  pub readonly choices: Choices = Choices {},
  is_stroking: Bool = false,
  dice: Dice,
}
  claim every method { @workshop.follows(old @workshop) }
  claim if @is_stroking {
    @player_hand is some(Hand { is_down: true, .. }) and not @drawing.earlier.is_empty()
  }
  // Undo can't go back past a pressing that's called off.
  claim if @queue.is_called_off() { @drawing.earlier.is_empty() }

pub fn Studio.new(seed: u32) -> Studio {
  Studio { workshop: Workshop(), air: Air(seed), drawing: Drawing(), dice: Dice(seed +% 1) }
}

pub fn Studio.remove_stencil(edit self, number: Int) { @rack.remove(number) }

pub fn Studio.choose(edit self, setup: Setup) { @choices.choose(setup) }

// A job that's listed after a `:set_up` keeps that setup, and any other keeps the one that's
// chosen.
pub fn Studio.order(edit self, more: [Job], asker: Asker = :player) {
  spec waiting = old @queue.orders().size
  claim @queue.orders().size == waiting + more.size
    and identical(@queue.orders()[..waiting], old @queue.orders())
  claim every at, job in more {
    identical(@queue.orders()[waiting + at].job, job)
      and @queue.orders()[waiting + at].asker == asker
  }

  claim if more.all(job => job is not :set_up(_)) {
    identical(
      @queue.orders(),
      old @queue.orders() + more.map(job => Order { job, setup: @choices.setup, asker }),
    )
  }

  var setup = @choices.setup
  for done, job in more {
    invariant if more.all(one => one is not :set_up(_)) {
      identical(setup, @choices.setup)
        and identical(
          @queue.orders(),
          old @queue.orders()
            + more[..done].map(one => Order { job: one, setup: @choices.setup, asker }),
        )
    }

    if job is :set_up(planned) { setup = planned }
    @queue.add(Order { job, setup, asker })
  }
}

pub fn Studio.order_new_sheet(edit self) {
  @order([:new_sheet])
  @choices.move_marker_for_new_sheet()
}

// The setup of the job that's under way, or else the one that's chosen.
pub fn Studio.working_setup(self) -> Setup { @queue.order()?.setup else @choices.setup }

pub fn Studio.drop_jobs(edit self) {
  @choices.put_marker_back()
  @queue.drop_jobs()
}

// Taking over from her only drops jobs, but Stop also calls off a pressing.
pub fn Studio.stop(edit self) {
  proved require @is_press_in_order()

  @drop_jobs()
  @queue.call_off()
}

pub fn Studio.step(edit self) {
  claim @did_no_more_than(old @queue.job() else :admire, old self)
  claim @keeps_prints_of(old self)
  claim @keeps_press_in_order(old self)
  claim @keeps_paper_unless_called_off(old self)
  claim if @queue.can_call_off() { @workshop.sheet == old @workshop.sheet }
  claim @keeps_drawing_for_job(old self)
  claim @has_gone_on_laying(old self)
  claim @has_ended_at_most_one_job(old self)
  claim @keeps_jar_and_dials_unless_set_up(old self)
  claim @keeps_marker_for(old @queue.job() else :admire, old self)
  claim if (old self).is_marker_in_order() { @is_marker_in_order() }

  // A job works with the jar and the dials that it was asked for with. Only the player's puffer,
  // which has the smaller puffs, pours from the jar that's chosen now.
  spec asked = old @queue.order()?.setup else old @choices.setup
  claim before Air.step(electrode: level) { identical(level, asked.electrode) }
  claim before Pressing.new(pull: level) { identical(level, asked.pull) }
  claim before Air.puff(ink: ink, count: count) {
    ink == if count == specks_per_waft { asked.ink } else { old @choices.setup.ink }
  }

  @time += step_seconds
  @puff_by_hand()

  // This is read first, since the job may end in this step.
  electrode = @working_setup().electrode
  @advance_job()
  is_covered = @queue.job() is some(:press(_) | :wipe)
  @air.step(edit @workshop, electrode, is_covered: is_covered)
  @heap.follow(@workshop.tray)
  @dusting.follow(@workshop)
}

fn Studio.advance_job(edit self) {
  // These are step's claims again, since its proof rests on them.
  claim @did_no_more_than(old @queue.job() else :admire, old self)
  claim @keeps_prints_of(old self)
  claim @keeps_press_in_order(old self)
  claim @keeps_paper_unless_called_off(old self)
  claim if @queue.can_call_off() { @workshop.sheet == old @workshop.sheet }
  claim @keeps_drawing_for_job(old self)
  claim @has_gone_on_laying(old self)
  claim @has_ended_at_most_one_job(old self)
  claim @keeps_jar_and_dials_unless_set_up(old self)
  claim @keeps_marker_for(old @queue.job() else :admire, old self)
  claim if (old self).is_marker_in_order() { @is_marker_in_order() }

  order = copy @queue.order() else return
  from = @queue.progress()
  is_last_step = @queue.count_step()
  @work_on(order, from, @queue.progress())
  prove if @queue.progress() == 1 { part_of(plate.rows, @queue.progress()) == plate.rows }
  if is_last_step { @end_job(order.job) }
}

// Does the next job in an instant, so that the world can open on work that's already been done.
pub fn Studio.skip_job(edit self) {
  claim if (old self).is_press_in_order() { @is_press_in_order() }
  claim if (old self).is_all_hers() { @is_all_hers() }
  claim if (old @choices).is_marker_settled() { @choices.is_marker_settled() }
  claim @keeps_prints_of(old self)

  order = copy @queue.order() else return
  if order.job is :dust {
    @air.settle(edit @workshop, order.setup.ink, order.setup.electrode)
  } else {
    @work_on(order, @queue.progress(), 1)
  }

  for index in reverse 0..@workshop.in_air.size { @workshop.drop_in_tray(index) }
  @heap.follow(@workshop.tray)
  @dusting.follow(@workshop)
  @end_job(order.job)
}

fn Studio.end_job(edit self, job: Job) {
  // A later New sheet may have moved the marker again, and Stop could still drop that one.
  if job is :new_sheet and not @queue.waiting.any(order => order.has_moved_marker()) {
    @choices.settle_marker()
  }

  if job is :dust { @dusting = Dusting.of(@workshop) }
  @queue.end_job()
}

// Hands over the sheets that have been finished since the last call.
pub fn Studio.collect_sheets(edit self) -> List<List<Impression>> {
  claim result == old @finished_sheets
  claim identical(self, Studio { ..old self, finished_sheets: [] })

  replace(edit @finished_sheets, [])
}
