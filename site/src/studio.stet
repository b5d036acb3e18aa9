// The studio: the workshop, the tools that are used on it, and the jobs that are waiting.
import ./art/figure { Figure }
import ./art/sketch { Segment }
import ./choices { Choices }
import ./drawing { Drawing }
import ./dusting { Dusting }
import ./jobs { Job, Order, Setup }
import ./physics/air { Air, step_seconds }
import ./physics/dice { Dice }
import ./physics/heap { Heap }
import ./physics/pens { Nib, Pen }
import ./physics/press { Pressing }
import ./physics/sweeps
import ./queue { Queue }
import ./rack { Rack }
import ./rules/paper { Asker, Impression, Stamp }
import ./rules/plate { Cell }
import ./rules/powder { Ink }
import ./rules/stencil { Stencil }
import ./rules/workshop { PlateCharge, Workshop }

pub type Tool = pen(Pen) | puffer

// A tool in someone's hand. Its nib is in cells from the plate's top left corner.
pub data Hand { tool: Tool, nib: Nib, is_down: Bool }

// A tool can only be used in the booth around the plate.
pub fn Hand.is_in_booth(self) -> Bool {
  at = @nib.at + plate.margin
  0 <= at.x < plate.columns + 2 * plate.margin and 0 <= at.y < plate.rows + 2 * plate.margin
}

const puff_radius = 9.0
const specks_per_puff = 150

// A job dusts with a wider and harder puff than the player's.
const waft_radius = 24.0
const specks_per_waft = 260

// `choices` is what's chosen now, for the puffer and the next order. While `is_stroking`, the pen
// adds to the latest mark.
pub type Studio {
  pub readonly workshop: Workshop,
  pub readonly air: Air,
  pub readonly drawing: Drawing,
  pub readonly rack: Rack = Rack(),
  pub readonly heap: Heap = Heap(),
  pub readonly dusting: Dusting = Dusting(),
  pub readonly player_hand: Hand? = none,
  pub readonly queue: Queue = Queue(),
  pub readonly time: F64 = 0.0,
  pub readonly finished_sheets: List<List<Impression>> = [],
  pub readonly choices: Choices = Choices {},
  is_stroking: Bool = false,
  dice: Dice,
}
  claim every method { @workshop.follows(old @workshop) }
  claim if @is_stroking {
    @player_hand is some(Hand { is_down: true, .. }) and not @drawing.earlier.is_empty()
  }
  // Undo can't go back past a pressing that's called off.
  claim if @queue.is_called_off() { @drawing.earlier.is_empty() }

// One step of a pressing that's been called off. It prints nothing and takes no more off the plate,
// whose charge doesn't fade. It then either ends, or is a step nearer to that, with the roller
// where it was.
pub spec fn Studio.has_backed_out(self, before: Studio) -> Bool {
  (now, was) = (@workshop, before.workshop)
  is_nearer = if @queue.is_called_off() {
    @queue.orders().size == before.queue.orders().size
      and @queue.steps_left() == before.queue.steps_left() - 1
      and @queue.progress() == before.queue.progress()
  } else {
    @queue.orders().size == before.queue.orders().size - 1 and @queue.pressing() is none
  }

  is_nearer
    and now.sheet == was.sheet
    and now.is_paper_at_rest()
    and now.plate_charges == was.plate_charges
    and was.on_plate.is_prefix_of(now.on_plate)
    and @drawing == before.drawing
    and @rack == before.rack
}

// The paper only has loose powder or charge during a pressing, and until the heat has fixed it.
// The stamp in the press is the one that its job is for.
pub spec fn Studio.is_press_in_order(self) -> Bool {
  pressing = @queue.pressing() else return @workshop.is_paper_at_rest()
  @queue.job() is some(:press(stamp))
    and stamp == pressing.stamp
    and @drawing.earlier.is_empty()
    and (@queue.progress() < jobs.fixed_at or @workshop.is_paper_at_rest())
}

// Any print that's new is on the stamp that the job was for, and says who asked for that job.
pub spec fn Studio.printed_only_as_asked(self, before: Studio) -> Bool {
  every at in before.workshop.sheet.size..@workshop.sheet.size {
    before.queue.order() is some(Order { job: :press(stamp), asker, .. })
      and @workshop.sheet[at].stamp == stamp
      and @workshop.sheet[at].asker == asker
  }
}

// The player has asked for none of the jobs, and none of the prints on the sheet.
pub spec fn Studio.is_all_hers(self) -> Bool {
  not paper.is_players(@workshop.sheet)
    and every order in @queue.orders() { order.asker == :printmaker }
}

// All the powder that was fixed is just where it was: on the desk's sheet, which may have more on
// it now, or on the sheet that has just been finished.
pub spec fn Studio.keeps_prints_of(self, before: Studio) -> Bool {
  if @finished_sheets == before.finished_sheets {
    before.workshop.sheet.is_prefix_of(@workshop.sheet) and @workshop.album == before.workshop.album
  } else {
    @finished_sheets == before.finished_sheets + [before.workshop.sheet]
      and @workshop.sheet.is_empty()
  }
}

// All that one step of a job may have done to the workshop, apart from moving the powder that's in
// the air. With no job, it's as if she were admiring the sheet.
pub spec fn Studio.did_no_more_than(self, job: Job, before: Studio) -> Bool {
  (now, was) = (@workshop, before.workshop)
  is_puffing = before.player_hand is some(Hand { tool: :puffer, is_down: true, .. })
  (job is :dust or is_puffing or now.puffed == was.puffed)
    and (job is :charge_plate | :lay(_) | :draw(_) | :press(_) | :wipe
      or now.plate_charges == was.plate_charges)
    and (job is :press(_) | :wipe or was.on_plate.is_prefix_of(now.on_plate))
    and (job is :press(_) or (now.paper_charges == was.paper_charges and now.loose == was.loose))
    and (job is :press(_) | :new_sheet or now.sheet == was.sheet)
    and (job is :new_sheet or @finished_sheets == before.finished_sheets)
}

pub spec fn Studio.is_unmarked_since(self, before: Studio) -> Bool {
  @drawing == before.drawing and @workshop == before.workshop
}

// Each cell has had the same amount of the pen on the plate as in the drawing.
pub spec fn Studio.is_marked_alike(self, pen: Pen, before: Studio) -> Bool {
  every cell: Cell {
    any amount: PlateCharge {
      @workshop.plate_charges[cell] == pen.leaves(before.workshop.plate_charges[cell], amount)
        and @drawing.picture.at(cell) == pen.leaves(before.drawing.picture.at(cell), amount)
    }
  }
}

// What one step of a job has done to the player's drawing, to Undo and to the rack.
pub spec fn Studio.kept_drawing_for(
  self,
  order: Order,
  is_beginning: Bool,
  before: Studio,
) -> Bool {
  (now, was) = (@drawing, before.drawing)
  is_mark = order.asker == :player and order.job is :charge_plate | :lay(_)
  is_racking = is_beginning and order.job is :wipe
  picture_is_right = if is_racking {
    now.picture.is_blank()
  } else {
    is_mark or now.picture == was.picture
  }

  rack_is_right = if is_racking {
    @rack.has_kept(was.picture, before.rack)
  } else {
    @rack == before.rack
  }

  undo_is_right = if is_mark and is_beginning {
    now.goes_back_to(before.workshop, was)
  } else if is_mark or order.job is :set_up(_) | :move_to(_) | :dust | :admire | :new_sheet {
    now.earlier == was.earlier
  } else {
    now.earlier.is_empty()
  }

  picture_is_right and rack_is_right and undo_is_right
}

// In this many rows from the top, each cell of the plate and of the player's drawing has been
// raised to the stencil's charge. None has been lowered, and the rest are as they were.
pub spec fn Studio.has_laid(self, stencil: Stencil, rows: Int, before: Studio) -> Bool {
  every cell: Cell {
    charge = if cell < rows * plate.columns { stencil.at(cell) } else { 0 }
    @workshop.plate_charges[cell] == max(before.workshop.plate_charges[cell], charge)
      and @drawing.picture.at(cell) == max(before.drawing.picture.at(cell), charge)
  }
}

pub fn Studio.new(seed: u32) -> Studio {
  Studio { workshop: Workshop(), air: Air(seed), drawing: Drawing(), dice: Dice(seed +% 1) }
}

// Moves the player's hand, which stirs the air, and draws a line if it's pressing a pen.
pub fn Studio.point(edit self, hand: Hand) {
  before = @player_hand else hand
  @player_hand = hand
  @air.stir(hand.nib.at, hand.nib.at - before.nib.at)
  if hand.is_down and @is_open_to_pens() and hand.tool is :pen(pen) {
    from = if before.is_down { before.nib } else { hand.nib }
    line = pens.stencil_of([(from, hand.nib)])
    if line.is_blank() { return }
    if not @is_stroking { @drawing.begin_mark(@workshop) }
    @drawing.mark(edit @workshop, pen, line)
    @is_stroking = true
  } else {
    @is_stroking = false
  }
}

pub fn Studio.draw_figure(edit self, figure: Figure) {
  shape = figure.stencil()
  if shape.is_blank() or not @is_open_to_pens() { return }
  @drawing.begin_mark(@workshop)
  @drawing.mark(edit @workshop, figure.pen, shape)
  @is_stroking = false
}

pub fn Studio.is_open_to_pens(self) -> Bool { not (@queue.job()?.changes_charge() else false) }

pub fn Studio.withdraw_hand(edit self) { (@player_hand, @is_stroking) = (none, false) }

pub fn Studio.undo(edit self) {
  @drawing.undo(edit @workshop)
  @is_stroking = false
}

pub fn Studio.remove_stencil(edit self, number: Int) { @rack.remove(number) }

pub fn Studio.choose(edit self, setup: Setup) { @choices.choose(setup) }

// A job that's listed after a `:set_up` keeps that setup, and any other keeps the one that's
// chosen.
pub fn Studio.order(edit self, more: [Job], asker: Asker = :player) {
  spec waiting = old @queue.orders().size
  claim @queue.orders().size == waiting + more.size
    and identical(@queue.orders()[..waiting], old @queue.orders()[..])
  claim every at, job in more {
    identical(@queue.orders()[waiting + at].job, job)
      and @queue.orders()[waiting + at].asker == asker
  }

  claim if more.all(job => job is not :set_up(_)) {
    identical(
      @queue.orders(),
      old @queue.orders() + more.map(job => Order { job, setup: @choices.setup, asker }),
    )
  }

  var setup = @choices.setup
  for done, job in more {
    invariant if more.all(one => one is not :set_up(_)) {
      identical(setup, @choices.setup)
        and identical(
          @queue.orders(),
          old @queue.orders()
            + more[..done].map(one => Order { job: one, setup: @choices.setup, asker }),
        )
    }

    if job is :set_up(planned) { setup = planned }
    @queue.add(Order { job, setup, asker })
  }
}

pub fn Studio.order_new_sheet(edit self) {
  @order([:new_sheet])
  @choices.move_marker_for_new_sheet()
}

// The setup of the job that's under way, or else the one that's chosen.
pub fn Studio.working_setup(self) -> Setup { @queue.order()?.setup else @choices.setup }

pub fn Studio.drop_jobs(edit self) {
  @choices.put_marker_back()
  @queue.drop_jobs()
}

// Taking over from her only drops jobs, but Stop also calls off a pressing.
pub fn Studio.stop(edit self) {
  proved require @is_press_in_order()

  @drop_jobs()
  @queue.call_off()
}

pub fn Studio.step(edit self) {
  claim if (old self).is_press_in_order() {
    @is_press_in_order() and @printed_only_as_asked(old self)
  }

  claim @keeps_prints_of(old self)
  claim @did_no_more_than(old @queue.job() else :admire, old self)

  claim if old @queue.is_called_off() {
    @has_backed_out(old self)
  } else {
    not @queue.is_called_off() and @workshop.keeps_paper_of(old @workshop)
  }

  // While a pressing can be called off, it has printed nothing.
  claim if @queue.can_call_off() { @workshop.sheet == old @workshop.sheet }

  claim if old @queue.order() is some(order) {
    @kept_drawing_for(order, old @queue.progress() == 0, old self)
  } else {
    @drawing == old @drawing and @rack == old @rack
  }

  // A stencil is laid from the top, and all of it has been when its job ends.
  claim if old @queue.order() is some(Order { job: :lay(stencil), asker: :player, .. }) {
    rows = if @queue.orders().size < old @queue.orders().size {
      plate.rows
    } else {
      part_of(plate.rows, @queue.progress())
    }

    @has_laid(stencil, rows, old self)
  }

  // A job works with the jar and the dials that it was asked for with. Only the player's puffer,
  // which has the smaller puffs, pours from the jar that's chosen now.
  spec asked = (old @queue).orders().first()?.setup else old @choices.setup
  claim before Air.step(electrode: level) { identical(level, asked.electrode) }
  claim before Pressing.new(pull: level) { identical(level, asked.pull) }
  claim before Air.puff(ink: ink, count: count) {
    ink == if count == specks_per_waft { asked.ink } else { old @choices.setup.ink }
  }

  claim identical(@queue.orders(), old @queue.orders())
    or identical(@queue.orders()[..], (old @queue.orders())[1..])
  claim old @queue.job() is some(:set_up(_))
    or identical(@choices.setup, Setup { ..old @choices.setup, stamp: @choices.setup.stamp })

  @time += step_seconds
  if @player_hand is some(hand) and hand.tool == :puffer and hand.is_down and hand.is_in_booth() {
    @air.puff(edit @workshop, @choices.setup.ink, hand.nib.at, puff_radius, specks_per_puff)
  }

  // This is read first, since the job may end in this step.
  electrode = @working_setup().electrode
  @advance_job()
  is_covered = @queue.job() is some(:press(_) | :wipe)
  @air.step(edit @workshop, electrode, is_covered: is_covered)
  @heap.follow(@workshop.tray)
  @dusting.follow(@workshop)
}

fn Studio.advance_job(edit self) {
  claim if @queue.can_call_off() { @workshop.sheet == old @workshop.sheet }
  claim @keeps_prints_of(old self)
  claim @did_no_more_than(old @queue.job() else :admire, old self)
  claim if (old self).is_press_in_order() {
    @is_press_in_order() and @printed_only_as_asked(old self)
  }

  claim if old @queue.order() is some(Order { job: :lay(stencil), asker: :player, .. }) {
    rows = if @queue.orders().size < old @queue.orders().size {
      plate.rows
    } else {
      part_of(plate.rows, @queue.progress())
    }

    @has_laid(stencil, rows, old self)
  }

  order = copy @queue.order() else return
  from = @queue.progress()
  is_last_step = @queue.count_step()
  @work_on(order, from, @queue.progress())
  prove if @queue.progress() == 1 { part_of(plate.rows, @queue.progress()) == plate.rows }
  if is_last_step { @end_job(order.job) }
}

// Does the next job in an instant, so that the world can open on work that's already been done.
pub fn Studio.skip_job(edit self) {
  claim if (old self).is_press_in_order() { @is_press_in_order() }
  claim if (old self).is_all_hers() { @is_all_hers() }
  claim @keeps_prints_of(old self)

  order = copy @queue.order() else return
  if order.job is :dust {
    @air.settle(edit @workshop, order.setup.ink, order.setup.electrode)
  } else {
    @work_on(order, @queue.progress(), 1)
  }

  for index in reverse 0..@workshop.in_air.size { @workshop.drop_in_tray(index) }
  @heap.follow(@workshop.tray)
  @dusting.follow(@workshop)
  @end_job(order.job)
}

fn Studio.end_job(edit self, job: Job) {
  // A later New sheet may have moved the marker again, and Stop could still drop that one.
  if job is :new_sheet and not @queue.waiting.any(order => order.has_moved_marker()) {
    @choices.settle_marker()
  }

  if job is :dust { @dusting = Dusting.of(@workshop) }
  @queue.end_job()
}

// Takes a job from one stage of its progress to another.
fn Studio.work_on(edit self, order: Order, from: F32, to: F32) {
  claim @keeps_prints_of(old self)
  claim @did_no_more_than(order.job, old self)
  claim @kept_drawing_for(order, from == 0, old self)
  claim if order is Order { job: :lay(stencil), asker: :player, .. } {
    @has_laid(stencil, part_of(plate.rows, to), old self)
  }

  if order.job.changes_charge() {
    @is_stroking = false
    if not order.is_mark() {
      @drawing.forget_marks()
    } else if from == 0 {
      @drawing.begin_mark(@workshop)
    }
  }

  match order.job {
    :set_up(setup) => @choices.choose(setup)
    :move_to(stamp) => @choices.choose(Setup { ..@choices.setup, stamp })
    :charge_plate => @lay(sweeps.corona(), order.asker, to)
    :lay(stencil) => @lay(stencil, order.asker, to)
    :draw(segments) => @draw(segments[part_of(segments.size, from)..part_of(segments.size, to)])
    :dust => @waft(order.setup.ink, from, to)
    :press(_) if @queue.is_called_off() => press.abandon(edit @workshop)
    :press(stamp) => @press(stamp, order.setup.pull, order.asker, from, to)
    :admire => {}
    :new_sheet => if to == 1 { @change_sheet() }
    :wipe => {
      if from == 0 {
        @rack.keep(@drawing.picture)
        @drawing.start_afresh()
      }

      (top, bottom) = (part_of(sweeps.wiper_rows, from), part_of(sweeps.wiper_rows, to))
      sweeps.wipe_rows(edit @workshop, edit @dice, top, bottom)
    }
  }
}

fn part_of(whole: Int, progress: F32) -> Int { (progress * F32(whole)).to_int_clamped(0, whole) }

// The corona wire sprays charge through a stencil, as far down as it has got.
fn Studio.lay(edit self, stencil: Stencil, asker: Asker, to: F32) {
  passed = stencil.top(part_of(plate.rows, to))
  match asker {
    :player => @drawing.mark(edit @workshop, :charge, passed)
    :printmaker => pens.draw_through(edit @workshop, :charge, passed)
  }
}

fn Studio.draw(edit self, segments: [Segment]) {
  for segment in segments {
    pens.draw_line(edit @workshop, segment.pen, segment.from, segment.to)
    @queue.hold(Hand { tool: :pen(segment.pen), nib: segment.to, is_down: true })
  }
}

fn Studio.waft(edit self, ink: Ink, from: F32, to: F32) {
  (at, is_down) = (jobs.puffer_place(to), to < 1 - jobs.settling_share)
  @queue.hold(Hand { tool: :puffer, nib: Nib { at, radius: 0 }, is_down })
  if not is_down { return }
  @air.stir(at, (at - jobs.puffer_place(from)) * 0.2)
  @air.puff(edit @workshop, ink, at, waft_radius, specks_per_waft)
}

fn Studio.press(edit self, stamp: Stamp, pull: F64, asker: Asker, from: F32, to: F32) {
  claim if 0 <= from <= 1
      and jobs.fixed_at <= to <= 1
      and (from < jobs.fixed_at or (old @workshop).is_paper_at_rest()) {
    @workshop.is_paper_at_rest()
  }

  if from == 0 {
    @queue.put_in_press(Pressing(@workshop, stamp, pull, edit @dice))
  }

  pressing = @queue.pressing() else panic("a pressing lasts as long as its job")
  top = part_of(plate.rows, jobs.roller_travel(from))
  pressing.roll(edit @workshop, top, part_of(plate.rows, jobs.roller_travel(to)))
  if from < jobs.fixed_at <= to { pressing.finish(edit @workshop, asker) }
}

fn Studio.change_sheet(edit self) {
  if not @workshop.sheet.is_empty() { @finished_sheets.push(@workshop.finish_sheet()) }
}

// Hands over the sheets that have been finished since the last call.
pub fn Studio.collect_sheets(edit self) -> List<List<Impression>> {
  claim result == old @finished_sheets
  claim identical(self, Studio { ..old self, finished_sheets: [] })

  replace(edit @finished_sheets, [])
}
