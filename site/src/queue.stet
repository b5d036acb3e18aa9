// The jobs that have been asked for: the one that's running, and those that wait behind it.
import ./hand { Hand }
import ./jobs { Job, Order, steps_to_go_back }
import ./physics/air { step_seconds }
import ./physics/press { Pressing }

// `hand` is the tool that the job is using, and `pressing` is the stamp that it has in the press. A
// pressing that's called off stays at `steps_done`, and counts `steps_back` instead.
pub type Running {
  pub readonly order: Order,
  pub readonly hand: Hand? = none,
  pub readonly pressing: Pressing? = none,
  steps_done: Size = 0,
  steps_back: Size? = none,
}
  // Only a pressing of the player's is ever called off.
  claim if @steps_back is some(steps) {
    @pressing is not none
      and @order is Order { job: :press(_), asker: :player, .. }
      and steps < steps_to_go_back
  }

// How far the job has got, from 0 to 1.
pub fn Running.progress(self) -> F32 {
  claim 0 <= result <= 1

  min(F32(@steps_done) * F32(step_seconds) / @order.job.seconds(), 1)
}

// How far back the stamp of a pressing that's called off has got, from 0 to 1.
pub fn Running.way_back(self) -> F32 { F32(@steps_back else 0) / steps_to_go_back }

pub type Queue { pub readonly running: Running? = none, pub readonly waiting: List<Order> = [] }
  claim @running is not none or @waiting.is_empty()

// Every job, from the one that's running.
pub spec fn Queue.orders(self) -> [Order] {
  if @running is some(running) { [running.order] + @waiting } else { [] }
}

// A pressing of the player's has begun, and the heat hasn't come.
pub spec fn Queue.can_call_off(self) -> Bool {
  @pressing() is not none
    and @order() is some(Order { job: :press(_), asker: :player, .. })
    and @progress() < jobs.fixed_at
}

// The most steps that a called-off stamp may still take to get back.
pub spec fn Queue.steps_left(self) -> Int { steps_to_go_back - (@running?.steps_back else 0) }

pub fn Queue.new() -> Queue { Queue {} }

pub fn Queue.is_empty(self) -> Bool { @running is none }

// These five are about the job that's running.

pub fn Queue.order(self) -> read Order? { @running?.order }

pub fn Queue.job(self) -> read Job? { @running?.order.job }

pub fn Queue.pressing(self) -> read Pressing? { @running?.pressing }

pub fn Queue.progress(self) -> F32 { @running?.progress() else 0 }

pub fn Queue.is_called_off(self) -> Bool { @running?.steps_back is not none }

pub fn Queue.add(edit self, take order: Order) {
  if @is_empty() { @running = Running { order } } else { @waiting.push(order) }
}

// Drops every job, except that a stamp which is in the press has to come out again.
pub fn Queue.drop_jobs(edit self) {
  @waiting.clear()
  if @pressing() is none { @running = none }
}

// Calls off the player's pressing, unless the heat has fixed its print, which can never be moved.
pub fn Queue.call_off(edit self) {
  edit running = @running else return
  if running.order is not Order { job: :press(_), asker: :player, .. } { return }
  if running.pressing is none or running.progress() >= jobs.fixed_at { return }
  if running.steps_back is none { running.steps_back = 0 }
}

// Counts a step of the running job, and returns whether it's that job's last.
pub fn Queue.count_step(edit self) -> Bool {
  edit running = @running else panic("there's no job to count a step of")
  if running.steps_back is some(steps) {
    if steps + 1 == steps_to_go_back { return true }
    running.steps_back = steps + 1
    return false
  }

  running.steps_done += 1
  running.progress() == 1
}

pub fn Queue.hold(edit self, hand: Hand) {
  edit running = @running else panic("there's no job to hold a tool")
  running.hand = hand
}

pub fn Queue.put_in_press(edit self, take pressing: Pressing) {
  edit running = @running else panic("there's no job to press a stamp")
  running.pressing = pressing
}

// The next job starts from its beginning.
pub fn Queue.end_job(edit self) {
  @running = if @waiting.is_empty() { none } else { Running { order: @waiting.remove(0) } }
}
