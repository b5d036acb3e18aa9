// The jobs that take a while, and run by themselves once they're asked for.
import shading { Vec2, saturate, smoothstep, vec2 }
import ./art/sketch { Segment }
import ./rules/paper { Asker, Stamp, stamp_count }
import ./rules/powder { Ink }
import ./rules/stencil { Stencil }

// The jar that's chosen, the dials, and the stamp that's marked. The dials `electrode` and `pull`
// run from 0.0 to 1.0.
pub data Setup { ink: Ink = :pink, electrode: F64 = 0.3, pull: F64 = 0.55, stamp: Stamp = 0 }

pub type Job =
  | set_up(Setup)
  | move_to(Stamp)
  | charge_plate
  | lay(Stencil)
  | draw(List<Segment>)
  | dust
  | press(Stamp)
  | wipe
  | admire
  | new_sheet

// The jobs that the player can ask for in a list. Only the printmaker has one that moves the jars
// and dials, and New sheet has an input of its own, since asking for it moves the marker.
pub type Request = List<Job> where it.all(job => job is not :set_up(_) | :new_sheet)

// A job, with the setup as it was when the job was asked for. It takes its jar and dials from that,
// but a pressing names its own stamp.
pub data Order { job: Job, setup: Setup, asker: Asker }

pub fn Job.changes_charge(self) -> Bool {
  self is :charge_plate | :lay(_) | :draw(_) | :press(_) | :wipe
}

pub fn Order.is_mark(self) -> Bool { @asker == :player and @job is :charge_plate | :lay(_) }

// Whether asking for this moved the marker. An order's setup has the marker's place from before.
pub fn Order.has_moved_marker(self) -> Bool {
  @asker == :player and @job is :new_sheet and @setup.stamp != 0
}

pub fn Job.seconds(self) -> F32 {
  claim 0.05 <= result <= 6

  match self {
    :set_up(_) | :move_to(_) => 0.05
    :charge_plate | :lay(_) => 1.1
    :draw(segments) => (F32(segments.size) / 120).clamp(0.4, 5)
    :dust => 3.6
    :press(_) => 2.5
    :wipe => 1.3
    :admire => 6
    :new_sheet => 1
  }
}

// Dusts and presses each stamp of the sheet in turn.
pub fn run_off() -> Request {
  var jobs = List<Job>()
  for stamp in 0..stamp_count { jobs.extend([:move_to(stamp), :dust, :press(stamp)]) }
  jobs
}

// Dusting ends with this share of its time spent waiting for the cloud to settle.
pub const settling_share: F32 = 0.25

const zigzags = 5

// The puffer zigzags up the plate from the bottom, so its cloud falls over what it has done. With
// the electrode close, powder lands just where it's puffed. So the puffer keeps a steady speed from
// edge to edge, and each stroke's cloud overlaps the last.
pub fn puffer_place(progress: F32) -> Vec2 {
  along = min(progress / (1 - settling_share), 1)
  turn = along * zigzags
  across = (2 * (turn - turn.floor()) - 1).abs()
  vec2(across * 160, 196 - along * 214)
}

// A pressing lays the stamp on the plate, rolls it, fixes it in a flash of heat, and puts it back.
// These say where each of those has got to, from 0 to 1, at some point in the whole job.

pub fn stamp_lift(progress: F32) -> F32 {
  smoothstep(0, 0.2, progress) * smoothstep(1, 0.82, progress)
}

pub fn roller_travel(progress: F32) -> F32 {
  // The roller has finished before the heat comes.
  claim if fixed_at <= progress <= 1 { result == 1 }

  saturate((progress - 0.2) / 0.36)
}

pub const fixed_at: F32 = 0.62

pub fn heat(progress: F32) -> F32 {
  smoothstep(fixed_at - 0.06, fixed_at, progress) * smoothstep(fixed_at + 0.14, fixed_at, progress)
}

// A pressing that's called off stays at the point that it had got to, and its stamp takes this many
// steps to go back.
pub const steps_to_go_back = 24
