// The ledger's figures and the line under the title, which are read off the world now and then.
import ./captions
import ./rules/accounts { Accounts }
import ./world { World }

pub var figures: Accounts? = none
pub var caption = ""

// Counting takes a few milliseconds, and figures that changed faster couldn't be read.
const seconds_between_readings = 0.25

// How the world stood when it was last read.
data Occasion { time: F64, is_called_off: Bool }

var last_read = Occasion { time: -1.0, is_called_off: false }

// A called-off stamp goes back too quickly for the caption to wait, so there's also a reading as it
// sets off, and another as it arrives.
fn Occasion.is_due(self, last: Occasion) -> Bool {
  @time >= last.time + seconds_between_readings or @is_called_off != last.is_called_off
}

pub fn follow(world: World) {
  now = Occasion { time: world.studio.time, is_called_off: world.studio.queue.is_called_off() }
  if not now.is_due(@last_read) { return }
  @last_read = now
  @figures = accounts.of(world.studio.workshop)

  // With no job, the caption is a hint for the player. She only has none for the step between two
  // of her plans, so her last caption stays up.
  is_between_plans = world.is_hers and world.studio.queue.is_empty()
  if not is_between_plans { @caption = captions.of(world.studio) }
}
