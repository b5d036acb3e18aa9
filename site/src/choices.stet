// What's chosen for the next job: the jar, the dials, and the stamp that the marker is on.
import ./input { Input }
import ./jobs { Setup }
import ./rules/paper { Stamp }

// Asking for a New sheet moves the marker at once, but Stop may yet drop that job. Until it has
// ended, `marker_if_stopped` keeps the marker's old place. At any other time the two are the same.
pub data Choices { setup: Setup = Setup {}, marker_if_stopped: Stamp = 0 }

// Stop would leave the marker where it is.
pub spec fn Choices.is_marker_settled(self) -> Bool { @marker_if_stopped == @setup.stamp }

pub fn Choices.choose(edit self, setup: Setup) {
  if setup.stamp != @setup.stamp { @marker_if_stopped = setup.stamp }
  @setup = setup
}

pub fn Choices.move_marker_for_new_sheet(edit self) { @setup.stamp = 0 }

pub fn Choices.put_marker_back(edit self) { @setup.stamp = @marker_if_stopped }

pub fn Choices.settle_marker(edit self) { @marker_if_stopped = @setup.stamp }

// What the choices will be once the world has had this input.
pub fn Choices.after(self, input: Input) -> Choices {
  var next = self
  match input {
    :set_up(setup) => next.choose(setup)
    :new_sheet => next.move_marker_for_new_sheet()
    :stop => next.put_marker_back()
    else => {}
  }

  next
}
