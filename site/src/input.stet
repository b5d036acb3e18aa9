// The things that the player can do, as the page passes them on to the world.
import ./art/figure { Figure }
import ./hand { Hand }
import ./jobs { Request, Setup }

// `lay_drawing` and `new_sheet` ask for a job, as `order` does. The page's picture of the drawing
// may be a frame behind, so the first has the world look for itself. The second also moves the
// marker to the first stamp, for the jobs behind it.
pub type Input =
  | point(Hand)
  | withdraw
  | draw(Figure)
  | undo
  | set_up(Setup)
  | order(Request)
  | lay_drawing
  | new_sheet
  | remove_stencil(number: Int)
  | take_over
  | stop
  | let_her_work

// She steps aside for anything but a hand that's just passing, a stencil that's removed, or Undo,
// which is off while she works.
pub fn Input.takes_over(self) -> Bool {
  self is not :point(Hand { is_down: false, .. }) | :withdraw | :undo | :remove_stencil(_)
}

// Work is what the player would be sorry to lose: a tool that's used, or a job that's asked for.
pub fn Input.is_work(self) -> Bool {
  match self {
    :point(hand) => hand.is_down
    :draw(_) | :order(_) | :lay_drawing | :new_sheet => true
    :withdraw | :undo | :set_up(_) | :remove_stencil(_) => false
    :take_over | :stop | :let_her_work => false
  }
}
