// What the player does by hand, and not as a job: the pens, the shapes, Undo and the puffer.
part of studio

const puff_radius = 9.0
const specks_per_puff = 150

// Moves the player's hand, which stirs the air, and draws a line if it's pressing a pen.
pub fn Studio.point(edit self, hand: Hand) {
  before = @player_hand else hand
  @player_hand = hand
  @air.stir(hand.nib.at, hand.nib.at - before.nib.at)
  if hand.is_down and @is_open_to_pens() and hand.tool is :pen(pen) {
    from = if before.is_down { before.nib } else { hand.nib }
    line = pens.stencil_of([(from, hand.nib)])
    if line.is_blank() { return }
    if not @is_stroking { @drawing.begin_mark(@workshop) }
    @drawing.mark(edit @workshop, pen, line)
    @is_stroking = true
  } else {
    @is_stroking = false
  }
}

pub fn Studio.draw_figure(edit self, figure: Figure) {
  shape = figure.stencil()
  if shape.is_blank() or not @is_open_to_pens() { return }
  @drawing.begin_mark(@workshop)
  @drawing.mark(edit @workshop, figure.pen, shape)
  @is_stroking = false
}

pub fn Studio.is_open_to_pens(self) -> Bool { not (@queue.job()?.changes_charge() else false) }

pub fn Studio.withdraw_hand(edit self) { (@player_hand, @is_stroking) = (none, false) }

pub fn Studio.undo(edit self) {
  @drawing.undo(edit @workshop)
  @is_stroking = false
}

// The puffer pours in each step for which it's held down.
fn Studio.puff_by_hand(edit self) {
  if @player_hand is some(hand) and hand.tool == :puffer and hand.is_down and hand.is_in_booth() {
    @air.puff(edit @workshop, @choices.setup.ink, hand.nib.at, puff_radius, specks_per_puff)
  }
}
