// The printmaker. She prints one design on each row of the sheet, a layer at a time, with the same
// jobs that the player can ask for.
import ./art/creatures
import ./art/design { Design, Layer }
import ./art/growths
import ./art/places
import ./jobs { Job, Setup }
import ./physics/dice { Dice }
import ./rules/paper { Impression, stamps_across, stamps_down }

pub type Subject = moth | cat | carp | lighthouse | saturn | peaks | sunflower | spark

const values: [Str; _] = ["1", "2", "3", "5", "8"]

// She goes through all her subjects before she repeats one.
pub type Printmaker { dice: Dice, unused: List<Subject> = [] }

pub fn Printmaker.new(seed: u32) -> Printmaker { Printmaker { dice: Dice(seed) } }

// The jobs that fill the first blank row. She never prints over a stamp that isn't blank, or
// anywhere on the player's sheet, and takes a new sheet instead.
pub fn Printmaker.plan(edit self, sheet: [Impression]) -> List<Job> {
  claim if paper.is_players(sheet) {
    result == [:new_sheet]
  } else {
    result.first() is some(:wipe | :admire)
  }

  claim presses_only_blank_rows(result, sheet)
  claim result.has(:new_sheet)
    == (paper.is_players(sheet) or every row in 0..stamps_down { not is_blank(sheet, row) })

  if paper.is_players(sheet) { return [:new_sheet] }
  row = blank_row(sheet) else return [:admire, :new_sheet]
  var jobs = List<Job>()
  for index, layer in @next_design().layers() {
    invariant if index == 0 { jobs.is_empty() } else { jobs.first() is some(:wipe) }

    jobs.push(:wipe)
    if layer.is_flooded { jobs.push(:charge_plate) }
    jobs.push(:draw(layer.sketch.segments))
    jobs.append(@print_row(layer, row, has_values: index == 0))
  }

  jobs
}

spec fn is_blank(sheet: [Impression], row: Int) -> Bool {
  every impression in sheet {
    not (row * stamps_across <= impression.stamp < (row + 1) * stamps_across)
  }
}

spec fn presses_only_blank_rows(jobs: [Job], sheet: [Impression]) -> Bool {
  every job in jobs {
    if job is :press(stamp) { is_blank(sheet, stamp / stamps_across) }
  }
}

fn blank_row(sheet: [Impression]) -> Int? {
  for row in 0..stamps_down {
    if sheet.all(impression => impression.stamp / stamps_across != row) { return row }
  }

  none
}

fn Printmaker.next_design(edit self) -> Design {
  if @unused.is_empty() { @unused = Subject.all.list() }
  match @unused.remove(@dice.between(0, @unused.size - 1)) {
    :moth => creatures.moth(edit @dice)
    :cat => creatures.cat(edit @dice)
    :carp => creatures.carp(edit @dice)
    :lighthouse => places.lighthouse(edit @dice)
    :saturn => places.saturn(edit @dice)
    :peaks => places.peaks(edit @dice)
    :sunflower => growths.sunflower(edit @dice)
    :spark => growths.spark(edit @dice)
  }
}

// She nudges the dials for each stamp, to see what they do.
fn Printmaker.print_row(edit self, layer: Layer, row: Int, has_values: Bool = false) -> List<Job> {
  var jobs = List<Job>()
  first_value = @dice.between(0, values.size - stamps_across)
  for column, ink in layer.inks {
    if has_values {
      jobs.push(:draw(design.value(values[first_value + column]).segments))
    }

    electrode = (layer.electrode + @dice.spread(0.25)).clamp(0.0, 1.0)
    pull = min(layer.pull + @dice.spread(0.2), 1.0)
    stamp = row * stamps_across + column
    jobs.extend([:set_up(Setup { ink, electrode, pull, stamp }), :dust, :press(stamp)])
  }

  jobs
}
