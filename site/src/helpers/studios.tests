// What tests use to work on a Studio or a Workshop by itself, with no printmaker and no inputs.
import ../jobs { Job }
import ../rules/plate
import ../rules/workshop { Workshop }
import ../studio { Studio }

// For a test to generate a dial's setting, or a place on the plate.
pub type Percent = Int where 0 <= it <= 100

pub fn finish_jobs(edit studio: Studio) {
  while not studio.queue.is_empty() { studio.step() }
}

pub fn run_jobs(edit studio: Studio, jobs: [Job]) {
  studio.order(jobs)
  finish_jobs(edit studio)
}

// This is much quicker, since powder is settled and not flown.
pub fn skip_jobs(edit studio: Studio) {
  while not studio.queue.is_empty() { studio.skip_job() }
}

// A square of full charge, from column 50 to 109 and from row 70 to 129.
pub fn charged_square() -> Workshop {
  var workshop = Workshop()
  for row in 70..130 {
    for column in 50..110 { workshop.set_plate_charge(row * plate.columns + column, 24) }
  }

  workshop
}

pub fn charge_at(workshop: Workshop, column: Int, row: Int) -> Int {
  workshop.plate_charges[row * plate.columns + column]
}
