import ./helpers/studios { skip_jobs }
import ./rules/paper { Slip }
import ./studio { Studio }

fn stamps_planned(used: [paper.Stamp]) -> List<Int> {
  var printmaker = Printmaker(1)
  sheet = used.map(stamp => Impression { stamp, slip: Slip {}, specks: [], asker: :printmaker })
  printmaker.plan(sheet)
    .filter_map(job => if job is :set_up(setup) { Int(setup.stamp) } else { none })
}

test "she prints only on a row that's wholly blank" {
  expect stamps_planned([2]) == [3, 4, 5, 3, 4, 5, 3, 4, 5]
  expect stamps_planned([4]) == [0, 1, 2, 0, 1, 2, 0, 1, 2]
  expect stamps_planned([0, 5]).is_empty()
}

test "she goes through every subject before she repeats one" {
  var printmaker = Printmaker(1), words = Set<Text>()
  for _ in Subject.all { _ = words.add(printmaker.next_design().word) }
  expect words.size == Subject.all.size
}

test "every design leaves the stamp's margin clear, and its colors keep off the word" {
  var printmaker = Printmaker(u32(each(1, 2)))
  for _ in Subject.all {
    for index, layer in printmaker.next_design().layers() {
      var studio = Studio(1)
      if layer.is_flooded { studio.order([:charge_plate]) }
      studio.order([:draw(layer.sketch.segments)])
      skip_jobs(edit studio)
      charges = studio.workshop.plate_charges
      expect charges.count(charge => charge > 15) > 1000
      expect charges[..5 * 160].all(charge => charge == 0)
      expect charges[170 * 160..].any(charge => charge > 0) == (index == 0)
    }
  }
}

test "halos don't swallow her colors: each pressing takes most of its powder" {
  set_time_limit(3m)
  var printmaker = Printmaker(u32(each(1, 2)))
  for _ in Subject.all {
    var studio = Studio(1)
    studio.order(printmaker.plan([]))
    while not studio.queue.is_empty() {
      (is_pressing, dusted) = (studio.queue.job() is some(:press(_)), studio.workshop.on_plate.size)
      studio.skip_job()
      if is_pressing { expect studio.workshop.on_plate.size < dusted / 2 }
    }
  }
}

test "her only colors that keep their halos are three backgrounds" {
  var printmaker = Printmaker(1), haloed = List<Text>()
  for _ in Subject.all {
    drawn = printmaker.next_design()
    for layer in drawn.colors {
      if layer.pull == 1.0 { continue }
      expect layer.is_flooded and layer.pull == drawn.key.pull
      haloed.push(drawn.word)
    }
  }

  expect haloed.sorted() == ["CARP", "MOTH", "SPARK"]
}
