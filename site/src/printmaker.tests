import ./rules/paper { Slip }

fn stamps_planned(used: [paper.Stamp]) -> List<Int> {
  var printmaker = Printmaker(1)
  sheet = used.map(stamp => Impression { stamp, slip: Slip {}, specks: [] })
  printmaker.plan(sheet)
    .filter_map(job => if job is :set_up(setup) { Int(setup.stamp) } else { none })
}

test "she prints only on a row that's wholly blank" {
  expect stamps_planned([2]) == [3, 4, 5, 3, 4, 5, 3, 4, 5]
  expect stamps_planned([4]) == [0, 1, 2, 0, 1, 2, 0, 1, 2]
  expect stamps_planned([0, 5]).is_empty()
}

test "she goes through every subject before she repeats one" {
  var printmaker = Printmaker(1), words = Set<Text>()
  for _ in Subject.all { _ = words.add(printmaker.next_design().word) }
  expect words.size == Subject.all.size
}
