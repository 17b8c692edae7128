import ./helpers { judged, plain_hunt, rung_with }

fn blows_with(errors: [Int]) -> List<Blow> {
  errors.map(error => Blow {
    row: 1,
    bell: 1,
    place: 1,
    after: none,
    time: 1000,
    due: 1000 - error,
  })
}

test "a summary isn't swayed by one wild strike" {
  expect summarize(blows_with([-60, -30, 0, 10, 20, 25, 900])) == Summary {
    count: 7,
    early: 2,
    late: 4,
    stumbles: 2,
    errors: Quartiles { low: -30, median: 10, high: 25 },
    typical_miss: 25,
  }
}

test "a chart keeps to the other facets' choices, and shows the alternatives to its own" {
  analysis =
    judged(rung_with(plain_hunt, (row, _, bell) => if bell == 4 and row % 2 == 0 { 40 } else { 0 }))
  filter = Filter { bell: 4, stroke: :back }
  by_bell = break_down(analysis, :every_row, filter, :bell)
  expect by_bell.map(group => group.summary?.lean() else -1) == [0, 0, 0, 40, 0, 0]
  by_stroke = break_down(analysis, :every_row, filter, :stroke)
  expect by_stroke.map(group => group.summary?.lean() else -1) == [0, 40]
  expect break_down(analysis, :every_row, filter, :after)[3].summary is none
}

test "the share of clean strikes is 100% only if all of them are" {
  errors = Quartiles { low: 0, median: 0, high: 0 }
  summary = Summary { count: 2000, early: 0, late: 1, stumbles: 1, errors, typical_miss: 0 }
  expect summary.clean_percent() == 99
  expect Summary { ..summary, count: 7, stumbles: 0 }.clean_percent() == 100
}
