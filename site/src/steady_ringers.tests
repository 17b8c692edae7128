// While most of the band keeps the beat, a ringer who keeps it isn't blamed for another's habit.
import ./drawn_ringing { DrawnRinging }
import ./filters { Filter }
import ./habits { strongest_habit }
import ./helpers { judged }
import ./made_up_ringing { Fault, Ringing, late }
import ./measures { usual_error, worst_misreading, wrongly_blamed }
import ./quartiles { median }
import ./rows { Strike, Stroke }

test "in rounds, just the bells that are out are named, at the size of their errors" {
  ringing = each(
    Ringing { faults: late([5, 6], 60) },
    Ringing { faults: late([1], -50) + late([6], 50) },
    Ringing { bell_count: 4, faults: late([4], 60) },
    Ringing { bell_count: 8, faults: late([6, 7, 8], 60) },
    Ringing { first_pace: 300, last_pace: 240, faults: late([5, 6], 60) },
    Ringing { first_pace: 300, last_pace: 240 },
  )
  analysis = judged(ringing.ring())
  for bell in analysis.touch_rows.bells {
    truth = ringing.faults.first_where(fault => fault.bell == bell)?.ms else 0
    habit = strongest_habit(analysis, bell, :every_row)?.situation
    expect habit == (if truth == 0 { none } else { some(Filter { bell }) })
    expect (usual_error(analysis, Filter { bell }) - truth).abs() <= 3
    expect truth != 0 or not analysis.blows.any(blow => blow.bell == bell and blow.is_stumble())
  }

  expect 95 < analysis.pause < 105
  if ringing.first_pace == 280 {
    expect analysis.rows.all(row => (row.pace_us - 280_000).abs() <= 1000)
  }
}

test "two bells that are always 60 ms late nearly always stumble" {
  expect judged(Ringing { faults: late([5, 6], 60) }.ring()).blows.count(blow => blow.is_stumble())
    >= 110
}

test "in a band that scatters, the late bells are always named, and the others seldom" {
  set_time_limit(120s)
  ringing = each(
    Ringing { working: 5, row_count: 120, scatter: 15.0, faults: late([6], 60) },
    Ringing { working: 6, row_count: 120, scatter: 15.0, faults: late([5, 6], 60) },
    Ringing { scatter: 15.0, faults: late([5, 6], 60) },
  )
  analyses = List.filled_by(100, seed => judged(ringing.ring(seed: seed)))
  for Fault { bell, .. } in ringing.faults {
    expect analyses.all(
      analysis => (strongest_habit(analysis, bell, :every_row)?.summary.lean() else 0) > 0
    )
    expect 50 <= median(analyses.map(analysis => usual_error(analysis, Filter { bell }))) <= 70
  }

  expect wrongly_blamed(analyses, ringing) <= 10
  expect 95 <= median(analyses.map(analysis => analysis.pause)) <= 105
}

test "two bells that are early at the front and late at the back don't pass that on" {
  set_time_limit(120s)
  faults = [3, 4].flat_map(bell => [(1, -60), (2, -60), (5, 60), (6, 60)].map(((place, ms)) => {
    Fault { bell, ms, situation: Filter { place } }
  }))

  ringing = Ringing { working: 6, row_count: 120, scatter: 15.0, faults }
  analyses = List.filled_by(100, seed => judged(ringing.ring(seed: seed)))
  expect wrongly_blamed(analyses, ringing) <= 10

  leads = analyses.map(analysis => usual_error(analysis, Filter { bell: 3, place: 1 }))
  expect -63 <= median(leads) <= -57
}

test "bells that drag for most of a touch, and then mend it, read as on the beat" {
  set_time_limit(120s)
  mended = List.filled_by(20, seed => seed).flat_map(seed => {
    strikes = Ringing { row_count: 120, scatter: 15.0 }.ring(seed: seed).map(strike => {
      is_late = strike.bell >= 5 and strike.row <= 100
      Strike { ..strike, time: strike.time + (if is_late { 60 } else { 0 }) }
    })

    judged(strikes).blows.filter(blow => blow.row > 100)
  })

  for _, blows in mended.group_by(blow => blow.bell) {
    expect median(blows.map(blow => blow.error())).abs() <= 3
  }
}

test "two bells that tire for a spell read as late there, and the others as steady" {
  set_time_limit(120s)
  (row_count, spell) = each((60, (19, 42)), (120, (41, 90)))
  at_hand = Filter { stroke: :hand }
  faults = [5, 6].map(bell => Fault { bell, ms: 60, situation: at_hand })
  ringing = Ringing { row_count, first_pace: 260, last_pace: 260, scatter: 15.0, faults, spell }
  analyses = List.filled_by(100, seed => judged(ringing.ring(seed: seed)))
  readings = [1, 2, 3, 4, 5, 6].map(bell => median(analyses.map(analysis => {
    blows = at_hand.narrowed(:bell(bell)).select(analysis.blows)
    median(blows.filter(blow => ringing.is_in_spell(blow.row)).map(blow => blow.error()))
  })))

  expect 35 <= readings[4] <= 65 and 27 <= readings[5] <= 65
  expect readings[..4].all(ms => ms.abs() <= 18)
  expect wrongly_blamed(analyses, ringing) <= 5
}

test "the late bells are found even when every row at one stroke is broken" {
  ringing = Ringing { row_count: 120, scatter: 15.0, faults: late([5, 6], 60) }
  broken = each(0, 1)
  heard =
    ringing.ring(seed: each(0..5)).filter(strike => strike.bell != 1 or strike.row % 2 != broken)
  expect worst_misreading(judged(heard), ringing) <= 10
}

test "a gradual change of speed doesn't hide small habits at the ends of a long row" {
  ringing = Ringing {
    bell_count: 13,
    first_pace: 240,
    last_pace: 291,
    pause: 1,
    faults: late([1, 2, 13], 20),
  }

  expect worst_misreading(judged(ringing.ring()), ringing) <= 3
}

test "two bells in five that are out aren't taken for a quicker stroke, or hidden by one" {
  (at_hand, at_back) = (Filter { stroke: :hand }, Filter { stroke: :back })
  ringing = each(
    Ringing { faults: late([5], 20) + [Fault { bell: 3, ms: 20, situation: at_back }] },
    Ringing { working: 4, faults: late([1], -20) + late([2], 85) },
    Ringing { working: 4, faults: [1, 2].map(bell => Fault { bell, ms: 20, situation: at_hand }) },
  )
  rung = Ringing { ..ringing, bell_count: 5, hurry: each(-12, 0, 4, 12) }
  heard = rung.ring().filter(strike => strike.bell != 1 or not 2 <= strike.row <= 4)
  expect worst_misreading(judged(each(rung.ring(), heard)), rung) <= 3
}

test "two bells in five that nearly line up with a third aren't taken for a quicker stroke" {
  ringing = Ringing {
    bell_count: 5,
    row_count: 240,
    first_pace: 240,
    last_pace: 240,
    pause: 0,
    scatter: 10.0,
    faults: late([1], 23) + [Fault { bell: 2, ms: 20, situation: Filter { stroke: :hand } }],
  }

  expect worst_misreading(judged(ringing.ring(seed: 116)), ringing) <= 10
}

test "bells that are out at one stroke, in a band that hurries one and gains speed, read truly" {
  faults = [(2, -54), (3, -54), (4, 42), (5, 58)].map(((bell, ms)) => {
    Fault { bell, ms, situation: Filter { stroke: :hand } }
  })

  ringing = Ringing {
    bell_count: 11,
    working: 11,
    first_pace: 300,
    last_pace: 244,
    hurry: -10,
    pause: 0,
    faults,
  }

  expect worst_misreading(judged(ringing.ring()), ringing) <= 3
}

type BellCount = Int where 4 <= it <= 16
type Miss = Int where 20 <= it <= 100
type Pick = Int where 0 <= it < 16
type RowPick = Int where 1 <= it <= 60

test "whichever few bells are out, the others are blameless, and set the pace and the pause" (
  drawn: DrawnRinging,
  broken: List<RowPick>,
) {
  ringing = drawn.ringing()
  heard =
    ringing.ring().filter(strike => strike.bell != 1 or not broken.first_items(10).has(strike.row))
  analysis = judged(heard)
  expect worst_misreading(analysis, ringing) <= 3
  for bell in ringing.blameless() {
    expect strongest_habit(analysis, bell, :every_row) is none
    expect not analysis.blows.any(blow => blow.bell == bell and blow.is_stumble())
  }

  expect (analysis.pause - ringing.pause).abs() <= 3
  pace_misses = analysis.rows.map(row => {
    middle = (row.number - 1) * ringing.bell_count + ringing.bell_count / 2
    (row.pace_us - (ringing.pace_at(middle) * 1000.0).to_int_clamped()).abs()
  })

  expect median(pace_misses) <= 1000
}

test "whichever few bells are out in a band that scatters, each usually reads as it was rung" (
  drawn: DrawnRinging,
  seed: u16,
) {
  ringing = Ringing { ..drawn.ringing(), row_count: 240, scatter: 10.0 }
  analysis = judged(ringing.ring(seed: seed))
  expect worst_misreading(analysis, ringing) <= 10
  expect (analysis.pause - ringing.pause).abs() <= 8
}

// A tilted beat favors no bell in changes, so this goes by place. A bell's habit may be a place's
// too, which is why it's the misreadings that are compared.
test "in a band that scatters, no place reads early or late for the pace of its stroke" (
  drawn: DrawnRinging,
  seed: u16,
) {
  ringing = Ringing { ..drawn.ringing(), row_count: 240, scatter: 10.0 }
  expect worst_misreading(judged(ringing.ring(seed: seed)), ringing, per: :place) <= 10
}

data DrawnLean { is_early: Bool, size: Miss }

// A ringer who has a habit in each quarter of the row, or after each quarter of the bells.
data Erratic { bell: Pick, leans: (DrawnLean, DrawnLean, DrawnLean, DrawnLean) }

fn Erratic.faults(self, bell_count: Int, goes_by_place: Bool) -> List<Fault> {
  List.filled_by(bell_count, at => {
    lean = [@leans.0, @leans.1, @leans.2, @leans.3][at * 4 / bell_count]
    Fault {
      bell: @bell % bell_count + 1,
      ms: if lean.is_early { -lean.size } else { lean.size },
      situation: if goes_by_place { Filter { place: at + 1 } } else { Filter { after: at + 1 } },
    }
  })
}

test "however many habits a few bells have, each usually reads as it was rung" (
  bell_count: BellCount,
  erratic: List<Erratic>,
  goes_by_place: Bool,
  seed: u16,
) {
  set_time_limit(120s)
  faults = erratic.first_items((bell_count - 1) / 2)
    .flat_map(ringer => ringer.faults(bell_count, goes_by_place))

  // In more scatter than this, two habits of nearly one size can't be told apart.
  ringing = Ringing { bell_count, working: bell_count, row_count: 240, scatter: 5.0, faults }
  truth = ringing.true_errors()
  for (_, ms), blows in judged(ringing.ring(seed: seed)).blows
      .group_by(blow => (blow.bell, truth[blow.row - 1][blow.place - 1])) {
    // Scatter alone can move the median of a few strikes.
    expect blows.size < 30 or (median(blows.map(blow => blow.error())) - ms).abs() <= 10
  }
}

type PlainMiss = Int where 60 <= it <= 100
type SpellStart = Int where 1 <= it <= 100
type SpellLength = Int where 20 <= it <= 60

test "when up to a third of the bells are plainly out for a spell, each usually reads there as it was rung" (
  drawn: DrawnRinging,
  size: PlainMiss,
  stroke: Stroke?,
  first: SpellStart,
  length: SpellLength,
  seed: u16,
) {
  set_time_limit(120s)
  band = drawn.ringing()
  faults = band.faults.first_items(band.bell_count / 3).map(fault => {
    Fault { ..fault, ms: fault.ms.sign() * size, situation: Filter { stroke } }
  })

  ringing = Ringing {
    ..band,
    row_count: 120,
    scatter: 10.0,
    faults,
    spell: (first, first + length - 1),
  }

  truth = ringing.true_errors()

  // One spell has too few strikes to outweigh the scatter.
  blows = List
    .filled_by(5, nth => judged(ringing.ring(seed: Int(seed) * 5 + nth)).blows)
    .flat_map(all => all.filter(blow => ringing.is_in_spell(blow.row)))
  for _, own in blows.group_by(blow => (blow.bell, blow.stroke())) {
    expect median(own.map(blow => blow.error() - truth[blow.row - 1][blow.place - 1])).abs() <= 15
  }
}

test "whichever few bells are out for a spell, the others are blameless" (
  drawn: DrawnRinging,
  first: SpellStart,
  length: SpellLength,
) {
  ringing = Ringing { ..drawn.ringing(), row_count: 120, spell: (first, first + length - 1) }
  analysis = judged(ringing.ring())
  for bell in ringing.blameless() {
    expect strongest_habit(analysis, bell, :every_row) is none
    expect not analysis.blows.any(blow => blow.bell == bell and blow.is_stumble())
  }
}
