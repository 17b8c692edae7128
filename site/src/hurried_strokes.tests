// A pace that the band keeps together at one stroke is part of its beat.
import ./analysis { Analysis }
import ./filters { Filter }
import ./habits { strongest_habit }
import ./helpers { judged }
import ./made_up_ringing { Fault, Ringing, late }
import ./measures { usual_error, wrongly_blamed }
import ./quartiles { median }
import ./rows { Stroke }

const major = Ringing { bell_count: 8, working: 8, row_count: 224, hurry: 10 }

const maximus = Ringing {
  bell_count: 12,
  working: 12,
  row_count: 264,
  first_pace: 200,
  last_pace: 200,
  hurry: 10,
}

fn hundred_analyses(ringing: Ringing) -> List<Analysis> {
  List.filled_by(100, seed => judged(Ringing { ..ringing, scatter: 15.0 }.ring(seed: seed)))
}

test "a band that rings one stroke quicker is seldom given a habit, and its rows aren't tilted" {
  set_time_limit(120s)
  ringing = each(
    major,
    Ringing { working: 6, row_count: 120, hurry: 15 },
    Ringing { working: 5, row_count: 120, first_pace: 265, last_pace: 265, hurry: -15 },
    maximus,
    Ringing { ..major, last_pace: 240 },
  )
  analyses = hundred_analyses(ringing)
  expect wrongly_blamed(analyses, ringing) <= 10
  for stroke in Stroke.all {
    for place in [1, ringing.bell_count] {
      usual = analyses.map(analysis => usual_error(analysis, Filter { stroke, place }))
      expect median(usual).abs() <= 4
    }
  }
}

test "twelve bells that hurry their backstrokes seldom stumble" {
  set_time_limit(120s)
  stumbles =
    hundred_analyses(maximus).map(analysis => analysis.blows.count(blow => blow.is_stumble()))
  expect median(stumbles) <= 8
}

test "a ringer who's out in one place or at one stroke is named, and isn't taken for the pace" {
  set_time_limit(120s)
  at_hand = Filter { stroke: :hand }
  ringing = each(
    Ringing { ..major, faults: [Fault { bell: 3, ms: -50, situation: Filter { place: 1 } }] },
    Ringing {
      faults: [
        Fault { bell: 1, ms: -50, situation: at_hand },
        Fault { bell: 6, ms: 50, situation: at_hand },
      ],
    },
  )
  analyses = hundred_analyses(ringing)
  expect wrongly_blamed(analyses, ringing) <= 10
  for fault in ringing.faults {
    sizes = analyses.filter_map(
      analysis => strongest_habit(analysis, fault.bell, :every_row)?.summary.lean()
    )
    expect sizes.size == 100 and sizes.all(size => size * fault.ms > 0)
    expect 40 <= median(sizes).abs() <= 60
  }
}

test "the pace of a stroke doesn't hide small habits at the back in rounds, or pass them on" {
  set_time_limit(120s)
  situation = each(Filter {}, Filter { stroke: :hand }, Filter { stroke: :back })
  faults = late([5, 6], 30).map(fault => Fault { ..fault, situation })
  ringing = Ringing { hurry: each(-15, 15), faults }
  analyses = hundred_analyses(ringing)
  expect wrongly_blamed(analyses, ringing) <= 10
  for Fault { bell, .. } in faults {
    usual = analyses.map(analysis => usual_error(analysis, situation.narrowed(:bell(bell))))
    expect 27 <= median(usual) <= 33
  }
}

test "a stroke keeps its own pace even when every row at the other is broken" {
  (broken, heard) = each((0, Stroke.hand), (1, Stroke.back))
  strikes = Ringing { ..maximus, scatter: 15.0 }.ring(seed: each(0..5))
  analysis = judged(strikes.filter(strike => strike.bell != 1 or strike.row % 2 != broken))
  for place in [1, 12] {
    expect usual_error(analysis, Filter { stroke: heard, place }).abs() <= 4
  }
}

test "one wild strike doesn't upset the pace of a stroke, or the habits behind it" {
  ringing = Ringing { working: each(0, 5), hurry: each(-15, 15), faults: late([5, 6], 30) }
  var strikes = ringing.ring()
  strikes[each(120..132)].time += each(1900, 20_000)
  analysis = judged(strikes)
  expect [1, 2, 3, 4, 5, 6].map(bell => usual_error(analysis, Filter { bell }))
    == [0, 0, 0, 0, 30, 30]
}

test "the pace of a stroke doesn't hide small habits in a long touch either" {
  ringing = Ringing {
    row_count: each(601, 2000),
    hurry: each(-15, 15),
    scatter: 15.0,
    faults: late([5, 6], 30),
  }

  analysis = judged(ringing.ring())
  for bell in 1..=6 {
    expect (usual_error(analysis, Filter { bell }) - (if bell >= 5 { 30 } else { 0 })).abs() <= 3
  }
}
