// A whole row that begins early or late together is nobody's error, and doesn't change who's named.
import ./drawn_ringing { DrawnRinging }
import ./filters { Filter }
import ./habits { strongest_habit }
import ./helpers { judged }
import ./made_up_ringing { Fault, Ringing, late, shifted }
import ./measures { habits_of, worst_misreading, wrongly_blamed }
import ./quartiles { median }
import ./summaries { end_paces }

const third_at_back = Filter { bell: 3, stroke: :back }

fn rounds_with_gap(bell_count: Int, backstroke_gap: Int, third_ms: Int) -> Ringing {
  faults: List<Fault> = [Fault { bell: 3, ms: third_ms, situation: third_at_back }]
  Ringing { bell_count, first_pace: 250, last_pace: 250, backstroke_gap, faults }
}

test "after a gap before each backstroke, just the bell that's late is named" {
  (bell_count, gap) = each((5, 60), (4, 60), (5, -30))
  analysis = judged(rounds_with_gap(bell_count, gap, 30).ring())
  expect habits_of(analysis) == [(third_at_back, 30, 30, 30)]
  expect not analysis.blows.any(blow => blow.is_stumble())
  expect end_paces(analysis, :every_row) == (250, 250) and analysis.pause == 100
  expect habits_of(judged(rounds_with_gap(bell_count, gap, 0).ring())).is_empty()
}

test "a band that leaves a gap before its backstrokes is seldom given a habit for it" {
  ringing = Ringing { scatter: 15.0, backstroke_gap: 60 }
  analyses = List.filled_by(50, seed => judged(ringing.ring(seed: seed)))
  expect wrongly_blamed(analyses, ringing) <= 5
}

test "in a band that scatters and leaves a gap, an early bell is named, and the others seldom" {
  set_time_limit(120s)
  ringing = Ringing { ..rounds_with_gap(6, 60, -60), scatter: 10.0 }
  analyses = List.filled_by(100, seed => judged(ringing.ring(seed: seed)))
  sizes = analyses
    .filter_map(analysis => strongest_habit(analysis, 3, :every_row))
    .filter(habit => habit.situation == third_at_back)
    .map(habit => habit.summary.lean())
  expect sizes.size >= 95 and -70 <= median(sizes) <= -50
  expect wrongly_blamed(analyses, ringing) <= 5
}

test "on few bells, no gap changes the habit of one bell that's out, in rounds or call changes" {
  set_time_limit(120s)
  (bell_count, gap) = (each(4..=6), each(-30, 30, 60))
  band = Ringing { bell_count, working: each(0, bell_count - 1), repeats: 20 }
  for bell in 1..=bell_count {
    for ms in [-60, -30, 30, 60] {
      for situation in [
        Filter { bell },
        Filter { bell, stroke: :hand },
        Filter { bell, stroke: :back },
      ] {
        ringing = Ringing { ..band, backstroke_gap: gap, faults: [Fault { bell, ms, situation }] }
        analysis = judged(ringing.ring())
        expect habits_of(analysis).map(habit => (habit.0, habit.1)) == [(situation, ms)]
        expect worst_misreading(analysis, ringing) == 0
      }
    }
  }
}

test "a few backstrokes that begin far out don't shift the blame either" {
  ringing = Ringing {
    bell_count: 4,
    hurry: 12,
    backstroke_gap: 4,
    faults: [Fault { bell: 2, ms: -20 }],
  }

  shifts = [0, -18, 0, -53, 0, 30, 0, 19, 0, 57, 0, 36]
  expect habits_of(judged(shifted(ringing.ring(), shifts))) == [(Filter { bell: 2 }, -20, 60, 60)]
}

test "a gap is found even when the bells that are out carry their habits from place to place" {
  at_hand = Filter { stroke: :hand }
  ringing = each(
    Ringing { bell_count: 5, working: 4, backstroke_gap: -18, faults: late([1, 2], 20) },
    Ringing {
      bell_count: 12,
      working: 11,
      backstroke_gap: -74,
      faults: late([1, 2, 3, 4, 5], -50),
    },
    Ringing {
      bell_count: 9,
      working: 8,
      hurry: -15,
      backstroke_gap: 44,
      faults: late([3, 4], -40) + [2, 5].map(bell => Fault { bell, ms: -38, situation: at_hand }),
    },
    Ringing {
      bell_count: 5,
      working: 4,
      backstroke_gap: 16,
      faults: late([2], -20) + [Fault { bell: 1, ms: -71, situation: Filter { place: 1 } }],
    },
    Ringing {
      bell_count: 5,
      working: 4,
      backstroke_gap: 21,
      faults: [1, 2].map(bell => Fault { bell, ms: -21, situation: Filter { after: 3 } }),
    },
  )
  expect worst_misreading(judged(ringing.ring()), ringing) <= 1
}

type Gap = Int where -100 <= it <= 100
type Shift = Int where -60 <= it <= 60

test "whichever few bells are out, rows that begin early or late get nobody else blamed" (
  drawn: DrawnRinging,
  backstroke_gap: Gap,
  shifts: List<Shift>,
) {
  set_time_limit(120s)
  ringing = Ringing { ..drawn.ringing(), backstroke_gap }
  if ringing.has_rival_beat() { return }
  analysis = judged(shifted(ringing.ring(), shifts.map(ms => ms)))
  expect worst_misreading(analysis, ringing) <= 3
  for bell in ringing.blameless() {
    expect strongest_habit(analysis, bell, :every_row) is none
    expect not analysis.blows.any(blow => blow.bell == bell and blow.is_stumble())
  }
}
