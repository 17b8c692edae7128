// A whole row that begins early or late together is nobody's error, and doesn't change who's named.
import ./filters { Filter }
import ./habits { strongest_habit }
import ./helpers { habits_of, judged }
import ./overview { end_paces }
import ./quartiles { median }
import ./touches { Fault, Touch }

const third_at_back = Filter { bell: 3, stroke: :back }

fn rounds_with_gap(bell_count: Int, backstroke_gap: Int, third_ms: Int) -> Touch {
  faults: List<Fault> = [Fault { bell: 3, ms: third_ms, situation: third_at_back }]
  Touch { bell_count, first_pace: 250, last_pace: 250, backstroke_gap, faults }
}

test "after a gap before each backstroke, just the bell that's late is named" {
  (bell_count, gap) = each((5, 60), (4, 60), (5, -30))
  analysis = judged(rounds_with_gap(bell_count, gap, 30).ring())
  expect habits_of(analysis) == [(third_at_back, 30, 30, 30)]
  expect not analysis.blows.any(blow => blow.is_stumble())
  expect end_paces(analysis, :every_row) == (250, 250) and analysis.pause == 100
  expect habits_of(judged(rounds_with_gap(bell_count, gap, 0).ring())).is_empty()
}

test "in a band that scatters and leaves a gap, an early bell is named, and the others seldom" {
  set_time_limit(120s)
  touch = Touch { ..rounds_with_gap(6, 60, -60), scatter: 10.0 }
  practices = List.filled_by(100, seed => judged(touch.ring(seed: seed)))
  sizes = practices
    .filter_map(analysis => strongest_habit(analysis, 3))
    .filter(habit => habit.situation == third_at_back)
    .map(habit => habit.summary.lean())
  expect sizes.size >= 95 and -70 <= median(sizes) <= -50
  expect practices.count(analysis => habits_of(analysis).any(habit => habit.0.bell != 3)) <= 5
}
