import ./helpers { judged, known_strikes, rung }
import ./recording { Entry, Times }

fn touch_of(times: Times) -> Touch { Touch(Recording { name: "A", times, ringers: Map() }) }

test "a touch is judged as its strikes are alone" {
  touch = touch_of(:usable(known_strikes()))
  expect touch.outcome == :judged(judged(known_strikes()))
  expect (touch.rows_judged(), touch.rows_set_aside()) == (118, 2)
}

test "a touch that can't be judged has every row set aside, with those that it skips" {
  few = touch_of(:usable(rung(["123", "", "123"])))
  expect few.outcome == :refused(:bad_rows(:too_few_bells), [1, 2, 3])
  expect (few.rows_judged(), few.rows_set_aside()) == (0, 3)

  entries = [Entry { row: 9, bell: 1, time_ms: 0.2 }, Entry { row: 5, bell: 1, time_ms: 0.0 }]
  fast = touch_of(:unusable(:too_fast, entries))
  expect (fast.rows_judged(), fast.rows_set_aside()) == (0, 5)
  expect touch_of(:unusable(:no_strikes, [])).rows_set_aside() == 0
}
