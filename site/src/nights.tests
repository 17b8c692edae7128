import ./helpers { judged, known_strikes, rung }
import ./recording { Entry }
import ./rows { Strike }

fn touch_of(times: Times) -> Touch { Touch(Recording { name: "A", times, ringers: Map() }) }

test "a touch is judged as its strikes are alone" {
  touch = touch_of(:usable(known_strikes()))
  expect touch.outcome == :judged(judged(known_strikes()))
  expect (touch.rows_judged(:every_row), touch.rows_set_aside(:every_row)) == (118, 2)
}

test "a touch that can't be judged has every row set aside, with those that it skips" {
  few = touch_of(:usable(rung(["123", "", "123"])))
  expect few.outcome == :refused(:bad_rows(:too_few_bells), [1, 2, 3])
  expect (few.rows_judged(:every_row), few.rows_set_aside(:every_row)) == (0, 3)

  entries = [Entry { row: 9, bell: 1, time_ms: 0.2 }, Entry { row: 5, bell: 1, time_ms: 0.0 }]
  fast = touch_of(:unusable(:too_fast, entries))
  expect (fast.rows_judged(:every_row), fast.rows_set_aside(:every_row)) == (0, 5)
  expect touch_of(:unusable(:no_strikes, [])).rows_set_aside(:every_row) == 0
}

fn night_of(touches: [List<Strike>]) -> Night {
  Night(touches.map(strikes => Recording { name: "A", times: :usable(strikes), ringers: Map() }))
}

test "a night counts the rows of every touch, and needs just one that can be judged" {
  night = night_of([rung(["123", "123"]), known_strikes(), rung(["1234", "124", "1234"])])
  expect (night.rows_judged(:every_row), night.rows_set_aside(:every_row)) == (120, 5)
  expect night_of([rung(["123"]), rung(["1234", "1235"])]) fails Refusal.nothing_to_judge(
    "A",
    :bad_rows(:too_few_bells),
  )
}

test "a night may have 100 touches, and no more" {
  expect night_of(List.filled(100, rung(["123456", "123456"]))).rows_judged(:every_row) == 200
  expect night_of(List.filled(101, rung(["123456", "123456"]))) fails Refusal.too_many_touches
}

// Just row 1 and this one.
fn ends(last: Int) -> List<Strike> {
  rung(["123456", "123456"])
    .map(strike => Strike { ..strike, row: if strike.row == 1 { 1 } else { last } })
}

test "a night may have 100,000 rows, and no more, counting those that are skipped" {
  night = night_of([ends(50_000), ends(50_000)])
  expect (night.rows_judged(:every_row), night.rows_set_aside(:every_row)) == (4, 99_996)
  expect night_of([ends(50_000), ends(50_001)]) fails Refusal.too_many_rows
}
