import ./rows { Practice, Strike }
import ./touches { Touch }

// The leans that are measured for each row of rounds on six, when the 6 is 60 ms late at first.
fn leans_with_late_tenor(row_count: Int, last_late_row: Int) -> List<List<Int>> {
  strikes = Touch { row_count }.ring().map(strike => {
    is_late = strike.bell == 6 and strike.row <= last_late_row
    Strike { ..strike, time: strike.time + (if is_late { 60 } else { 0 }) }
  })

  measure(Practice(strikes).complete)
}

test "a lean needs five strikes at its stroke" {
  expect leans_with_late_tenor(8, 8) == List.filled(8, [0, 0, 0, 0, 0, 0])
  expect leans_with_late_tenor(9, 9).map(row => row[5]) == [60, 0, 60, 0, 60, 0, 60, 0, 60]
  expect leans_with_late_tenor(10, 10) == List.filled(10, [0, 0, 0, 0, 0, 60])
}

test "a lean is allowed for if it's there in over half of the practice, and not in under half" {
  expect leans_with_late_tenor(60, 28) == List.filled(60, [0, 0, 0, 0, 0, 0])
  expect leans_with_late_tenor(60, 32) == List.filled(60, [0, 0, 0, 0, 0, 60])
}
