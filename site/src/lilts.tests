import ./made_up_ringing { Ringing }
import ./rows { TouchRows }

// The lilt of each of 200 rows, when the backstrokes in these are 20 ms a bell the quicker.
fn lilts_with_spell(first: Int, last: Int) -> List<Int> {
  complete = TouchRows(Ringing { row_count: 200 }.ring()).complete
  measure(complete, complete.map(row => {
    if first <= row.number <= last and row.number % 2 == 0 { 260_000 } else { 280_000 }
  }))
}

test "a lilt is measured over forty rows, so a spell has to fill half of those" {
  expect lilts_with_spell(101, 118).all(lilt_us => lilt_us == 0)
  expect lilts_with_spell(101, 120)[110..112] == [5000, -5000]
  expect lilts_with_spell(101, 122)[110..112] == [10_000, -10_000]
}

test "a lilt comes and goes with its spell" {
  lilts_us = lilts_with_spell(81, 120)
  expect lilts_us[82..118] == [10_000, -10_000].repeat(18)
  expect (lilts_us[..78] + lilts_us[122..]).all(lilt_us => lilt_us == 0)
}
