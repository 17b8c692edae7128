import ./filters { Filter }
import ./made_up_ringing { Fault, Ringing }
import ./rows { Strike, TouchRows }

// The leans that are measured for each row of rounds on six, when the 6 is 60 ms late at first.
fn leans_with_late_tenor(row_count: Int, last_late_row: Int) -> List<List<Int>> {
  strikes = Ringing { row_count }.ring().map(strike => {
    is_late = strike.bell == 6 and strike.row <= last_late_row
    Strike { ..strike, time: strike.time + (if is_late { 60 } else { 0 }) }
  })

  measure(TouchRows(strikes).complete)
}

test "a lean needs five strikes at its stroke" {
  expect leans_with_late_tenor(8, 8) == List.filled(8, [0, 0, 0, 0, 0, 0])
  expect leans_with_late_tenor(9, 9).map(row => row[5]) == [60, 0, 60, 0, 60, 0, 60, 0, 60]
  expect leans_with_late_tenor(10, 10) == List.filled(10, [0, 0, 0, 0, 0, 60])
}

test "a lean is allowed for just where it lasts, if that's five strikes at its stroke" {
  expect leans_with_late_tenor(60, 8) == List.filled(60, [0, 0, 0, 0, 0, 0])
  rows = each(10, 28, 32)
  leans = leans_with_late_tenor(60, rows)
  expect leans[..rows] == List.filled(rows, [0, 0, 0, 0, 0, 60])
  expect leans[rows..] == List.filled(60 - rows, [0, 0, 0, 0, 0, 0])
}

// The leans that are measured when the fault is there in all but one spell of rows.
fn leans_around_spell(ringing: Ringing, fault: Fault, first: Int, length: Int) -> List<List<Int>> {
  (faulty, mended) = (Ringing { ..ringing, faults: [fault] }.ring(), ringing.ring())
  strikes = faulty.filter(strike => not first <= strike.row < first + length)
    + mended.filter(strike => first <= strike.row < first + length)
  measure(TouchRows(strikes).complete)
}

type BellCount = Int where 4 <= it <= 16
type Pick = Int where 0 <= it < 16
type Miss = Int where 20 <= it <= 100
type SpellStart = Int where 1 <= it <= 70
type SpellLength = Int where 20 <= it <= 50

test "no lean is allowed for in a spell when the ringer doesn't have it" (
  bell_count: BellCount,
  is_in_changes: Bool,
  pick: Pick,
  size: Miss,
  first: SpellStart,
  length: SpellLength,
) {
  ringing = Ringing {
    bell_count,
    working: if is_in_changes { bell_count } else { 0 },
    row_count: 120,
  }

  fault = Fault {
    bell: pick % bell_count + 1,
    ms: each(-size, size),
    situation: each(Filter {}, Filter { stroke: :back }),
  }

  leans = leans_around_spell(ringing, fault, first, length)
  expect leans[first - 1..].first_items(length) == List.filled(length, List.filled(bell_count, 0))
  expect leans.any(row => row.has(fault.ms))
}

test "a spell is found even among leans of slightly different sizes" {
  ringing = Ringing { bell_count: 5, working: 5, row_count: 120 }
  fault = Fault { bell: 3, ms: -89, situation: Filter { stroke: :back } }
  expect leans_around_spell(ringing, fault, 5, 20)[4..24] == List.filled(20, [0, 0, 0, 0, 0])
}

test "a part that's too short to show a lean has its neighbor's, in just the rows that bear it out" {
  ringing = Ringing {
    working: 6,
    opening_rounds: 4,
    closing_rounds: 4,
    faults: [Fault { bell: 6, ms: 60 }],
    spell: (1, 58),
  }

  expect measure(TouchRows(ringing.ring()).complete) == ringing.true_errors()
}
