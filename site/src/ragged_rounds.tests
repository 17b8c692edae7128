// Well-struck changes read as well struck, however ragged the rounds before or after them.
import ./analysis { Analysis }
import ./habits { strongest_habit }
import ./helpers { judged }
import ./overview { end_paces }
import ./rows { Strike }
import ./scopes { Scope }
import ./touches { Touch, bob_minor, late }

fn is_anyone_named(analysis: Analysis) -> Bool {
  analysis.practice.bells.any(
    bell => strongest_habit(analysis, bell, scope: :changes_only) is not none
  )
}

// Four bells of six are 60 ms out in forty rounds, and then all ring Queens to within 11 ms.
fn queens_after_ragged_rounds() -> List<Strike> {
  List.filled_by(68 * 6, at => {
    (row, index) = (at / 6 + 1, at % 6)
    bell = if 41 <= row <= 64 { [1, 3, 5, 2, 4, 6][index] } else { index + 1 }
    scatter = (row * row * bell + 7 * row + 5 * bell * bell) % 23 - 11
    habit = if row <= 40 { [60, -60, 0, -60, -60, 0][bell - 1] } else { 0 }
    Strike { row, bell, time: 1000 + 250 * (at + (row - 1) / 2) + scatter + habit }
  })
}

test "nobody is blamed for well-struck Queens after ragged rounds" {
  analysis = judged(queens_after_ragged_rounds())
  blows = Scope.changes_only.select(analysis)
  expect not is_anyone_named(analysis)
  expect blows.size == 144 and not blows.any(blow => blow.is_stumble())
  expect blows == Scope.every_row.select(analysis).filter(blow => 41 <= blow.row <= 64)

  (first, last) = end_paces(analysis, :changes_only)
  expect 245 <= first <= 255 and 245 <= last <= 255
}

test "someone is seldom named in a steady course, after long rounds with half of the bells late" {
  set_time_limit(120s)
  touch = Touch {
    ..bob_minor,
    row_count: 164,
    opening_rounds: 100,
    scatter: 15.0,
    faults: late([4, 5, 6], 60),
    spell: (1, 100),
  }

  practices = List.filled_by(100, seed => judged(touch.ring(seed: seed)))
  expect practices.count(analysis => is_anyone_named(analysis)) <= 5
}
