// Well-struck changes read as well struck, however ragged the rounds before or after them.
import ./analysis { Analysis }
import ./helpers { judged }
import ./made_up_ringing { Ringing, bob_minor, late }
import ./measures { named_bells }
import ./quartiles { median }
import ./rows { Strike }
import ./scopes { Scope }
import ./summaries { end_paces }

fn is_anyone_named(analysis: Analysis) -> Bool {
  not named_bells(analysis, scope: :changes_only).is_empty()
}

// Four bells of six are 60 ms out in forty rounds, and then all ring Queens to within 11 ms.
fn queens_after_ragged_rounds() -> List<Strike> {
  List.filled_by(68 * 6, at => {
    (row, index) = (at / 6 + 1, at % 6)
    bell = if 41 <= row <= 64 { [1, 3, 5, 2, 4, 6][index] } else { index + 1 }
    scatter = (row * row * bell + 7 * row + 5 * bell * bell) % 23 - 11
    habit = if row <= 40 { [60, -60, 0, -60, -60, 0][bell - 1] } else { 0 }
    Strike { row, bell, time: 1000 + 250 * (at + (row - 1) / 2) + scatter + habit }
  })
}

test "nobody is blamed for well-struck Queens after ragged rounds" {
  analysis = judged(queens_after_ragged_rounds())
  blows = Scope.changes_only.select(analysis)
  expect not is_anyone_named(analysis)
  expect blows.size == 144 and not blows.any(blow => blow.is_stumble())
  expect blows == Scope.every_row.select(analysis).filter(blow => 41 <= blow.row <= 64)

  (first, last) = end_paces(analysis, :changes_only)
  expect 245 <= first <= 255 and 245 <= last <= 255
}

test "someone is seldom named in a steady course, after long rounds with half of the bells late" {
  set_time_limit(120s)
  ringing = Ringing {
    ..bob_minor,
    row_count: 164,
    opening_rounds: 100,
    scatter: 15.0,
    faults: late([4, 5, 6], 60),
    spell: (1, 100),
  }

  analyses = List.filled_by(100, seed => judged(ringing.ring(seed: seed)))
  expect analyses.count(analysis => is_anyone_named(analysis)) <= 5
}

type BellCount = Int where 4 <= it <= 16
type RowCount = Int where 1 <= it <= 100
type Repeats = Int where 1 <= it <= 30
type Hurry = Int where -20 <= it <= 20

// No two bells are so far out that they cross, which would be a change.
type Miss = Int where -90 <= it <= 90

test "however ragged the rounds, well-struck changes read as they do between steady ones" (
  bell_count: BellCount,
  lengths: (RowCount, RowCount, RowCount),
  repeats: Repeats?,
  hurry: Hurry?,
  misses: List<(Miss, Miss)>,
  seed: u16,
) {
  set_time_limit(120s)
  if misses.is_empty() { return }
  (opening_rounds, length, closing_rounds) = lengths
  steady = Ringing {
    bell_count,
    working: bell_count,
    row_count: opening_rounds + length + closing_rounds,
    opening_rounds,
    closing_rounds,
    repeats: repeats else 1,
    hurry: hurry else 0,
    scatter: 5.0,
  }.ring(seed: seed)

  ragged = steady.map(strike => {
    if opening_rounds < strike.row <= opening_rounds + length { return strike }
    (at_hand, at_back) = misses[strike.bell % misses.size]
    Strike { ..strike, time: strike.time + (if strike.row % 2 == 1 { at_hand } else { at_back }) }
  })

  analysis = judged(ragged)
  (found, due) = (Scope.changes_only.select(analysis), Scope.changes_only.select(judged(steady)))
  expect not is_anyone_named(analysis) and not found.any(blow => blow.is_stumble())

  // The rounds still have a say in the pause, and in the pace of the row beside them. That can
  // move a beat by about the scatter, or by twice that if there are only a few changes.
  moves = List.filled_by(found.size, at => (found[at].due - due[at].due).abs())
  expect median(moves) <= (if length < 10 { 10 } else { 5 })
}
