import ./helpers { judged }
import ./leans
import ./made_up_ringing { Ringing, late }
import ./rows { Strike, TouchRows }

fn leans_of(strikes: [Strike]) -> List<List<Int>> { leans.measure(TouchRows(strikes).complete) }

test "a short spell is found in a long touch, whichever bells were the steadiest before" {
  ringing = Ringing {
    row_count: 600,
    faults: late(each([1, 2], [3, 4], [5, 6]), 60),
    spell: (301, 324),
  }

  expect leans_of(ringing.ring()) == ringing.true_errors()
}

test "ringers may tire in turn, so that no majority is steady throughout" {
  first = Ringing { row_count: 120, faults: late([5, 6], 60), spell: (27, 50) }
  second = Ringing { row_count: 120, faults: late([1, 2], -60), spell: (51, 74) }
  strikes = first.ring()[..50 * 6] + second.ring()[50 * 6..]
  expect judged(strikes).rows.map(row => row.blows.map(blow => blow.error()))
    == first.true_errors()[..50] + second.true_errors()[50..]
}

test "spells of different bells that fill half of a touch leave no false lean" {
  first = Ringing { row_count: 120, faults: late([5, 6], 60), spell: (21, 50) }
  second = Ringing { row_count: 120, faults: late([1, 2], -60), spell: (51, 80) }
  analysis = judged(first.ring()[..50 * 6] + second.ring()[50 * 6..])
  expect analysis.rows[50..80].map(row => row.blows.map(blow => blow.error()))
    == List.filled(30, [-60, -60, 0, 0, 0, 0])
}

test "a habit that grows for a spell is allowed for at both of its sizes" {
  strikes = Ringing { faults: late([5, 6], 60), spell: (19, 42) }.ring().map(strike => {
    Strike { ..strike, time: strike.time + (if strike.bell >= 5 { 30 } else { 0 }) }
  })

  expect leans_of(strikes).map(row => row[5])
    == List.filled(18, 30) + List.filled(24, 90) + List.filled(18, 30)
}

// The band keeps in step, and `extra` gives what it adds to the gap before each strike of the
// spell.
fn repaced(ringing: Ringing, extra: fn(Int) -> Int) -> List<Strike> {
  var strikes = ringing.ring(), added = 0
  for at in 0..strikes.size {
    if ringing.is_in_spell(strikes[at].row) { added += extra(at) }
    strikes[at].time += added
  }

  strikes
}

type BellCount = Int where 4 <= it <= 16
type Hurry = Int where -40 <= it <= 40
type SpellStart = Int where 1 <= it <= 70
type SpellLength = Int where 10 <= it <= 50

test "a pace that the band keeps at one stroke for a spell isn't taken for tired bells" (
  bell_count: BellCount,
  is_in_changes: Bool,
  hurry: Hurry,
  first: SpellStart,
  length: SpellLength,
) {
  working = if is_in_changes { bell_count } else { 0 }
  ringing = Ringing { bell_count, working, row_count: 120, spell: (first, first + length - 1) }
  strikes = repaced(ringing, at => -hurry * (at / bell_count % 2))
  expect judged(strikes).blows.all(blow => blow.error() == 0)

  // In changes a bell may meet some situation mostly in the spell, as in the next test.
  most_ms = if is_in_changes { 25 } else { 0 }
  expect leans_of(strikes).all(row => row.all(lean => lean.abs() <= most_ms))
}

test "a situation that comes up mostly in a spell of lilt can seem to lean, and nobody is marked" {
  ringing = Ringing { bell_count: 13, working: 13, row_count: 120, spell: (52, 101) }
  strikes = repaced(ringing, at => 40 * (at / 13 % 2))
  expect leans_of(strikes).flat_map(row => row.map(lean => lean.abs())).max() == 23
  expect judged(strikes).blows.all(blow => blow.error() == 0)
}

test "a pace that swings within every whole pull of a spell makes nobody stumble" {
  (bell_count, swing_ms) = each((6, 30.0), (8, 30.0), (12, 10.0))
  phase = F64(each(0..8)) / 4.0
  strikes = repaced(Ringing { bell_count, row_count: 120, spell: (41, 70) }, at => {
    (swing_ms * (3.1416 * (F64(at) / F64(bell_count) + phase)).sin()).round().to_int_clamped()
  })

  expect not judged(strikes).blows.any(blow => blow.is_stumble())
}
