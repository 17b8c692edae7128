// A slip in a file costs just the row that it's in, and gets nobody marked.
import ./analysis { Analysis }
import ./helpers { judged }
import ./made_up_ringing { Ringing, rounds }
import ./rows { Strike }

fn retimed(strikes: [Strike], wrong: Strike) -> List<Strike> {
  strikes.map(strike => if (strike.row, strike.bell) == (wrong.row, wrong.bell) {
    wrong
  } else {
    strike
  })
}

fn set_aside(analysis: Analysis) -> List<Int> {
  analysis.touch_rows.broken.map(row => Int(row.number))
}

fn is_faultless(analysis: Analysis) -> Bool { analysis.blows.all(blow => blow.error() == 0) }

expect rounds(60)[60..66].map(strike => strike.time) == [16250, 16500, 16750, 17000, 17250, 17500]

test "a row with one wildly wrong time is set aside, and the next lead follows no bell" {
  analysis = judged(retimed(rounds(60), Strike { row: 11, bell: 4, time: 37_000 }))
  expect set_aside(analysis) == [11] and analysis.rows.size == 59 and is_faultless(analysis)
  expect analysis.rows[10].number == 12 and analysis.rows[10].blows[0].after is none
}

test "a wrong time may be far too early, or in the last row" {
  early = retimed(rounds(60), Strike { row: 11, bell: 4, time: 7000 })
  analysis = judged(retimed(early, Strike { row: 60, bell: 4, time: 117_000 }))
  expect set_aside(analysis) == [11, 60] and is_faultless(analysis)
}

test "a row may have a silence of two seconds, and no more" {
  kept = judged(retimed(rounds(60), Strike { row: 11, bell: 6, time: 19_250 }))
  expect set_aside(kept).is_empty()
  expect kept.blows
      .filter(blow => blow.is_stumble())
      .map(blow => (blow.row, blow.bell, blow.error()))
    == [(11, 6, 1750)]

  broken = judged(retimed(rounds(60), Strike { row: 11, bell: 6, time: 19_251 }))
  expect set_aside(broken) == [11] and is_faultless(broken)
}

test "a rest between two rows is no silence in either" {
  analysis = judged(rounds(60).map(strike => {
    Strike { ..strike, time: strike.time + (if strike.row >= 31 { 300_000 } else { 0 }) }
  }))

  expect set_aside(analysis).is_empty() and is_faultless(analysis)
}

// A 7 is heard 100 ms after the 3 in each of these rows.
fn with_seven(strikes: [Strike], rows: [Int]) -> List<Strike> {
  threes = strikes.filter(strike => strike.bell == 3 and rows.has(strike.row))
  strikes + threes.map(three => Strike { ..three, bell: 7, time: three.time + 100 })
}

test "a stray bell in a short file sets aside just the rows that it's heard in" {
  (row_count, rows) = each<(Int, List<Int>)>((10, [2]), (20, [2, 9]))
  analysis = judged(with_seven(rounds(row_count), rows))
  bells = analysis.touch_rows.bells
  expect bells == [1, 2, 3, 4, 5, 6] and set_aside(analysis) == rows and is_faultless(analysis)
  expect analysis.touch_rows.broken.all(row => row.faults(bells) == [:stranger(7)])
}

test "a bell that's heard in just three rows, or in just half of them, is still in the band" {
  (row_count, last_heard) = each((20, 3), (4, 2))
  touch_rows = judged(
    rounds(row_count).filter(strike => strike.bell != 3 or strike.row <= last_heard)
  ).touch_rows
  expect touch_rows.bells == [1, 2, 3, 4, 5, 6] and touch_rows.broken.size == row_count - last_heard
  expect touch_rows.broken.all(row => row.faults(touch_rows.bells) == [:missing(3)])
}

type BellCount = Int where 4 <= it <= 16
type RowCount = Int where 2 <= it <= 40

// This is further than it takes to leave the longest row by two seconds.
type FarOut = Int where 6300 <= it <= 80_000_000
data WrongTime { row: u8, bell: u8, ms: FarOut, is_early: Bool }

test "times that are far out cost just their own rows, and get nobody marked" (
  bell_count: BellCount,
  row_count: RowCount,
  is_in_changes: Bool,
  wrong_times: List<WrongTime>,
) {
  working = if is_in_changes { bell_count } else { 0 }
  rung = Ringing { bell_count, working, row_count }.ring()
  var strikes = rung.map(strike => Strike { ..strike, time: strike.time + 80_000_000 })
  var spoiled = Set<Int>()
  for wrong in wrong_times.first_items(min(row_count, bell_count) - 1) {
    at = Int(wrong.row) % row_count * bell_count + Int(wrong.bell) % bell_count
    strikes[at].time =
      rung[at].time + 80_000_000 + (if wrong.is_early { -wrong.ms } else { wrong.ms })
    spoiled.add(strikes[at].row)
  }

  analysis = judged(strikes)
  expect Set.of(set_aside(analysis)) == spoiled and is_faultless(analysis)
  expect analysis.rows.size == row_count - spoiled.size
}

type SmallBand = Int where 4 <= it <= 12
type ShortFile = Int where 5 <= it <= 24
data Stray { row: u8, after: u8 }

test "bells that are heard once or twice cost just their own rows, and get nobody marked" (
  bell_count: SmallBand,
  row_count: ShortFile,
  strays: List<Stray>,
) {
  var strikes = Ringing { bell_count, row_count }.ring(), spoiled = Set<Int>()
  for nth, stray in strays.first_items(min(row_count - 1, 8)) {
    before = strikes[Int(stray.row) % row_count * bell_count + Int(stray.after) % bell_count]
    strikes.push(Strike { row: before.row, bell: 13 + nth / 2, time: before.time + 100 })
    spoiled.add(before.row)
  }

  analysis = judged(strikes)
  expect analysis.touch_rows.bells == List.filled_by(bell_count, at => at + 1)
  expect Set.of(set_aside(analysis)) == spoiled and is_faultless(analysis)
}
