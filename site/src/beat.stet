// Fits a moving beat to the band's own ringing.
//
// Each complete row gets an even beat of its own, which sits where most of its bells struck. Its
// pace is steadied by the rows on either side, so that a late lead can't tilt the beat toward
// itself. But they can only choose among paces that the row really rang at, which is why a row
// that's evenly spaced is faultless at any speed. Last, the beat may bend once within the row.
import ./quartiles { median, quartiles }
import ./rows { Practice, Row, RowNumber, Strike, stroke_of }

// A pause is counted in hundredths of a beat, and by custom it's one whole beat.
pub const customary_pause = 100

// When a row's first bell is due, and the time from each bell to the next. If the band changed
// speed within the row, `change_us` is added to each gap after the bell whose index is `bend`.
// These are in microseconds, so that rounding doesn't build up along the row.
pub data Beat { start_us: Int, pace_us: Int, bend: Int = 0, change_us: Int = 0 }

fn Beat.due_us(self, index: Int) -> Int {
  @start_us + index * @pace_us + max(index - @bend, 0) * @change_us
}

// When the bell with this index in the row is due, to the nearest millisecond.
pub fn Beat.due(self, index: Int) -> Int { (@due_us(index) + 500).floor_div(1000) }

pub fn Beat.mean_pace_us(self, bell_count: Int) -> Int {
  require bell_count >= 2

  (@due_us(bell_count - 1) - @start_us) / (bell_count - 1)
}

// `beats` has one for each complete row, and `pause` is the band's usual one before a handstroke.
pub data Rhythm { pause: Int, beats: List<Beat> }

spec fn gaps(row: Row) -> [Int] {
  range_list(1, row.strikes.size).map(at => row.strikes[at].time - row.strikes[at - 1].time)
}

spec fn shortest_gap(row: Row) -> Int { gaps(row).min() else 0 }
spec fn longest_gap(row: Row) -> Int { gaps(row).max() else 0 }

// The most that a row's own unevenness can account for, in milliseconds. It's zero for an evenly
// spaced row, whatever its speed.
pub spec fn unevenness(row: Row) -> Int {
  (row.strikes.size - 1) * (longest_gap(row) - shortest_gap(row))
}

pub spec fn is_fair(beat: Beat, row: Row) -> Bool {
  every at, strike in row.strikes { (strike.time - beat.due(at)).abs() <= unevenness(row) }
}

pub fn fit(practice: Practice) -> Rhythm {
  require practice.bells.size >= 2
  claim result.beats.size == practice.complete.size
  claim every at, row in practice.complete { is_fair(result.beats[at], row) }

  outlines = practice.complete.map(outline)
  pause = usual_pause(outlines, practice.bells.size)
  even = List.filled_by(
    outlines.size,
    at => beat_of(practice.complete[at], steadied_pace(outlines, at, practice.bells.size, pause)),
  )
  beats = List.filled_by(even.size, at => {
    row = practice.complete[at]
    before = even.get(at - 1)?.pace_us else pace_at_end(row.strikes.first_items(3), even[at])
    after = even.get(at + 1)?.pace_us else pace_at_end(row.strikes.last_items(3), even[at])
    bent_to_fit(even[at], row, before, after)
  })

  Rhythm { pause, beats }
}

// The beat for a row, at the nearest pace to the suggested one that the row itself bears out.
fn beat_of(row: Row, suggested_pace_us: Int) -> Beat {
  require row.strikes.size >= 2
  claim is_fair(result, row)

  likely = quartiles(paces_within(row))
  pace_us = suggested_pace_us.clamp(likely.low, likely.high)
  starts = starts_for(Beat { start_us: 0, pace_us }, row)
  prove every a in 0..starts.size {
    every b in 0..starts.size { starts[a] - starts[b] <= unevenness(row) * 1000 }
  } by {
    starts_agree(row, pace_us, a, b)
  }

  Beat { start_us: median(starts), pace_us }
}

// A band may change speed partway through a row. So this tries beats that begin at the pace of the
// row before and end at that of the row after, and takes one only if it fits better than `even`.
fn bent_to_fit(even: Beat, row: Row, pace_before_us: Int, pace_after_us: Int) -> Beat {
  require row.strikes.size >= 2
  claim if is_fair(even, row) { is_fair(result, row) }

  worst = misses(even, row).max() else panic("the row has strikes")
  var best = even, least_total = misses(even, row).sum()
  for bend in 1..row.strikes.size - 1 {
    shape = Beat {
      start_us: 0,
      pace_us: pace_before_us,
      bend,
      change_us: pace_after_us - pace_before_us,
    }

    bent = Beat { ..shape, start_us: median(starts_for(shape, row)) }
    missed = misses(bent, row)
    if missed.sum() < least_total and missed.all(miss => miss <= worst) {
      (best, least_total) = (bent, missed.sum())
    }
  }

  best
}

// The first and last rows lack a neighbor, so the strikes at that end stand in for it. It takes two
// gaps to outvote the row's even beat, since one alone may be a stray bell.
fn pace_at_end(strikes: [Strike], even: Beat) -> Int {
  gaps_us = List.filled_by(strikes.size - 1, at => (strikes[at + 1].time - strikes[at].time) * 1000)
  median(gaps_us + [even.pace_us])
}

// How far each strike is from the beat, in either direction.
fn misses(beat: Beat, row: Row) -> List<Int> {
  List.filled_by(row.strikes.size, at => (row.strikes[at].time - beat.due(at)).abs())
}

// For each strike, the start that would put it exactly on a beat of this shape, which starts at 0.
fn starts_for(shape: Beat, row: Row) -> List<Int> {
  List.filled_by(row.strikes.size, at => row.strikes[at].time * 1000 - shape.due_us(at))
}

// The pace from each strike in a row to each later one.
fn paces_within(row: Row) -> List<Int> {
  claim row.strikes.size < 2 or not result.is_empty()
  claim every pace in result { shortest_gap(row) * 1000 <= pace <= longest_gap(row) * 1000 }

  var paces = List<Int>()
  for to in 1..row.strikes.size {
    for from in 0..to {
      proof gaps_add_up(row, from, to)
      paces.push((row.strikes[to].time - row.strikes[from].time) * 1000 / (to - from))
    }
  }

  paces
}

// The time from one strike to a later one is the sum of the gaps between them.
proof fn gaps_add_up(row: Row, from: Int, to: Int) {
  require 0 <= from <= to < row.strikes.size
  claim row.strikes[to].time - row.strikes[from].time >= (to - from) * shortest_gap(row)
  claim row.strikes[to].time - row.strikes[from].time <= (to - from) * longest_gap(row)

  if from < to {
    gaps_add_up(row, from, to - 1)
    prove shortest_gap(row) <= gaps(row)[to - 1] <= longest_gap(row)
  }
}

// At any pace that the row bears out, two of its strikes nearly agree about when it started.
proof fn starts_agree(row: Row, pace_us: Int, a: Int, b: Int) {
  require 0 <= a < row.strikes.size and 0 <= b < row.strikes.size
  require shortest_gap(row) * 1000 <= pace_us <= longest_gap(row) * 1000
  claim (row.strikes[a].time - row.strikes[b].time) * 1000 - (a - b) * pace_us
    <= unevenness(row) * 1000

  gaps_add_up(row, min(a, b), max(a, b))
}

// Where a row lies and how fast it goes, judging by that row alone.
data Outline { number: RowNumber, middle_us: Int, pace_us: Int }

fn outline(row: Row) -> Outline {
  Beat { start_us, pace_us, .. } = beat_of(row, median(paces_within(row)))
  Outline {
    number: row.number,
    middle_us: start_us + pace_us * (row.strikes.size - 1) / 2,
    pace_us,
  }
}

fn usual_pause(outlines: [Outline], bell_count: Int) -> Int {
  var pauses = List<Int>()
  for at in 1..outlines.size {
    (before, row) = (outlines[at - 1], outlines[at])
    pace_us = (before.pace_us + row.pace_us) / 2
    if stroke_of(row.number) == :hand and row.number == before.number + 1 and pace_us > 0 {
      pauses.push((row.middle_us - before.middle_us) * 100 / pace_us - bell_count * 100)
    }
  }

  if pauses.is_empty() { customary_pause } else { max(median(pauses), 0) }
}

// The median of a row's own pace, the pace that led into it and the pace that led out. While the
// band is changing speed that's the row's own, and otherwise the other two outvote a stray bell.
fn steadied_pace(outlines: [Outline], at: Int, bell_count: Int, pause: Int) -> Int {
  row = outlines[at]

  // One neighbor alone would drag the first or last row of a band that's changing speed.
  before = outlines.get(at - 1) else return row.pace_us
  after = outlines.get(at + 1) else return row.pace_us
  median([
    pace_between(before, row, bell_count, pause),
    row.pace_us,
    pace_between(row, after, bell_count, pause),
  ])
}

// Any broken rows that lie between the two took their share of the time, and of the pauses.
fn pace_between(from: Outline, to: Outline, bell_count: Int, pause: Int) -> Int {
  handstrokes = (to.number + 1) / 2 - (from.number + 1) / 2
  hundredths = (to.number - from.number) * bell_count * 100 + handstrokes * pause
  (to.middle_us - from.middle_us) * 100 / hundredths
}
