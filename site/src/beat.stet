// Fits a moving beat to the band's own ringing.
//
// First each bell's usual lean is taken off its strikes, so that the beat doesn't give toward it.
// Then each complete row gets an even beat of its own, which sits where most of its bells struck.
// Its pace is steadied by the rows on either side, allowing for the band's lilt, so that a late
// lead can't tilt the beat toward itself, and it may bend once within the row. Last, the row as it
// was rung has to bear the beat out, which is why an evenly spaced row is faultless at any speed.
//
// `fit` gives those steps in order, and the parts in beat/ have the details. The only spec
// functions here are those that its claims need. The rest, and every lemma, are in
// proofs/beat.stet.
import ./leans
import ./lilts
import ./quartiles { common_is_between_quartiles, is_on_line, median, median_slope, quartiles }
import ./rows {
  Row, RowNumber, TouchRows, customary_pause, longest_touch_ms, nearest_ms, span, stroke_of,
}
import ./steady_beat { SteadyBeat }

part beat/one_row
part beat/outlines
part beat/pause
part beat/stands
part proofs/beat

// `beats` has one for each complete row, and `pause` is the band's usual one before a handstroke.
pub data Rhythm { pause: Int, beats: List<Beat> }

// A strike's time, in milliseconds. Taking off its lean can move it outside the touch, and in a
// file of wild times far outside.
pub type Instant = Int where -10_000 * longest_touch_ms <= it <= 10_000 * longest_touch_ms

pub fn fit(touch_rows: TouchRows) -> Rhythm {
  require touch_rows.bells.size >= 2
  claim result.beats.size == touch_rows.complete.size
  claim every at, row in touch_rows.complete { is_fair(result.beats[at], times_of(row)) }

  // Who takes the blame: a steady beat that most of the band keeps is the one that's fitted. The
  // first and last rows are left out, since stray bells there can pass for a change of speed.
  claim every steady: SteadyBeat {
    if steady.is_kept(touch_rows.complete, leans.measure(touch_rows.complete)) {
      result.pause == steady.pause and every at in 1..touch_rows.complete.size - 1 {
        result.beats[at] == beat_in_row(steady, touch_rows.complete[at].number)
      }
    }
  }

  usual = leans.measure(touch_rows.complete)
  unleaned =
    List.filled_by(usual.size, at => without_leans(times_of(touch_rows.complete[at]), usual[at]))
  prove every steady: SteadyBeat {
    if steady.is_kept(touch_rows.complete, usual) {
      every at, row in touch_rows.complete {
        keeps(steady, row.number, unleaned[at]) and keeps(steady, row.number, times_of(row))
      }
    }
  } by {
    prove every at, row in touch_rows.complete {
      keeps(steady, row.number, unleaned[at]) and keeps(steady, row.number, times_of(row))
    } by {
      kept_with_or_without_leans(steady, row, usual[at], times_of(row), unleaned[at])
    }
  }

  unparted = outlines_of(touch_rows.complete, unleaned)
  pause = usual_pause(unparted, touch_rows.bells.size)
  outlines = parted_at_stands(unparted, touch_rows.bells.size, pause)
  prove every steady: SteadyBeat {
    if steady.is_kept(touch_rows.complete, usual) {
      are_steady(outlines, steady, touch_rows.bells.size, pause)
    }
  }

  even = List.filled_by(outlines.size, at => {
    has_leans = usual[at].any(lean => lean != 0)
    even_beat(unleaned[at], outlines, at, touch_rows.bells.size, pause, has_leans)
  })

  prove every steady: SteadyBeat {
    if steady.is_kept(touch_rows.complete, usual) {
      every at, row in touch_rows.complete { even[at] == beat_in_row(steady, row.number) }
    }
  }

  beats = List.filled_by(touch_rows.complete.size, at => {
    borne_out(bent_beat(unleaned[at], even, outlines, at), times_of(touch_rows.complete[at]))
  })

  Rhythm { pause, beats }
}

// The beat of the row at `at`, before it's allowed to bend.
fn even_beat(
  times: [Instant],
  outlines: [Outline],
  at: Int,
  bell_count: Int,
  pause: Int,
  has_leans: Bool,
) -> Beat {
  claim every steady: SteadyBeat {
    if are_steady(outlines, steady, bell_count, pause)
        and keeps(steady, outlines[at].number, times) {
      result == beat_in_row(steady, outlines[at].number)
    }
  }

  steadied = beat_of(times, steadied_pace(outlines, at, bell_count, pause, has_leans))
  (is_first, is_last) = (starts_stretch(outlines, at), ends_stretch(outlines, at))
  if is_first == is_last { return steadied }
  neighbor = outlines[if is_first { at + 1 } else { at - 1 }]
  settled(steadied, times, neighbor.pace_us - neighbor.lilt_us + outlines[at].lilt_us)
}

// The even beat of the row at `at`, bent if need be from the pace before it to the pace after.
fn bent_beat(times: [Instant], even: [Beat], outlines: [Outline], at: Int) -> Beat {
  claim if 0 < at < even.size - 1
      and is_kept(even[at], times)
      and even.all(beat => beat.pace_us == even[at].pace_us)
      and outlines.size == even.size
      and outlines.all(outline => outline.lilt_us == 0 and not outline.is_after_stand) {
    result == even[at]
  }

  before = if starts_stretch(outlines, at) {
    pace_at_end(times.first_items(3), even[at])
  } else {
    pace_beside(even, outlines, at, at - 1)
  }

  after = if ends_stretch(outlines, at) {
    pace_at_end(times.last_items(3), even[at])
  } else {
    pace_beside(even, outlines, at, at + 1)
  }

  bent_to_fit(even[at], times, before, after)
}

// The pace that the row at `beside` would have had at the stroke of the row at `at`.
fn pace_beside(even: [Beat], outlines: [Outline], at: Int, beside: Int) -> Int {
  even[beside].pace_us - outlines[beside].lilt_us + outlines[at].lilt_us
}

// A stretch's first and last rows lack a neighbor, so the strikes at that end stand in for it. It
// takes two gaps to outvote the row's even beat, since one alone may be a stray bell.
fn pace_at_end(times: [Instant], even: Beat) -> Int {
  gaps_us = List.filled_by(times.size - 1, at => (times[at + 1] - times[at]) * 1000)
  median(gaps_us + [even.pace_us])
}

pub fn times_of(row: Row) -> List<Instant> {
  claim result.size == row.strikes.size
  claim every at, strike in row.strikes { result[at] == strike.time }

  row.strikes.map(strike => strike.time)
}

// When each bell would have struck without its lean.
fn without_leans(times: [Instant], row_leans: [Int]) -> List<Instant> {
  List.filled_by(times.size, at => times[at] - row_leans[at])
}

spec fn gaps(times: [Instant]) -> [Int] {
  range_list(1, times.size).map(at => times[at] - times[at - 1])
}

spec fn shortest_gap(times: [Instant]) -> Int { gaps(times).min() else 0 }
spec fn longest_gap(times: [Instant]) -> Int { gaps(times).max() else 0 }

// The most that a row's own unevenness can account for, in milliseconds. It's zero for an evenly
// spaced row, whatever its speed.
pub spec fn unevenness(times: [Instant]) -> Int {
  (times.size - 1) * (longest_gap(times) - shortest_gap(times))
}

pub spec fn is_fair(beat: Beat, times: [Instant]) -> Bool {
  every at, time in times { (time - beat.due(at)).abs() <= unevenness(times) }
}

// The part of a steady beat that falls in one row.
pub spec fn beat_in_row(steady: SteadyBeat, number: RowNumber) -> Beat {
  Beat { start_us: steady.due(number, 0) * 1000, pace_us: steady.pace * 1000 }
}
