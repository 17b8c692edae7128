// Each row in outline, by which its neighbors steady its pace.
part of beat

// Where a row lies and how fast it goes, judging by that row alone. `lilt_us` is the part of its
// pace that the band adds at that stroke, and takes off at the other.
data Outline {
  number: RowNumber,
  middle_us: Int,
  pace_us: Int,
  lilt_us: Int = 0,
  is_after_stand: Bool = false,
}

fn outlines_of(complete: [Row], unleaned: [List<Instant>]) -> List<Outline> {
  claim result.size == complete.size
  claim every at, row in complete { result[at].number == row.number }
  claim every steady: SteadyBeat {
    if unleaned.size == complete.size
        and every at, row in complete { keeps(steady, row.number, unleaned[at]) } {
      every outline in result { is_true_to(outline, steady) }
    }
  }

  paces_us = unleaned.map(times => own_pace(times))
  lilts_us = lilts.measure(complete, paces_us)
  List.filled_by(complete.size, at => {
    outline_of(complete[at].number, unleaned[at], paces_us[at], lilts_us[at])
  })
}

fn own_pace(times: [Instant]) -> Int {
  claim every kept: Beat {
    if is_well_kept(kept, times) { result == kept.pace_us }
  }

  points = List.filled_by(times.size, at => (at, times[at] * 1000))
  prove every kept: Beat {
    points.count(point => is_on_line(point, kept.start_us, kept.pace_us))
      == count_on(kept, times, times.size)
  }

  median_slope(points)
}

fn outline_of(number: RowNumber, times: [Instant], pace_us: Int, lilt_us: Int) -> Outline {
  claim result.number == number
  claim every steady: SteadyBeat {
    if keeps(steady, number, times) and pace_us == steady.pace * 1000 and lilt_us == 0 {
      is_true_to(result, steady)
    }
  }

  start_us = placed(Beat { start_us: 0, pace_us }, times).start_us
  Outline { number, middle_us: start_us + pace_us * (times.size - 1) / 2, pace_us, lilt_us }
}

// The median of a row's own pace, the pace that led into it and the pace that led out. While the
// band is changing speed that's the row's own, and otherwise the other two outvote a stray bell.
fn steadied_pace(
  outlines: [Outline],
  at: Int,
  bell_count: Int,
  pause: Int,
  has_leans: Bool,
) -> Int {
  claim every steady: SteadyBeat {
    if are_steady(outlines, steady, bell_count, pause) { result == steady.pace * 1000 }
  }

  row = outlines[at]

  // One neighbor alone would drag the first or last row of a band that's changing speed.
  if starts_stretch(outlines, at) or ends_stretch(outlines, at) { return row.pace_us }
  (before, after) = (outlines[at - 1], outlines[at + 1])

  // With the other stroke broken on both sides, there's no telling its share of the time. So the
  // rows' own paces are used, unless they'd just bring back any error in a lean.
  is_alone = [before, after].all(other => stroke_of(other.number) == stroke_of(row.number))
  if is_alone and not has_leans { return median([before.pace_us, row.pace_us, after.pace_us]) }

  median([
    pace_between(before, row, bell_count, pause) + row.lilt_us,
    row.pace_us,
    pace_between(row, after, bell_count, pause) + row.lilt_us,
  ])
}

// The mean of the two strokes' paces, from the middle of one row to the middle of a later one.
fn pace_between(from: Outline, to: Outline, bell_count: Int, pause: Int) -> Int {
  claim every steady: SteadyBeat {
    if bell_count == steady.bell_count
        and pause == steady.pause
        and from.number < to.number
        and is_true_to(from, steady)
        and is_true_to(to, steady) {
      result == steady.pace * 1000
    }
  } by {
    span_is_true(steady, from.number, to.number)
  }

  // The strokes' lilts cancel, except in the pauses and in a gap that leads into the other stroke.
  hand_lilt_us = if stroke_of(to.number) == :hand { to.lilt_us } else { -to.lilt_us }
  more_at_hand = span(from.number, to.number, 0, pause) + 100 * (to.number % 2 - from.number % 2)
  without_lilt = i128(to.middle_us - from.middle_us) * 100 - i128(more_at_hand) * hand_lilt_us
  Int(without_lilt / span(from.number, to.number, bell_count, pause))
}
