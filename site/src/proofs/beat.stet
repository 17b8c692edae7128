// The counting behind the claims about a beat that most of the band keeps.
part of beat

// More than half of the strikes make more than a quarter of the pairs.
proof fn most_pairs(keeping: Int, all: Int) {
  require 2 * keeping > all >= 2
  claim 8 * (keeping * (keeping - 1) / 2) > all * (all - 1)
}

spec fn is_well_kept(beat: Beat, times: [Instant]) -> Bool {
  is_kept(beat, times) and 2 * on_beat(beat, times, times.size) >= times.size + 2
}

spec fn keeps(steady: SteadyBeat, number: RowNumber, times: [Instant]) -> Bool {
  times.size == steady.bell_count and is_well_kept(beat_in_row(steady, number), times)
}

// Whether the outline is just where the steady beat has that row.
spec fn is_true_to(outline: Outline, steady: SteadyBeat) -> Bool {
  outline.pace_us == steady.pace * 1000
    and outline.lilt_us == 0
    and not outline.is_after_stand
    and outline.middle_us
      == steady.due(outline.number, 0) * 1000 + steady.pace * 500 * (steady.bell_count - 1)
}

spec fn leads_into_handstroke(outlines: [Outline], at: Int) -> Bool {
  1 <= at < outlines.size
    and outlines[at].number % 2 == 1
    and outlines[at - 1].number == outlines[at].number - 1
}

proof fn span_is_true(steady: SteadyBeat, from: RowNumber, to: RowNumber) {
  claim (steady.due(to, 0) - steady.due(from, 0)) * 100
    == span(from, to, steady.bell_count, steady.pause) * steady.pace
}

// Whether all that's been measured so far is true to the steady beat.
spec fn are_steady(outlines: [Outline], steady: SteadyBeat, bell_count: Int, pause: Int) -> Bool {
  bell_count == steady.bell_count
    and pause == steady.pause
    and outlines.all(outline => is_true_to(outline, steady))
    and every later in 1..outlines.size { outlines[later - 1].number < outlines[later].number }
}

proof fn kept_with_or_without_leans(
  steady: SteadyBeat,
  row: Row,
  row_leans: [Int],
  rung: [Instant],
  unleaned: [Instant],
) {
  require steady.is_kept_in(row, row_leans)
  require rung.size == row.strikes.size and unleaned.size == row.strikes.size
  require every at, strike in row.strikes {
    rung[at] == strike.time and row_leans.get(at) == rung[at] - unleaned[at]
  }

  claim keeps(steady, row.number, rung) and keeps(steady, row.number, unleaned)
}
