// The counting behind the claims about a beat that most of the band keeps.
part of beat

// More than half of the strikes make more than a quarter of the pairs.
proof fn most_pairs(keeping: Int, all: Int) {
  require 2 * keeping > all >= 2
  claim 8 * (keeping * (keeping - 1) / 2) > all * (all - 1)
}

// The part of a steady beat that falls in one row.
spec fn row_beat(steady: SteadyBeat, number: RowNumber) -> Beat {
  Beat { start_us: steady.due(number, 0) * 1000, pace_us: steady.pace * 1000 }
}

spec fn is_well_kept(beat: Beat, times: [Instant]) -> Bool {
  is_kept(beat, times) and 2 * on_beat(beat, times, times.size) >= times.size + 2
}

spec fn keeps(steady: SteadyBeat, number: RowNumber, times: [Instant]) -> Bool {
  times.size == steady.bell_count and is_well_kept(row_beat(steady, number), times)
}

// Whether the outline is just where the steady beat has that row.
spec fn is_true_to(outline: Outline, steady: SteadyBeat) -> Bool {
  outline.pace_us == steady.pace * 1000
    and outline.lilt_us == 0
    and outline.middle_us
      == steady.due(outline.number, 0) * 1000 + steady.pace * 500 * (steady.bell_count - 1)
}

spec fn leads_into_handstroke(outlines: [Outline], at: Int) -> Bool {
  1 <= at < outlines.size
    and outlines[at].number % 2 == 1
    and outlines[at - 1].number == outlines[at].number - 1
}

proof fn span_is_true(steady: SteadyBeat, from: RowNumber, to: RowNumber) {
  claim (steady.due(to, 0) - steady.due(from, 0)) * 100
    == span(from, to, steady.bell_count, steady.pause) * steady.pace
}
