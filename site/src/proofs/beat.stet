// The lemmas behind the claims of beat.fit, and the spec functions that only its helpers need.
part of beat

// The time from one strike to a later one is the sum of the gaps between them.
proof fn gaps_add_up(times: [Instant], from: Int, to: Int) {
  require 0 <= from <= to < times.size
  claim times[to] - times[from] >= (to - from) * shortest_gap(times)
  claim times[to] - times[from] <= (to - from) * longest_gap(times)

  if from < to {
    gaps_add_up(times, from, to - 1)
    prove shortest_gap(times) <= gaps(times)[to - 1] <= longest_gap(times)
  }
}

// At any pace that the row bears out, two of its strikes nearly agree about when it started.
proof fn starts_agree(times: [Instant], pace_us: Int, a: Int, b: Int) {
  require 0 <= a < times.size and 0 <= b < times.size
  require shortest_gap(times) * 1000 <= pace_us <= longest_gap(times) * 1000
  claim (times[a] - times[b]) * 1000 - (a - b) * pace_us <= unevenness(times) * 1000

  gaps_add_up(times, min(a, b), max(a, b))
}

spec fn is_on(beat: Beat, times: [Instant], at: Int) -> Bool {
  0 <= at < times.size and times[at] * 1000 == beat.start_us + at * beat.pace_us
}

// How many of a row's strikes before this index fall exactly on an even beat.
spec fn count_on(beat: Beat, times: [Instant], end: Int) -> Int {
  range_list(0, end).count(at => is_on(beat, times, at))
}

// Whether the beat is an even one, which more than half of the row's strikes fall exactly on.
spec fn is_kept(beat: Beat, times: [Instant]) -> Bool {
  beat.bend == 0 and beat.change_us == 0 and 2 * count_on(beat, times, times.size) > times.size
}

// Whether a shape, which starts at 0, goes at the beat's pace all the way.
spec fn goes_like(shape: Beat, beat: Beat) -> Bool {
  shape.start_us == 0 and shape.pace_us == beat.pace_us and shape.change_us == 0
}

spec fn pairs_on(beat: Beat, times: [Instant], end: Int) -> Int {
  count_on(beat, times, end) * (count_on(beat, times, end) - 1) / 2
}

// More than half of the strikes make more than a quarter of the pairs.
proof fn most_pairs(keeping: Int, all: Int) {
  require 2 * keeping > all >= 2
  claim 8 * (keeping * (keeping - 1) / 2) > all * (all - 1)
}

spec fn is_well_kept(beat: Beat, times: [Instant]) -> Bool {
  is_kept(beat, times) and 2 * count_on(beat, times, times.size) >= times.size + 2
}

spec fn keeps(steady: SteadyBeat, number: RowNumber, times: [Instant]) -> Bool {
  times.size == steady.bell_count and is_well_kept(beat_in_row(steady, number), times)
}

// Whether the outline is just where the steady beat has that row.
spec fn is_true_to(outline: Outline, steady: SteadyBeat) -> Bool {
  outline.pace_us == steady.pace * 1000
    and outline.lilt_us == 0
    and not outline.is_after_stand
    and outline.middle_us
      == steady.due(outline.number, 0) * 1000 + steady.pace * 500 * (steady.bell_count - 1)
}

spec fn leads_into_handstroke(outlines: [Outline], at: Int) -> Bool {
  1 <= at < outlines.size
    and outlines[at].number % 2 == 1
    and outlines[at - 1].number == outlines[at].number - 1
}

proof fn span_is_true(steady: SteadyBeat, from: RowNumber, to: RowNumber) {
  claim (steady.due(to, 0) - steady.due(from, 0)) * 100
    == span(from, to, steady.bell_count, steady.pause) * steady.pace
}

// Whether all that's been measured so far is true to the steady beat.
spec fn are_steady(outlines: [Outline], steady: SteadyBeat, bell_count: Int, pause: Int) -> Bool {
  bell_count == steady.bell_count
    and pause == steady.pause
    and outlines.all(outline => is_true_to(outline, steady))
    and every later in 1..outlines.size { outlines[later - 1].number < outlines[later].number }
}

proof fn kept_with_or_without_leans(
  steady: SteadyBeat,
  row: Row,
  row_leans: [Int],
  rung: [Instant],
  unleaned: [Instant],
) {
  require steady.is_kept_in(row, row_leans)
  require rung.size == row.strikes.size and unleaned.size == row.strikes.size
  require every at, strike in row.strikes {
    rung[at] == strike.time and row_leans.get(at) == rung[at] - unleaned[at]
  }

  claim keeps(steady, row.number, rung) and keeps(steady, row.number, unleaned)
}
