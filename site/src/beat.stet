// Fits a moving beat to the band's own ringing.
//
// First each bell's usual lean is taken off its strikes, so that the beat doesn't give toward it.
// Then each complete row gets an even beat of its own, which sits where most of its bells struck.
// Its pace is steadied by the rows on either side, allowing for the band's lilt, so that a late
// lead can't tilt the beat toward itself, and it may bend once within the row. Last, the row as it
// was rung has to bear the beat out, which is why an evenly spaced row is faultless at any speed.
import ./leans
import ./lilts
import ./quartiles { common_is_between_quartiles, is_on_line, median, median_slope, quartiles }
import ./rows {
  Practice, Row, RowNumber, customary_pause, longest_practice_ms, nearest_ms, span, stroke_of,
}
import ./steady_beat { SteadyBeat }

part proofs/beat

// When a row's first bell is due, and the time from each bell to the next. If the band changed
// speed within the row, `change_us` is added to each gap after the bell whose index is `bend`.
// These are in microseconds, so that rounding doesn't build up along the row.
pub data Beat { start_us: Int, pace_us: Int, bend: Int = 0, change_us: Int = 0 }

fn Beat.due_us(self, index: Int) -> Int {
  @start_us + index * @pace_us + max(index - @bend, 0) * @change_us
}

// When the bell with this index in the row is due, to the nearest millisecond.
pub fn Beat.due(self, index: Int) -> Int { nearest_ms(@due_us(index)) }

pub fn Beat.mean_pace_us(self, bell_count: Int) -> Int {
  require bell_count >= 2

  (@due_us(bell_count - 1) - @start_us) / (bell_count - 1)
}

// `beats` has one for each complete row, and `pause` is the band's usual one before a handstroke.
pub data Rhythm { pause: Int, beats: List<Beat> }

// A strike's time, in milliseconds. Taking off its lean can move it outside the practice, and in a
// file of wild times far outside.
pub type Instant = Int where -10_000 * longest_practice_ms <= it <= 10_000 * longest_practice_ms

pub fn times_of(row: Row) -> List<Instant> {
  claim result.size == row.strikes.size
  claim every at, strike in row.strikes { result[at] == strike.time }

  row.strikes.map(strike => strike.time)
}

spec fn gaps(times: [Instant]) -> [Int] {
  range_list(1, times.size).map(at => times[at] - times[at - 1])
}

spec fn shortest_gap(times: [Instant]) -> Int { gaps(times).min() else 0 }
spec fn longest_gap(times: [Instant]) -> Int { gaps(times).max() else 0 }

// The most that a row's own unevenness can account for, in milliseconds. It's zero for an evenly
// spaced row, whatever its speed.
pub spec fn unevenness(times: [Instant]) -> Int {
  (times.size - 1) * (longest_gap(times) - shortest_gap(times))
}

pub spec fn is_fair(beat: Beat, times: [Instant]) -> Bool {
  every at, time in times { (time - beat.due(at)).abs() <= unevenness(times) }
}

pub spec fn is_on(beat: Beat, times: [Instant], at: Int) -> Bool {
  0 <= at < times.size and times[at] * 1000 == beat.start_us + at * beat.pace_us
}

// How many of a row's strikes before this index fall exactly on an even beat.
pub spec fn on_beat(beat: Beat, times: [Instant], end: Int) -> Int {
  range_list(0, end).count(at => is_on(beat, times, at))
}

// Whether the beat is an even one, which more than half of the row's strikes fall exactly on.
pub spec fn is_kept(beat: Beat, times: [Instant]) -> Bool {
  beat.bend == 0 and beat.change_us == 0 and 2 * on_beat(beat, times, times.size) > times.size
}

// Whether a shape, which starts at 0, goes at the beat's pace all the way.
spec fn goes_like(shape: Beat, beat: Beat) -> Bool {
  shape.start_us == 0 and shape.pace_us == beat.pace_us and shape.change_us == 0
}

spec fn pairs_on_beat(beat: Beat, times: [Instant], end: Int) -> Int {
  on_beat(beat, times, end) * (on_beat(beat, times, end) - 1) / 2
}

// The part of a steady beat that falls in one row.
pub spec fn beat_in_row(steady: SteadyBeat, number: RowNumber) -> Beat {
  Beat { start_us: steady.due(number, 0) * 1000, pace_us: steady.pace * 1000 }
}

pub fn fit(practice: Practice) -> Rhythm {
  require practice.bells.size >= 2
  claim result.beats.size == practice.complete.size
  claim every at, row in practice.complete { is_fair(result.beats[at], times_of(row)) }

  // Who takes the blame: a steady beat that most of the band keeps is the one that's fitted. The
  // first and last rows are left out, since stray bells there can pass for a change of speed.
  claim every steady: SteadyBeat {
    if steady.is_kept(practice.complete, leans.measure(practice.complete)) {
      result.pause == steady.pause and every at in 1..practice.complete.size - 1 {
        result.beats[at] == beat_in_row(steady, practice.complete[at].number)
      }
    }
  }

  usual = leans.measure(practice.complete)
  unleaned =
    List.filled_by(usual.size, at => without_leans(times_of(practice.complete[at]), usual[at]))
  prove every steady: SteadyBeat {
    if steady.is_kept(practice.complete, usual) {
      every at, row in practice.complete {
        keeps(steady, row.number, unleaned[at]) and keeps(steady, row.number, times_of(row))
      }
    }
  } by {
    prove every at, row in practice.complete {
      keeps(steady, row.number, unleaned[at]) and keeps(steady, row.number, times_of(row))
    } by {
      kept_with_or_without_leans(steady, row, usual[at], times_of(row), unleaned[at])
    }
  }

  unparted = outlines_of(practice.complete, unleaned)
  pause = usual_pause(unparted, practice.bells.size)
  outlines = parted_at_stands(unparted, practice.bells.size, pause)
  prove every steady: SteadyBeat {
    if steady.is_kept(practice.complete, usual) {
      are_steady(outlines, steady, practice.bells.size, pause)
    }
  }

  even = List.filled_by(outlines.size, at => {
    has_leans = usual[at].any(lean => lean != 0)
    even_beat(unleaned[at], outlines, at, practice.bells.size, pause, has_leans)
  })

  prove every steady: SteadyBeat {
    if steady.is_kept(practice.complete, usual) {
      every at, row in practice.complete { even[at] == beat_in_row(steady, row.number) }
    }
  }

  beats = List.filled_by(practice.complete.size, at => {
    borne_out(bent_beat(unleaned[at], even, outlines, at), times_of(practice.complete[at]))
  })

  Rhythm { pause, beats }
}

// The beat of the row at `at`, before it's allowed to bend.
fn even_beat(
  times: [Instant],
  outlines: [Outline],
  at: Int,
  bell_count: Int,
  pause: Int,
  has_leans: Bool,
) -> Beat {
  claim every steady: SteadyBeat {
    if are_steady(outlines, steady, bell_count, pause)
        and keeps(steady, outlines[at].number, times) {
      result == beat_in_row(steady, outlines[at].number)
    }
  }

  steadied = beat_of(times, steadied_pace(outlines, at, bell_count, pause, has_leans))
  (is_first, is_last) = (starts_touch(outlines, at), ends_touch(outlines, at))
  if is_first == is_last { return steadied }
  neighbor = outlines[if is_first { at + 1 } else { at - 1 }]
  settled(steadied, times, neighbor.pace_us - neighbor.lilt_us + outlines[at].lilt_us)
}

// The even beat of the row at `at`, bent if need be from the pace before it to the pace after.
fn bent_beat(times: [Instant], even: [Beat], outlines: [Outline], at: Int) -> Beat {
  claim if 0 < at < even.size - 1
      and is_kept(even[at], times)
      and even.all(beat => beat.pace_us == even[at].pace_us)
      and outlines.size == even.size
      and outlines.all(outline => outline.lilt_us == 0 and not outline.is_after_stand) {
    result == even[at]
  }

  before = if starts_touch(outlines, at) {
    pace_at_end(times.first_items(3), even[at])
  } else {
    pace_beside(even, outlines, at, at - 1)
  }

  after = if ends_touch(outlines, at) {
    pace_at_end(times.last_items(3), even[at])
  } else {
    pace_beside(even, outlines, at, at + 1)
  }

  bent_to_fit(even[at], times, before, after)
}

// When each bell would have struck without its lean.
fn without_leans(times: [Instant], row_leans: [Int]) -> List<Instant> {
  List.filled_by(times.size, at => times[at] - row_leans[at])
}

// A bell doesn't lean in every row. So if allowing for the leans finds more fault with a row than
// its own gaps can account for, it gets the beat of its times as they were rung.
fn borne_out(beat: Beat, times: [Instant]) -> Beat {
  require times.size >= 2
  claim is_fair(result, times)
  claim if is_kept(beat, times) { result == beat }

  gap_sizes = List.filled_by(times.size - 1, at => times[at + 1] - times[at])
  (some(shortest), some(longest)) = (gap_sizes.min(), gap_sizes.max()) else panic("it has gaps")
  most = gap_sizes.size * (longest - shortest)
  prove gap_sizes == gaps(times)
  if misses(beat, times).all(miss => miss <= most) { beat } else { beat_of(times, beat.pace_us) }
}

// The beat for a row, at the nearest pace to the suggested one that the row itself bears out.
fn beat_of(times: [Instant], suggested_pace_us: Int) -> Beat {
  require times.size >= 2
  claim is_fair(result, times)
  claim every kept: Beat {
    if is_kept(kept, times) and kept.pace_us == suggested_pace_us { result == kept }
  }

  paces = paces_within(times)
  likely = quartiles(paces)
  prove every kept: Beat {
    if is_kept(kept, times) { likely.low <= kept.pace_us <= likely.high }
  } by {
    most_pairs(on_beat(kept, times, times.size), times.size)
    common_is_between_quartiles(paces, likely, kept.pace_us)
  }

  pace_us = suggested_pace_us.clamp(likely.low, likely.high)
  starts = starts_for(Beat { start_us: 0, pace_us }, times)
  prove every a in 0..starts.size {
    every b in 0..starts.size { starts[a] - starts[b] <= unevenness(times) * 1000 }
  } by {
    starts_agree(times, pace_us, a, b)
  }

  Beat { start_us: median(starts), pace_us }
}

// Two stray bells can nearly line up with a third, and a touch's first or last row has too few
// neighbors to outvote them. So it takes the pace of the row beside it, if most of its bells fit
// that twice as well and its own isn't perfect.
fn settled(own: Beat, times: [Instant], neighbor_pace_us: Int) -> Beat {
  claim if is_kept(own, times) and own.pace_us == neighbor_pace_us { result == own }

  if misses(own, times).sum() == 0 { return own }
  other = placed(Beat { start_us: 0, pace_us: neighbor_pace_us }, times)
  if 2 * median(misses(other, times)) <= median(misses(own, times)) { other } else { own }
}

// A band may change speed partway through a row. So this tries beats that begin at the pace of the
// row before and end at that of the row after, and takes one only if it fits better than `even`.
fn bent_to_fit(even: Beat, times: [Instant], pace_before_us: Int, pace_after_us: Int) -> Beat {
  require times.size >= 2
  claim if is_fair(even, times) { is_fair(result, times) }
  claim if is_kept(even, times)
      and pace_before_us == even.pace_us
      and pace_after_us == even.pace_us {
    result == even
  }

  change_us = pace_after_us - pace_before_us
  bends = List.filled_by(times.size - 2, at => at + 1)
  all_the_way = best_fit(even, times, bends.map(bend => Beat {
    start_us: 0,
    pace_us: pace_before_us,
    bend,
    change_us,
  }))

  // If the rows beside this one changed speed too, it makes only part of the change between them.
  // Such a beat could also give toward a stray bell. So it's tried only if the change could explain
  // every miss, and it has to fit a third better.
  missed = misses(all_the_way, times)
  if missed.any(miss => miss * 1000 > change_us.abs() * times.size) { return all_the_way }
  prove if change_us == 0 { missed.sum() == 0 }
  part_way = best_fit(
    even,
    times,
    bends.map(bend => bent_part_way(times, bend, pace_before_us, pace_after_us)),
  )
  if 3 * misses(part_way, times).sum() < 2 * missed.sum() { part_way } else { all_the_way }
}

// The row's own pace on each side of the bend, as far as those lie on the way from the pace before
// to the pace after.
fn bent_part_way(times: [Instant], bend: Int, pace_before_us: Int, pace_after_us: Int) -> Beat {
  last = times.size - 1
  first_us = median([pace_before_us, (times[bend] - times[0]) * 1000 / bend, pace_after_us])
  second_us = median([first_us, (times[last] - times[bend]) * 1000 / (last - bend), pace_after_us])
  Beat { start_us: 0, pace_us: first_us, bend, change_us: second_us - first_us }
}

// Whichever of `even` and these shapes misses least in all, without adding to the worst miss.
fn best_fit(even: Beat, times: [Instant], shapes: [Beat]) -> Beat {
  require times.size >= 2
  claim if is_fair(even, times) { is_fair(result, times) }
  claim if is_kept(even, times) and shapes.all(shape => goes_like(shape, even)) { result == even }

  missed_evenly = misses(even, times)
  worst = missed_evenly.max() else panic("the row has strikes")
  var best = even, least_total = missed_evenly.sum()
  for shape in shapes {
    bent = placed(shape, times)
    missed = misses(bent, times)
    prove if is_kept(even, times) and goes_like(shape, even) { missed == missed_evenly }
    if missed.all(miss => miss <= worst) and missed.sum() < least_total {
      (best, least_total) = (bent, missed.sum())
    }
  }

  best
}

// The pace that the row at `beside` would have had at the stroke of the row at `at`.
fn pace_beside(even: [Beat], outlines: [Outline], at: Int, beside: Int) -> Int {
  even[beside].pace_us - outlines[beside].lilt_us + outlines[at].lilt_us
}

// A touch's first and last rows lack a neighbor, so the strikes at that end stand in for it. It
// takes two gaps to outvote the row's even beat, since one alone may be a stray bell.
fn pace_at_end(times: [Instant], even: Beat) -> Int {
  gaps_us = List.filled_by(times.size - 1, at => (times[at + 1] - times[at]) * 1000)
  median(gaps_us + [even.pace_us])
}

// How far each strike is from the beat, in either direction.
fn misses(beat: Beat, times: [Instant]) -> List<Int> {
  List.filled_by(times.size, at => (times[at] - beat.due(at)).abs())
}

// A beat of this shape, which starts at 0, moved to where most of the row's bells struck.
fn placed(shape: Beat, times: [Instant]) -> Beat {
  claim every kept: Beat {
    if is_kept(kept, times) and goes_like(shape, kept) {
      result == Beat { ..kept, bend: shape.bend }
    }
  }

  Beat { ..shape, start_us: median(starts_for(shape, times)) }
}

// For each strike, the start that would put it exactly on a beat of this shape, which starts at 0.
fn starts_for(shape: Beat, times: [Instant]) -> List<Int> {
  claim every kept: Beat {
    if goes_like(shape, kept) {
      result.count(start => start == kept.start_us) == on_beat(kept, times, times.size)
    }
  }

  List.filled_by(times.size, at => times[at] * 1000 - shape.due_us(at))
}

// The pace from each strike in a row to each later one.
fn paces_within(times: [Instant]) -> List<Int> {
  claim times.size < 2 or not result.is_empty()
  claim every pace in result {
    shortest_gap(times) * 1000 <= pace <= longest_gap(times) * 1000
  }

  // Any two strikes that are on one beat give its pace.
  claim result.size * 2 == times.size * (times.size - 1)
  claim every beat: Beat {
    result.count(pace => pace == beat.pace_us) >= pairs_on_beat(beat, times, times.size)
  }

  var paces = List<Int>()
  for to in 1..times.size {
    invariant paces.size * 2 == to * (to - 1)
    invariant every beat: Beat {
      paces.count(pace => pace == beat.pace_us) >= pairs_on_beat(beat, times, to)
    }

    for from in 0..to {
      invariant paces.size * 2 == to * (to - 1) + from * 2
      invariant every beat: Beat {
        paces.count(pace => pace == beat.pace_us)
          >= pairs_on_beat(beat, times, to)
            + (if is_on(beat, times, to) { on_beat(beat, times, from) } else { 0 })
      }

      proof gaps_add_up(times, from, to)
      paces.push((times[to] - times[from]) * 1000 / (to - from))
    }
  }

  paces
}

// The time from one strike to a later one is the sum of the gaps between them.
proof fn gaps_add_up(times: [Instant], from: Int, to: Int) {
  require 0 <= from <= to < times.size
  claim times[to] - times[from] >= (to - from) * shortest_gap(times)
  claim times[to] - times[from] <= (to - from) * longest_gap(times)

  if from < to {
    gaps_add_up(times, from, to - 1)
    prove shortest_gap(times) <= gaps(times)[to - 1] <= longest_gap(times)
  }
}

// At any pace that the row bears out, two of its strikes nearly agree about when it started.
proof fn starts_agree(times: [Instant], pace_us: Int, a: Int, b: Int) {
  require 0 <= a < times.size and 0 <= b < times.size
  require shortest_gap(times) * 1000 <= pace_us <= longest_gap(times) * 1000
  claim (times[a] - times[b]) * 1000 - (a - b) * pace_us <= unevenness(times) * 1000

  gaps_add_up(times, min(a, b), max(a, b))
}

// Where a row lies and how fast it goes, judging by that row alone. `lilt_us` is the part of its
// pace that the band adds at that stroke, and takes off at the other.
data Outline {
  number: RowNumber,
  middle_us: Int,
  pace_us: Int,
  lilt_us: Int = 0,
  is_after_stand: Bool = false,
}

// A touch is a spell of ringing with no stand in it.
fn starts_touch(outlines: [Outline], at: Int) -> Bool { at == 0 or outlines[at].is_after_stand }

fn ends_touch(outlines: [Outline], at: Int) -> Bool {
  at == outlines.size - 1 or outlines[at + 1].is_after_stand
}

// The band stood if it took over twice as long to reach a row as its pace and pause account for.
// The pace before a stand says nothing of the pace after it.
fn parted_at_stands(outlines: [Outline], bell_count: Int, pause: Int) -> List<Outline> {
  claim result.size == outlines.size
  claim every steady: SteadyBeat {
    if are_steady(outlines, steady, bell_count, pause) { result == outlines }
  }

  List.filled_by(outlines.size, at => {
    row = outlines[at]
    before = outlines.get(at - 1) else return row
    slower_us = max(before.pace_us, row.pace_us)
    Outline { ..row, is_after_stand: pace_between(before, row, bell_count, pause) > 2 * slower_us }
  })
}

fn outlines_of(complete: [Row], unleaned: [List<Instant>]) -> List<Outline> {
  claim result.size == complete.size
  claim every at, row in complete { result[at].number == row.number }
  claim every steady: SteadyBeat {
    if unleaned.size == complete.size
        and every at, row in complete { keeps(steady, row.number, unleaned[at]) } {
      every outline in result { is_true_to(outline, steady) }
    }
  }

  paces_us = unleaned.map(times => own_pace(times))
  lilts_us = lilts.measure(complete, paces_us)
  List.filled_by(complete.size, at => {
    outline_of(complete[at].number, unleaned[at], paces_us[at], lilts_us[at])
  })
}

fn own_pace(times: [Instant]) -> Int {
  claim every kept: Beat {
    if is_well_kept(kept, times) { result == kept.pace_us }
  }

  points = List.filled_by(times.size, at => (at, times[at] * 1000))
  prove every kept: Beat {
    points.count(point => is_on_line(point, kept.start_us, kept.pace_us))
      == on_beat(kept, times, times.size)
  }

  median_slope(points)
}

fn outline_of(number: RowNumber, times: [Instant], pace_us: Int, lilt_us: Int) -> Outline {
  claim result.number == number
  claim every steady: SteadyBeat {
    if keeps(steady, number, times) and pace_us == steady.pace * 1000 and lilt_us == 0 {
      is_true_to(result, steady)
    }
  }

  start_us = placed(Beat { start_us: 0, pace_us }, times).start_us
  Outline { number, middle_us: start_us + pace_us * (times.size - 1) / 2, pace_us, lilt_us }
}

// The pause is counted in the beats of the handstroke that it leads into.
fn usual_pause(outlines: [Outline], bell_count: Int) -> Int {
  claim every steady: SteadyBeat {
    if bell_count == steady.bell_count
        and outlines.all(outline => is_true_to(outline, steady))
        and (steady.pause == 100
          or any at in 1..outlines.size { leads_into_handstroke(outlines, at) }) {
      result == steady.pause
    }
  }

  var pauses = List<Int>()
  for at in 1..outlines.size {
    invariant every steady: SteadyBeat {
      if bell_count == steady.bell_count and outlines.all(outline => is_true_to(outline, steady)) {
        pauses.count(pause => pause == steady.pause) == pauses.size and every earlier in 1..at {
          if leads_into_handstroke(outlines, earlier) { pauses.size > 0 }
        }
      }
    }

    (before, row) = (outlines[at - 1], outlines[at])
    pace_us = (before.pace_us + row.pace_us) / 2
    beat_us = pace_us + row.lilt_us
    if stroke_of(row.number) == :hand and row.number == before.number + 1 and beat_us > 0 {
      gap_us = row.middle_us - before.middle_us - (bell_count - 1) * pace_us
      pauses.push(gap_us * 100 / beat_us - 100)
    }
  }

  if pauses.is_empty() { customary_pause } else { max(median(pauses), 0) }
}

// The median of a row's own pace, the pace that led into it and the pace that led out. While the
// band is changing speed that's the row's own, and otherwise the other two outvote a stray bell.
fn steadied_pace(
  outlines: [Outline],
  at: Int,
  bell_count: Int,
  pause: Int,
  has_leans: Bool,
) -> Int {
  claim every steady: SteadyBeat {
    if are_steady(outlines, steady, bell_count, pause) { result == steady.pace * 1000 }
  }

  row = outlines[at]

  // One neighbor alone would drag the first or last row of a band that's changing speed.
  if starts_touch(outlines, at) or ends_touch(outlines, at) { return row.pace_us }
  (before, after) = (outlines[at - 1], outlines[at + 1])

  // With the other stroke broken on both sides, there's no telling its share of the time. So the
  // rows' own paces are used, unless they'd just bring back any error in a lean.
  is_alone = [before, after].all(other => stroke_of(other.number) == stroke_of(row.number))
  if is_alone and not has_leans { return median([before.pace_us, row.pace_us, after.pace_us]) }

  median([
    pace_between(before, row, bell_count, pause) + row.lilt_us,
    row.pace_us,
    pace_between(row, after, bell_count, pause) + row.lilt_us,
  ])
}

// The mean of the two strokes' paces, from the middle of one row to the middle of a later one.
fn pace_between(from: Outline, to: Outline, bell_count: Int, pause: Int) -> Int {
  claim every steady: SteadyBeat {
    if bell_count == steady.bell_count
        and pause == steady.pause
        and from.number < to.number
        and is_true_to(from, steady)
        and is_true_to(to, steady) {
      result == steady.pace * 1000
    }
  } by {
    span_is_true(steady, from.number, to.number)
  }

  // The strokes' lilts cancel, except in the pauses and in a gap that leads into the other stroke.
  hand_lilt_us = if stroke_of(to.number) == :hand { to.lilt_us } else { -to.lilt_us }
  more_at_hand = span(from.number, to.number, 0, pause) + 100 * (to.number % 2 - from.number % 2)
  without_lilt = i128(to.middle_us - from.middle_us) * 100 - i128(more_at_hand) * hand_lilt_us
  Int(without_lilt / span(from.number, to.number, bell_count, pause))
}
