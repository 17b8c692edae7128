// One row's own beat, and how it's fitted to that row's times.
part of beat

// When a row's first bell is due, and the time from each bell to the next. If the band changed
// speed within the row, `change_us` is added to each gap after the bell whose index is `bend`.
// These are in microseconds, so that rounding doesn't build up along the row.
pub data Beat { start_us: Int, pace_us: Int, bend: Int = 0, change_us: Int = 0 }

fn Beat.due_us(self, index: Int) -> Int {
  @start_us + index * @pace_us + max(index - @bend, 0) * @change_us
}

// When the bell with this index in the row is due, to the nearest millisecond.
pub fn Beat.due(self, index: Int) -> Int { nearest_ms(@due_us(index)) }

pub fn Beat.mean_pace_us(self, bell_count: Int) -> Int {
  require bell_count >= 2

  (@due_us(bell_count - 1) - @start_us) / (bell_count - 1)
}

// A bell doesn't lean in every row. So if allowing for the leans finds more fault with a row than
// its own gaps can account for, it gets the beat of its times as they were rung.
fn borne_out(beat: Beat, times: [Instant]) -> Beat {
  require times.size >= 2
  claim is_fair(result, times)
  claim if is_kept(beat, times) { result == beat }

  gap_sizes = List.filled_by(times.size - 1, at => times[at + 1] - times[at])
  (some(shortest), some(longest)) = (gap_sizes.min(), gap_sizes.max()) else panic("it has gaps")
  most = gap_sizes.size * (longest - shortest)
  prove gap_sizes == gaps(times)
  if misses(beat, times).all(miss => miss <= most) { beat } else { beat_of(times, beat.pace_us) }
}

// The beat for a row, at the nearest pace to the suggested one that the row itself bears out.
fn beat_of(times: [Instant], suggested_pace_us: Int) -> Beat {
  require times.size >= 2
  claim is_fair(result, times)
  claim every kept: Beat {
    if is_kept(kept, times) and kept.pace_us == suggested_pace_us { result == kept }
  }

  paces = paces_within(times)
  likely = quartiles(paces)
  prove every kept: Beat {
    if is_kept(kept, times) { likely.low <= kept.pace_us <= likely.high }
  } by {
    most_pairs(count_on(kept, times, times.size), times.size)
    common_is_between_quartiles(paces, likely, kept.pace_us)
  }

  pace_us = suggested_pace_us.clamp(likely.low, likely.high)
  starts = starts_for(Beat { start_us: 0, pace_us }, times)
  prove every a in 0..starts.size {
    every b in 0..starts.size { starts[a] - starts[b] <= unevenness(times) * 1000 }
  } by {
    starts_agree(times, pace_us, a, b)
  }

  Beat { start_us: median(starts), pace_us }
}

// Two stray bells can nearly line up with a third, and a stretch's first or last row has too few
// neighbors to outvote them. So it takes the pace of the row beside it, if most of its bells fit
// that twice as well and its own isn't perfect.
fn settled(own: Beat, times: [Instant], neighbor_pace_us: Int) -> Beat {
  claim if is_kept(own, times) and own.pace_us == neighbor_pace_us { result == own }

  if misses(own, times).sum() == 0 { return own }
  other = placed(Beat { start_us: 0, pace_us: neighbor_pace_us }, times)
  if 2 * median(misses(other, times)) <= median(misses(own, times)) { other } else { own }
}

// A band may change speed partway through a row. So this tries beats that begin at the pace of the
// row before and end at that of the row after, and takes one only if it fits better than `even`.
fn bent_to_fit(even: Beat, times: [Instant], pace_before_us: Int, pace_after_us: Int) -> Beat {
  require times.size >= 2
  claim if is_fair(even, times) { is_fair(result, times) }
  claim if is_kept(even, times)
      and pace_before_us == even.pace_us
      and pace_after_us == even.pace_us {
    result == even
  }

  change_us = pace_after_us - pace_before_us
  bends = List.filled_by(times.size - 2, at => at + 1)
  all_the_way = best_fit(even, times, bends.map(bend => Beat {
    start_us: 0,
    pace_us: pace_before_us,
    bend,
    change_us,
  }))

  // If the rows beside this one changed speed too, it makes only part of the change between them.
  // Such a beat could also give toward a stray bell. So it's tried only if the change could explain
  // every miss, and it has to fit a third better.
  missed = misses(all_the_way, times)
  if missed.any(miss => miss * 1000 > change_us.abs() * times.size) { return all_the_way }
  prove if change_us == 0 { missed.sum() == 0 }
  part_way = best_fit(
    even,
    times,
    bends.map(bend => bent_part_way(times, bend, pace_before_us, pace_after_us)),
  )
  if 3 * misses(part_way, times).sum() < 2 * missed.sum() { part_way } else { all_the_way }
}

// The row's own pace on each side of the bend, as far as those lie on the way from the pace before
// to the pace after.
fn bent_part_way(times: [Instant], bend: Int, pace_before_us: Int, pace_after_us: Int) -> Beat {
  last = times.size - 1
  first_us = median([pace_before_us, (times[bend] - times[0]) * 1000 / bend, pace_after_us])
  second_us = median([first_us, (times[last] - times[bend]) * 1000 / (last - bend), pace_after_us])
  Beat { start_us: 0, pace_us: first_us, bend, change_us: second_us - first_us }
}

// Whichever of `even` and these shapes misses least in all, without adding to the worst miss.
fn best_fit(even: Beat, times: [Instant], shapes: [Beat]) -> Beat {
  require times.size >= 2
  claim if is_fair(even, times) { is_fair(result, times) }
  claim if is_kept(even, times) and shapes.all(shape => goes_like(shape, even)) { result == even }

  missed_evenly = misses(even, times)
  worst = missed_evenly.max() else panic("the row has strikes")
  var best = even, least_total = missed_evenly.sum()
  for shape in shapes {
    bent = placed(shape, times)
    missed = misses(bent, times)
    prove if is_kept(even, times) and goes_like(shape, even) { missed == missed_evenly }
    if missed.all(miss => miss <= worst) and missed.sum() < least_total {
      (best, least_total) = (bent, missed.sum())
    }
  }

  best
}

// How far each strike is from the beat, in either direction.
fn misses(beat: Beat, times: [Instant]) -> List<Int> {
  List.filled_by(times.size, at => (times[at] - beat.due(at)).abs())
}

// A beat of this shape, which starts at 0, moved to where most of the row's bells struck.
fn placed(shape: Beat, times: [Instant]) -> Beat {
  claim every kept: Beat {
    if is_kept(kept, times) and goes_like(shape, kept) {
      result == Beat { ..kept, bend: shape.bend }
    }
  }

  Beat { ..shape, start_us: median(starts_for(shape, times)) }
}

// For each strike, the start that would put it exactly on a beat of this shape, which starts at 0.
fn starts_for(shape: Beat, times: [Instant]) -> List<Int> {
  claim every kept: Beat {
    if goes_like(shape, kept) {
      result.count(start => start == kept.start_us) == count_on(kept, times, times.size)
    }
  }

  List.filled_by(times.size, at => times[at] * 1000 - shape.due_us(at))
}

// The pace from each strike in a row to each later one.
fn paces_within(times: [Instant]) -> List<Int> {
  claim times.size < 2 or not result.is_empty()
  claim every pace in result {
    shortest_gap(times) * 1000 <= pace <= longest_gap(times) * 1000
  }

  // Any two strikes that are on one beat give its pace.
  claim result.size * 2 == times.size * (times.size - 1)
  claim every beat: Beat {
    result.count(pace => pace == beat.pace_us) >= pairs_on(beat, times, times.size)
  }

  var paces = List<Int>()
  for to in 1..times.size {
    invariant paces.size * 2 == to * (to - 1)
    invariant every beat: Beat {
      paces.count(pace => pace == beat.pace_us) >= pairs_on(beat, times, to)
    }

    for from in 0..to {
      invariant paces.size * 2 == to * (to - 1) + from * 2
      invariant every beat: Beat {
        paces.count(pace => pace == beat.pace_us)
          >= pairs_on(beat, times, to)
            + (if is_on(beat, times, to) { count_on(beat, times, from) } else { 0 })
      }

      proof gaps_add_up(times, from, to)
      paces.push((times[to] - times[from]) * 1000 / (to - from))
    }
  }

  paces
}
