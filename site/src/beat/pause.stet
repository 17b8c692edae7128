// Measures the band's usual pause before a handstroke.
part of beat

// The pause is counted in the beats of the handstroke that it leads into.
fn usual_pause(outlines: [Outline], bell_count: Int) -> Int {
  claim every steady: SteadyBeat {
    if bell_count == steady.bell_count
        and outlines.all(outline => is_true_to(outline, steady))
        and (steady.pause == 100
          or any at in 1..outlines.size { leads_into_handstroke(outlines, at) }) {
      result == steady.pause
    }
  }

  var pauses = List<Int>()
  for at in 1..outlines.size {
    invariant every steady: SteadyBeat {
      if bell_count == steady.bell_count and outlines.all(outline => is_true_to(outline, steady)) {
        pauses.count(pause => pause == steady.pause) == pauses.size and every earlier in 1..at {
          if leads_into_handstroke(outlines, earlier) { pauses.size > 0 }
        }
      }
    }

    (before, row) = (outlines[at - 1], outlines[at])
    pace_us = (before.pace_us + row.pace_us) / 2
    beat_us = pace_us + row.lilt_us
    if stroke_of(row.number) == :hand and row.number == before.number + 1 and beat_us > 0 {
      gap_us = row.middle_us - before.middle_us - (bell_count - 1) * pace_us
      pauses.push(gap_us * 100 / beat_us - 100)
    }
  }

  if pauses.is_empty() { customary_pause } else { max(median(pauses), 0) }
}
