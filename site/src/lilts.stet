// Measures the band's lilt, which is how much slower it rings one stroke than the other.
//
// The time that the bells take to come round gives only the mean of the two strokes' paces, so a
// beat that's steadied by the rows on either side has to allow for the difference.
import ./parts { Part }
import ./quartiles { median }
import ./rows { Row, stroke_of }

// A lilt can come and go, so each row's is measured over this many rows around it. They're all in
// its own part of the touch, unless that's short.
const rows_measured = 41

// With fewer steps than this, one change of speed could pass for a lilt.
const fewest_steps = 3

// Given the pace of each complete row, how much slower its stroke goes than the mean of the two.
pub fn measure(complete: [Row], paces_us: [Int]) -> List<Int> {
  require paces_us.size == complete.size
  claim result.size == complete.size

  // A band that keeps one pace has no lilt.
  claim if paces_us.all(pace_us => pace_us == paces_us[0]) { result.all(lilt_us => lilt_us == 0) }

  long_parts = parts.find(complete).filter(part => not part.is_short())
  List.filled_by(complete.size, at => {
    within = long_parts.first_where(part => part.from <= at < part.to)
      else Part { from: 0, to: complete.size }
    first = max(min(at - rows_measured / 2, within.to - rows_measured), within.from)
    stroke = stroke_of(complete[at].number)
    var steps_in = List<Int>(), steps_out = List<Int>()
    for to in first + 1..min(first + rows_measured, within.to) {
      invariant if paces_us.all(pace_us => pace_us == paces_us[0]) {
        steps_in.all(step_us => step_us == 0)
      }

      if stroke_of(complete[to].number) == stroke_of(complete[to - 1].number) { continue }
      step_us = paces_us[to] - paces_us[to - 1]
      if stroke_of(complete[to].number) == stroke {
        steps_in.push(step_us)
      } else {
        steps_out.push(step_us)
      }
    }

    if min(steps_in.size, steps_out.size) < fewest_steps { return 0 }

    // A band that only gains speed, or only loses it, steps the same way into a stroke and out.
    (in_us, out_us) = (median(steps_in), median(steps_out))
    if not (in_us < 0 < out_us or out_us < 0 < in_us) { return 0 }

    // Any change of speed cancels here, and each step is twice the distance from the mean.
    (in_us - out_us) / 4
  })
}
