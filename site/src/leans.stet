// Measures how far each bell usually leans from the majority that keeps the beat, so that the beat
// can be fitted without giving toward anyone's habit.
//
// One row can't show that. With a little scatter, two late bells at the back look just like a
// slower pace. So each part of the touch is measured as a whole, and this file chooses its rows.
// They're read against a rough beat (rough_beat.stet) that allows for the band's gait (gait.stet).
// That beat is moved onto the steady bells (leveling.stet), and what's left is put down to the
// places (places.stet) and the bells (bell_leans.stet).
import ./heard { HeardRow, as_heard }
import ./parts { Part }
import ./places { leans_of_places_and_bells }
import ./rows { Row }
import ./swings { spacing_of }

// A part that can't be measured alone is measured with this many rows on either side.
const rows_borrowed = 40

// For each strike of each complete row, how many milliseconds late its bell usually is in that
// situation, or in that spell. It's 0 unless the lean is clear, and hasn't lapsed.
pub fn measure(complete: [Row]) -> List<List<Int>> {
  rows = as_heard(complete)
  parts.find(complete).flat_map(part => {
    // In rounds, a pace that swings looks just like bells that lean. Beside changes it doesn't.
    own = rows[part.from..part.to]
    needs_others = part.is_short() or (not part.is_changes and spacing_of(own) == :swinging)
    if needs_others and own.size < rows.size {
      borrowed(rows, part)
    } else {
      leans_of_places_and_bells(own)
    }
  })
}

// The rows nearby may have been rung quite differently. So a row takes their leans only if allowing
// for them makes it more even.
fn borrowed(rows: [HeardRow], part: Part) -> List<List<Int>> {
  first = max(part.from - rows_borrowed, 0)
  nearby = leans_of_places_and_bells(rows[first..min(part.to + rows_borrowed, rows.size)])
  List.filled_by(part.to - part.from, nth => {
    (row, leans) = (rows[part.from + nth], nearby[part.from + nth - first])
    if row.less(leans).roughness() < row.roughness() { leans } else { List.filled(leans.size, 0) }
  })
}
