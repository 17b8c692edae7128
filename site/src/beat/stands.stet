// Finds where the band stood, and so divides a touch into stretches.
part of beat

// A stretch is ringing with no stand in it.
fn starts_stretch(outlines: [Outline], at: Int) -> Bool { at == 0 or outlines[at].is_after_stand }

fn ends_stretch(outlines: [Outline], at: Int) -> Bool {
  at == outlines.size - 1 or outlines[at + 1].is_after_stand
}

// The band stood if it took over twice as long to reach a row as its pace and pause account for.
// The pace before a stand says nothing of the pace after it.
fn parted_at_stands(outlines: [Outline], bell_count: Int, pause: Int) -> List<Outline> {
  claim result.size == outlines.size
  claim every steady: SteadyBeat {
    if are_steady(outlines, steady, bell_count, pause) { result == outlines }
  }

  List.filled_by(outlines.size, at => {
    row = outlines[at]
    before = outlines.get(at - 1) else return row
    slower_us = max(before.pace_us, row.pace_us)
    Outline { ..row, is_after_stand: pace_between(before, row, bell_count, pause) > 2 * slower_us }
  })
}
