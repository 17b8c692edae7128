// Turns a passage into the notes that play it.
import ./passages { Line }
import ./rows { Bell }

pub table Version | label: Str {
  as_rung         | "Hear it as rung"
  on_the_beat     | "Hear it on the beat"
}

// `at` is in milliseconds from the first note.
pub data Note { at: Int, row: Int, bell: Bell }

// If the band stood between two rows, nobody needs to hear all of the silence.
const longest_rest_ms = 1500

pub fn notes(passage: [Line], version: Version) -> List<Note> {
  timed = passage.flat_map(line => notes_of(line, version)).sorted_by(note => note.at)
  var played = List<Note>(), at = 0
  for index, note in timed {
    if index > 0 { at += min(note.at - timed[index - 1].at, longest_rest_ms) }
    played.push(Note { ..note, at })
  }

  played
}

// A row that was set aside has no beat, so both versions play it as it was heard.
fn notes_of(line: Line, version: Version) -> List<Note> {
  match line {
    :judged(row) => row.blows.map(blow => Note {
      at: if version == :as_rung { blow.time } else { blow.due },
      row: blow.row,
      bell: blow.bell,
    })
    :set_aside(row) =>
      row.strikes.map(strike => Note { at: strike.time, row: strike.row, bell: strike.bell })
  }
}

const tenor_hz = 293.66
const major_scale = [0, 2, 4, 5, 7, 9, 11]

// A ring of bells is a major scale, which goes down from the treble to the tenor.
pub fn pitch_hz(bell: Bell, tenor: Bell) -> F64 {
  degree = tenor - bell
  semitones = 12 * degree.floor_div(7) + major_scale[degree.floor_mod(7)]
  tenor_hz * (F64(semitones) / 12.0).exp2()
}
