import ./helpers { judged, known_strikes, rung_with }
import ./passages

fn times(played: [Note]) -> List<Int> { played.map(note => note.at) }

test "one version has the errors and the other doesn't, and both have the pause" {
  passage = passages.lines(judged(known_strikes()), 1)
  expect times(notes(passage, :as_rung))[..8] == [0, 270, 470, 670, 870, 1070, 1270, 1510]
  expect times(notes(passage, :on_the_beat))[10..14] == [2000, 2200, 2600, 2800]
  expect notes(passage, :on_the_beat)[7] == Note { at: 1400, row: 2, bell: 4 }
  expect notes(passage, each(Version.all)).size == 71
}

test "a long silence is cut short" {
  strikes = rung_with(["1234", "1234"], (row, _, _) => if row == 2 { 60_000 } else { 0 })
  expect times(notes(passages.lines(judged(strikes), 1), :as_rung))[3..6] == [600, 2100, 2300]
}

test "eight bells make an octave" {
  expect pitch_hz(1, 8) == 2.0 * pitch_hz(8, 8)
  expect (pitch_hz(4, 8) / pitch_hz(8, 8)).is_near(1.5, 0.01)
  expect pitch_hz(9, 8) < pitch_hz(8, 8)
}
