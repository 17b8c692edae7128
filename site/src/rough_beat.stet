// Reads every strike against a rough beat, which no bell's lean can bend. A late bell takes no
// longer than the others to come round again, so the beat's pace is taken from that.
import ./heard { HeardRow }
import ./quartiles { median, steps }
import ./readings { ByStroke, Reading, RoughRow, fewest_readings }
import ./rows { Stroke, customary_pause, span, stroke_of }

// The pace of each whole pull is checked against this many before it, and as many after.
const marks_each_side = 4

// A strike's lurch is counted over its distance from the middle of its row, and this many half
// gaps more. That's a margin, since the marks show only roughly where the speed changed, and may
// show just part of the change across one row.
const spare_half_gaps = 3

// What the rough beat allows for, besides the pace.
// `lilt_us` is how much slower than the mean the handstrokes go. `gap_us` is how late the whole of
// a backstroke row begins.
pub data Gait { lilt_us: Int = 0, gap_us: Int = 0 }

// A stroke that has too few rows to show a lean is given none.
pub fn read(complete: [HeardRow], usual: Gait) -> ByStroke<List<RoughRow>> {
  marks = pace_marks(complete, usual)
  ByStroke {
    hand: rows_at_stroke(complete, :hand, marks, usual.lilt_us),
    back: rows_at_stroke(complete, :back, marks, -usual.lilt_us),
  }
}

fn rows_at_stroke(
  complete: [HeardRow],
  stroke: Stroke,
  marks: [Mark],
  extra_us: Int,
) -> List<RoughRow> {
  at_stroke =
    List.filled_by(complete.size, at => at).filter(at => stroke_of(complete[at].number) == stroke)
  if at_stroke.size < fewest_readings { return [] }
  at_stroke.map(at => rough_row(complete, at, marks, extra_us))
}

// The rough beat goes at the pace of the marks plus `extra_us`, and starts where the row's bells
// have it start.
fn rough_row(complete: [HeardRow], at: Int, marks: [Mark], extra_us: Int) -> RoughRow {
  row = complete[at]
  bell_count = row.strikes.size
  lead = (row.number - 1) * bell_count
  var due_us = 0, starts = List<Int>()
  for index, strike in row.strikes {
    due_us += pace_at(marks, lead + index) + extra_us
    starts.push(strike.time * 1000 - due_us)
  }

  start_us = median(starts)

  // The marks on either side of this row are a row before and a row after the nearest pause.
  hand_lead = row.number / 2 * 2 * bell_count
  change_us = pace_at(marks, hand_lead + bell_count) - pace_at(marks, hand_lead - bell_count)

  // After a sudden change of speed, the smaller part of a row misses the beat of the larger by that
  // change at each gap. So it's the strikes furthest from the middle that could seem worst.
  List.filled_by(starts.size, index => {
    half_gaps_from_middle = (2 * index - bell_count + 1).abs()
    Reading {
      at,
      index,
      bell: row.strikes[index].bell,
      after: row.strikes[index].after,
      error_us: starts[index] - start_us,
      lurch_us: change_us * (half_gaps_from_middle + spare_half_gaps) / 2,
    }
  })
}

// The band's pace as it reached a strike, counting from the first strike of row 1. `pace_us` is
// from how long the bells took to come round, and `within_us` from the gaps within the two rows.
data Mark { strike: Int, pace_us: Int, within_us: Int }

// No pause comes between a handstroke and its backstroke, so those pairs give the pace alone. If
// hardly any is whole, every row is paired with the next, and the pause is taken as customary.
fn pace_marks(complete: [HeardRow], usual: Gait) -> List<Mark> {
  var whole_pulls = List<Mark>(), all = List<Mark>()
  for at in 1..complete.size {
    (from, to) = (complete[at - 1], complete[at])
    is_whole_pull = stroke_of(from.number) == :hand and to.number == from.number + 1
    mark = mark_between(from, to, if is_whole_pull { usual } else { Gait {} })
    all.push(mark)
    if is_whole_pull { whole_pulls.push(mark) }
  }

  if whole_pulls.size >= fewest_readings { steadied(whole_pulls) } else { all }
}

// A backstroke that begins early or late puts one mark out, but neither the marks around it nor the
// gaps within its rows. Faults bias those gaps, so only the way that they change is used, and they
// have to differ from the mark by more than they usually do from each other.
fn steadied(marks: [Mark]) -> List<Mark> {
  bias_us = median(marks.map(mark => mark.pace_us - mark.within_us))
  scatter_us = median(steps(marks.map(mark => mark.within_us)))
  List.filled_by(marks.size, at => {
    (mark, reach) = (marks[at], min(marks_each_side, min(at, marks.size - 1 - at)))
    nearby_us = median(marks[at - reach..=at + reach].map(other => other.pace_us))
    pace_us = median([mark.pace_us, nearby_us, mark.within_us + bias_us])
    if (pace_us - mark.pace_us).abs() > scatter_us { Mark { ..mark, pace_us } } else { mark }
  })
}

// The pace at which most bells came round from one complete row to the other. A gait can be taken
// off only if the two are a whole pull.
fn mark_between(from: HeardRow, to: HeardRow, usual: Gait) -> Mark {
  bell_count = from.strikes.size
  hundredths = span(from.number, to.number, bell_count, customary_pause)
  paces = List.filled_by(bell_count, index => {
    strike = from.strikes[index]
    next = to.strikes.find_where(other => other.bell == strike.bell) else panic("it's complete")
    by_gait_us = usual.gap_us + usual.lilt_us * more_at_hand(index, next, bell_count)
    lap_us = (to.strikes[next].time - strike.time) * 1000 - by_gait_us
    lap_us * 100 / (hundredths + (next - index) * 100)
  })

  Mark {
    strike: (from.number + to.number - 1) * bell_count / 2,
    pace_us: median(paces),
    within_us: (median(from.gaps()) + median(to.gaps())) * 1000 / 2,
  }
}

// How many more handstroke gaps than backstroke gaps lie between two strikes of a whole pull.
pub fn more_at_hand(hand_index: Int, back_index: Int, bell_count: Int) -> Int {
  (bell_count - 1 - hand_index) - (back_index + 1)
}

// The pace changes evenly from each mark to the next.
fn pace_at(marks: [Mark], strike: Int) -> Int {
  require not marks.is_empty()

  next = marks.partition_point(mark => mark.strike < strike)
  to = marks.get(next) else return marks[next - 1].pace_us
  from = marks.get(next - 1) else return to.pace_us
  from.pace_us + (to.pace_us - from.pace_us) * (strike - from.strike) / (to.strike - from.strike)
}
