// Judges every strike of a touch against the beat. That happens once, before any filtering, and
// no other file can make or change an Analysis.
import ./beat { Beat, times_of, unevenness }
import ./changes { Changes }
import ./leans
import ./rows { Bell, Row, RowNumber, Stroke, Time, TouchRows, bell_before, stroke_of }
import ./steady_beat { SteadyBeat }

// With fewer bells than this, a row has too few strikes to tell a stray one from the beat.
pub const fewest_bells = 4

// A strike that's further from the beat than this can be heard from the ground.
pub const stumble_ms = 50

// A strike that has been judged. Its place counts from 1, which is the lead. `after` is the bell
// that struck just before it, which isn't known for a lead unless the row before was complete.
pub data Blow { row: RowNumber, bell: Bell, place: Int, after: Bell?, time: Time, due: Int }

pub fn Blow.stroke(self) -> Stroke { stroke_of(@row) }

// In milliseconds. It's negative if the bell was early.
pub fn Blow.error(self) -> Int { @time - @due }

pub fn Blow.is_stumble(self) -> Bool { @error().abs() > stumble_ms }

pub data JudgedRow { key number: RowNumber, pace_us: Int, blows: List<Blow> }

pub type Analysis {
  pub readonly touch_rows: TouchRows,
  // The band's usual pause before a handstroke, in hundredths of a beat.
  pub readonly pause: Int,
  pub readonly rows: List<JudgedRow>,
  pub readonly blows: List<Blow>,
  // It's none if every complete row is rounds.
  pub readonly changes: Changes?,
}
  // The complete rows are the ones that are judged, and each is judged fairly.
  claim @rows.size == @touch_rows.complete.size and @rows.size > 0
  claim every at, row in @touch_rows.complete {
    is_judged_fairly(@rows[at], row, @touch_rows.complete)
  }
  claim @blows == @rows.flat_map(row => row.blows)
  claim @changes == changes.find(@touch_rows.complete)

spec fn is_judged_fairly(judged: JudgedRow, row: Row, complete: [Row]) -> Bool {
  judged.number == row.number
    and judged.blows.size == row.strikes.size
    and every at, blow in judged.blows {
      blow.row == row.number
        and blow.place == at + 1
        and blow.bell == row.strikes[at].bell
        and blow.time == row.strikes[at].time
        and (if at > 0 {
          blow.after == row.strikes[at - 1].bell
        } else {
          follows_row_before(blow, complete)
        })
        and (blow.time - blow.due).abs() <= unevenness(times_of(row))
    }
}

// A lead follows the last bell of the row that's numbered one less. If that row was broken or
// skipped, it follows no bell at all, however many complete rows came earlier.
spec fn follows_row_before(lead: Blow, complete: [Row]) -> Bool {
  (lead.after is not none) == complete.any(row => row.number == lead.row - 1)
    and every row in complete {
      if row.number == lead.row - 1 { lead.after == row.strikes.last()?.bell }
    }
}

spec fn is_judged_by(judged: JudgedRow, steady: SteadyBeat) -> Bool {
  judged.pace_us == steady.pace * 1000
    and every index, blow in judged.blows { blow.due == steady.due(judged.number, index) }
}

pub type CannotJudge = too_few_bells | no_row_with_each_bell | long_silences

pub fn Analysis.new(take touch_rows: TouchRows) -> Analysis {
  claim succeeds == (touch_rows.bells.size >= fewest_bells and touch_rows.complete.size > 0)
  claim if succeeds { result.touch_rows == touch_rows }

  // The reason for a refusal is true of the touch.
  spec given = old touch_rows
  spec has_row_with_each_bell = given.broken.any(row => row.has_each_once(given.bells))
  claim if fails :too_few_bells { given.bells.size < fewest_bells }
  claim if fails :no_row_with_each_bell { given.complete.is_empty() and not has_row_with_each_bell }
  claim if fails :long_silences { given.complete.is_empty() and has_row_with_each_bell }

  // While most of the band keeps one steady beat, each strike is judged against just that beat. So
  // a ringer who keeps it has no error, and one who doesn't has all of their own and no more.
  claim every steady: SteadyBeat {
    if succeeds and steady.is_kept(touch_rows.complete, leans.measure(touch_rows.complete)) {
      result.pause == steady.pause
        and every at in 1..result.rows.size - 1 { is_judged_by(result.rows[at], steady) }
    }
  }

  if touch_rows.bells.size < fewest_bells { fail CannotJudge.too_few_bells }
  if touch_rows.complete.is_empty() {
    if touch_rows.broken.any(row => row.has_each_once(touch_rows.bells)) {
      fail CannotJudge.long_silences
    }

    fail CannotJudge.no_row_with_each_bell
  }

  rhythm = beat.fit(touch_rows)
  rows =
    List.filled_by(touch_rows.complete.size, at => judge(touch_rows.complete, at, rhythm.beats[at]))
  Analysis {
    changes: changes.find(touch_rows.complete),
    touch_rows,
    pause: rhythm.pause,
    blows: rows.flat_map(row => row.blows),
    rows,
  }
}

fn judge(complete: [Row], at: Int, row_beat: Beat) -> JudgedRow {
  claim every steady: SteadyBeat {
    if row_beat == beat.beat_in_row(steady, complete[at].number) { is_judged_by(result, steady) }
  }

  row = complete[at]
  blows = List.filled_by(row.strikes.size, index => Blow {
    row: row.number,
    bell: row.strikes[index].bell,
    place: index + 1,
    after: bell_before(complete, at, index),
    time: row.strikes[index].time,
    due: row_beat.due(index),
  })

  JudgedRow { number: row.number, pace_us: row_beat.mean_pace_us(blows.size), blows }
}

// The brief's first rule, from the ringers' side: however a band changes its speed from one row to
// the next, nobody in an evenly spaced row is called early or late.
pub proof fn even_rows_are_faultless(analysis: Analysis, at: Int, gap: Int) {
  require 0 <= at < analysis.rows.size
  require every later in 1..analysis.rows[at].blows.size {
    analysis.rows[at].blows[later].time - analysis.rows[at].blows[later - 1].time == gap
  }

  claim every blow in analysis.rows[at].blows { blow.error() == 0 and not blow.is_stumble() }

  times = times_of(analysis.touch_rows.complete[at])
  prove unevenness(times) == 0
}
