// Measures how far each bell usually leans from the majority that keeps the beat, so that the beat
// can be fitted without giving toward anyone's habit.
//
// One row can't show that. With a little scatter, two late bells at the back look just like a
// slower pace. But a late bell takes no longer than the others to come round again, so this takes a
// rough beat from that, and looks over each part of the touch for the bells that agree about
// it.
import ./gait { Gait, more_at_hand }
import ./heard { HeardRow, as_heard }
import ./parts { Part }
import ./places { OwnLeans }
import ./quartiles { closest_majority, mean, median, median_slope, quartiles }
import ./rows { Bell, Row, Stroke, customary_pause, nearest_ms, span, stroke_of }
import ./spells { passing_leans }
import ./swings { spacing_of }

// Each stroke is measured apart, so this is half of the strikes that a habit needs.
const fewest_strikes = 5

// Many situations are tried, so a lean has to be this many times what luck usually gives.
const least_evidence = 3.5

// Times are rounded to the millisecond, so even faultless ringing can seem to scatter this much.
const least_scatter_us = 2000

// A place that's out by no more than this isn't worth measuring apart.
const least_shared_us = 5000

// A lean comes or goes wherever it does so for most of this many strikes running.
pub const strikes_in_spell = 9

// This many rows give the gait well enough to measure leans by, so a peal needn't be read twice.
const rows_for_gait = 600

// The pace of each whole pull is checked against this many before it, and as many after.
const marks_each_side = 4

// A part that can't be measured alone is measured with this many rows on either side.
const rows_borrowed = 40

// A strike, and how late it was for the rough beat. `at` counts complete rows, and `index` the
// strikes of its row, both from 0. `lurch_us` is how late it could seem with no fault of its own,
// if the band's change of speed around that row came all at once.
pub data Reading { at: Int, index: Int, bell: Bell, after: Bell?, error_us: Int, lurch_us: Int }

pub fn Reading.less(self, late_us: Int) -> Reading {
  Reading { ..self, error_us: @error_us - late_us }
}

// For each strike of each complete row, how many milliseconds late its bell usually is in that
// situation, or in that spell. It's 0 unless the lean is clear, and hasn't lapsed.
pub fn measure(complete: [Row]) -> List<List<Int>> {
  rows = as_heard(complete)
  parts.find(complete).flat_map(part => {
    // In rounds, a pace that swings looks just like bells that lean. Beside changes it doesn't.
    own = rows[part.from..part.to]
    needs_others = part.is_short() or (not part.is_changes and spacing_of(own) == :swinging)
    if needs_others and own.size < rows.size { borrowed(rows, part) } else { leans_in(own) }
  })
}

// The rows nearby may have been rung quite differently. So a row takes their leans only if allowing
// for them makes it more even.
fn borrowed(rows: [HeardRow], part: Part) -> List<List<Int>> {
  first = max(part.from - rows_borrowed, 0)
  nearby = leans_in(rows[first..min(part.to + rows_borrowed, rows.size)])
  List.filled_by(part.to - part.from, nth => {
    (row, leans) = (rows[part.from + nth], nearby[part.from + nth - first])
    if roughness(row.less(leans)) < roughness(row) { leans } else { List.filled(leans.size, 0) }
  })
}

// How far a row's gaps are from being equal.
fn roughness(row: HeardRow) -> Int {
  usual = median(row.gaps())
  row.gaps().sum(gap => (gap - usual).abs())
}

// When every bell takes its turn at a fault in one place, no majority of them is steady. But most
// of the places are. So those are measured first, as if each were a bell in rounds.
fn leans_in(rows: [HeardRow]) -> List<List<Int>> {
  by_stroke = read_closely(rows)
  shared = (if by_stroke.any(read => read.leans_by_place()) { leans_of_places(rows) } else { none })
    else return leans_of_bells(rows, by_stroke)

  rest = List.filled_by(rows.size, at => rows[at].less(shared[at]))
  var leans = leans_of_bells(rest, read_closely(rest))
  for at, row in shared {
    for index, ms in row { leans[at][index] += ms }
  }

  // If just some of the bells share a fault, their own leans may explain it with fewer strikes.
  alone = leans_of_bells(rows, read_with(rows, Gait {}))
  if is_simpler(rows, alone, leans) { alone } else { leans }
}

// Whether these leans make the rows as even as the others do, and leave one more strike on the beat
// in every five rows. Scatter alone seldom gives that.
fn is_simpler(rows: [HeardRow], leans: [List<Int>], others: [List<Int>]) -> Bool {
  var spared = 0, rougher = 0
  for at, row in rows {
    spared += on_beat(leans[at]) - on_beat(others[at])
    rougher += roughness(row.less(leans[at])) - roughness(row.less(others[at]))
  }

  5 * spared > rows.size and rougher <= 0
}

fn is_slight(lean_ms: Int) -> Bool { lean_ms.abs() * 1000 <= least_shared_us }

fn on_beat(leans: [Int]) -> Int { leans.count(ms => is_slight(ms)) }

// It's none unless most places keep the beat, and the rest aren't just a change of speed. One
// that's out has to be shared, too. A bell that never moves, such as a cover, answers for its own
// place.
fn leans_of_places(rows: [HeardRow]) -> List<List<Int>>? {
  own = OwnLeans(read_strokes(middle_of(rows), Gait {}))
  as_rounds = own.taken_off(rows).map(row => row.as_rounds())
  if spacing_of(as_rounds) != :faulty { return none }

  leans = leans_of_bells(as_rounds, read_closely(as_rounds))
    .map(row => row.map(ms => if is_slight(ms) { 0 } else { ms }))
  keeping = leans.count(row => 2 * on_beat(row) > row.size)
  is_any_shared = any index in 0..rows[0].strikes.size {
    leans.any(row => row[index] != 0)
      and rows.any(row => row.strikes[index].bell != rows[0].strikes[index].bell)
  }

  if 2 * keeping > leans.size and is_any_shared { leans } else { none }
}

fn middle_of(rows: [HeardRow]) -> [HeardRow] {
  rows[max(rows.size - rows_for_gait, 0) / 2..].first_items(rows_for_gait)
}

// The strikes at one stroke, against the beat of the bells that are steadiest there.
data Leveled { steady: List<Bell>, readings: List<Reading> }

// Whether even the steady bells, taken together, are out in some place. This goes by means, so that
// a fault which lasts for just a spell shows too.
fn Leveled.leans_by_place(self) -> Bool {
  by_place = @readings.group_by(reading => reading.index)
  is_one_order = by_place.all((_, here) => here.all(reading => reading.bell == here[0].bell))
  not is_one_order and by_place.any((_, here) => {
    errors_us = errors(here.filter(reading => @steady.has(reading.bell)))
    if errors_us.size < fewest_strikes { return false }
    usual_us = mean(errors_us)
    scatter_us = mean(errors_us.map(error_us => (error_us - usual_us).abs())) * 5 / 4
    luck_us = F64(scatter_us) / F64(errors_us.size).sqrt()
    usual_us.abs() > least_shared_us and F64(usual_us.abs()) > least_evidence * luck_us
  })
}

// It takes one reading to find the band's gait, and another to allow for it.
fn read_closely(rows: [HeardRow]) -> List<Leveled> {
  middle = middle_of(rows)
  first_reading = read_strokes(middle, Gait {})

  // A gap could make any straight stretch of a swing in the pace pass for the beat. Bells that
  // carry their leans from place to place can blur into a swing, so it has to outlast taking those
  // off.
  swings = spacing_of(middle) == :swinging
    and spacing_of(OwnLeans(first_reading).taken_off(middle)) == :swinging
  read_with(rows, gait.measure(first_reading, not swings))
}

fn read_with(rows: [HeardRow], usual: Gait) -> List<Leveled> {
  read_strokes(rows, usual).map(rough => {
    if rough.is_empty() { return Leveled { steady: [], readings: [] } }
    steady = steady_bells(rough)
    Leveled { readings: leveled(rough, steady), steady }
  })
}

fn leans_of_bells(rows: [HeardRow], read: [Leveled]) -> List<List<Int>> {
  var leans = rows.map(row => List.filled(row.strikes.size, 0))
  var by_stroke = read.map(stroke => stroke.readings.group_by(reading => reading.bell).values())
  for edit by_bell in by_stroke {
    for edit own in by_bell {
      for lean in clear_leans(own) {
        for reading in lean.readings { leans[reading.at][reading.index] = lean.ms }
      }

      for side in [-1, 1] {
        leaning = own.filter(reading => leans[reading.at][reading.index].sign() == side)
        for reading in lapsed(leaning, leans) { leans[reading.at][reading.index] = 0 }
      }

      // What's left may still show a lean that lasts for just a spell.
      for edit reading in own { reading.error_us -= leans[reading.at][reading.index] * 1000 }
    }
  }

  for stroke, by_bell in by_stroke {
    for (reading, lean_us) in passing_leans(by_bell, by_stroke[1 - stroke]) {
      leans[reading.at][reading.index] += nearest_ms(lean_us)
    }
  }

  leans
}

// The band's pace as it reached a strike, counting from the first strike of row 1. `pace_us` is
// from how long the bells took to come round, and `within_us` from the gaps within the two rows.
data Mark { strike: Int, pace_us: Int, within_us: Int }

// No pause comes between a handstroke and its backstroke, so those pairs give the pace alone. If
// hardly any is whole, every row is paired with the next, and the pause is taken as customary.
fn pace_marks(complete: [HeardRow], usual: Gait) -> List<Mark> {
  var whole_pulls = List<Mark>(), all = List<Mark>()
  for at in 1..complete.size {
    (from, to) = (complete[at - 1], complete[at])
    is_whole_pull = stroke_of(from.number) == :hand and to.number == from.number + 1
    mark = mark_between(from, to, if is_whole_pull { usual } else { Gait {} })
    all.push(mark)
    if is_whole_pull { whole_pulls.push(mark) }
  }

  if whole_pulls.size >= fewest_strikes { steadied(whole_pulls) } else { all }
}

// A backstroke that begins early or late puts one mark out, but neither the marks around it nor the
// gaps within its rows. Faults bias those gaps, so only the way that they change is used, and they
// have to differ from the mark by more than they usually do from each other.
fn steadied(marks: [Mark]) -> List<Mark> {
  bias_us = median(marks.map(mark => mark.pace_us - mark.within_us))
  scatter_us = median(steps(marks.map(mark => mark.within_us)))
  List.filled_by(marks.size, at => {
    (mark, reach) = (marks[at], min(marks_each_side, min(at, marks.size - 1 - at)))
    nearby_us = median(marks[at - reach..=at + reach].map(other => other.pace_us))
    pace_us = median([mark.pace_us, nearby_us, mark.within_us + bias_us])
    if (pace_us - mark.pace_us).abs() > scatter_us { Mark { ..mark, pace_us } } else { mark }
  })
}

// The pace at which most bells came round from one complete row to the other. A gait can be taken
// off only if the two are a whole pull.
fn mark_between(from: HeardRow, to: HeardRow, usual: Gait) -> Mark {
  bell_count = from.strikes.size
  hundredths = span(from.number, to.number, bell_count, customary_pause)
  paces = List.filled_by(bell_count, index => {
    strike = from.strikes[index]
    next = to.strikes.find_where(other => other.bell == strike.bell) else panic("it's complete")
    by_gait_us = usual.gap_us + usual.lilt_us * more_at_hand(index, next, bell_count)
    lap_us = (to.strikes[next].time - strike.time) * 1000 - by_gait_us
    lap_us * 100 / (hundredths + (next - index) * 100)
  })

  Mark {
    strike: (from.number + to.number - 1) * bell_count / 2,
    pace_us: median(paces),
    within_us: (median(from.gaps()) + median(to.gaps())) * 1000 / 2,
  }
}

// The pace changes evenly from each mark to the next.
fn pace_at(marks: [Mark], strike: Int) -> Int {
  require not marks.is_empty()

  next = marks.partition_point(mark => mark.strike < strike)
  to = marks.get(next) else return marks[next - 1].pace_us
  from = marks.get(next - 1) else return to.pace_us
  from.pace_us + (to.pace_us - from.pace_us) * (strike - from.strike) / (to.strike - from.strike)
}

// The handstroke rows and then the backstroke rows, with none at a stroke that has too few to show
// a lean. The rough beat adds the lilt to each handstroke gap, and takes it off at backstroke.
fn read_strokes(complete: [HeardRow], usual: Gait) -> List<List<List<Reading>>> {
  marks = pace_marks(complete, usual)
  Stroke.all.map(stroke => {
    at_stroke =
      List.filled_by(complete.size, at => at).filter(at => stroke_of(complete[at].number) == stroke)
    if at_stroke.size < fewest_strikes { return [] }
    extra_us = if stroke == :hand { usual.lilt_us } else { -usual.lilt_us }
    at_stroke.map(at => read_roughly(complete, at, marks, extra_us))
  })
}

// The rough beat goes at the pace of the marks plus `extra_us`, and starts where the row's bells
// have it start.
fn read_roughly(complete: [HeardRow], at: Int, marks: [Mark], extra_us: Int) -> List<Reading> {
  row = complete[at]
  bell_count = row.strikes.size
  lead = (row.number - 1) * bell_count
  var due_us = 0, starts = List<Int>()
  for index, strike in row.strikes {
    due_us += pace_at(marks, lead + index) + extra_us
    starts.push(strike.time * 1000 - due_us)
  }

  start_us = median(starts)

  // The marks on either side of this row are a row before and a row after the nearest pause.
  hand_lead = row.number / 2 * 2 * bell_count
  change_us = pace_at(marks, hand_lead + bell_count) - pace_at(marks, hand_lead - bell_count)

  // After a sudden change of speed, the smaller part of a row misses the beat of the larger by that
  // change at each gap. So it's the strikes furthest from the middle that could seem worst.
  List.filled_by(starts.size, index => Reading {
    at,
    index,
    bell: row.strikes[index].bell,
    after: row.strikes[index].after,
    error_us: starts[index] - start_us,
    lurch_us: change_us * ((2 * index - bell_count + 1).abs() + 3) / 2,
  })
}

pub fn errors(readings: [Reading]) -> List<Int> { readings.map(reading => reading.error_us) }

// The bare majority of the bells that keep closest to one beat. A bell is judged by nearly its
// worst miss, so that one with a habit in just one place is left out too.
fn steady_bells(rough: [List<Reading>]) -> List<Bell> {
  by_bell = rough.flat_map(row => row).group_by(reading => reading.bell)
  agreed_us = median(closest_majority(by_bell.map((_, own) => median(errors(own)))))
  ranked = by_bell.map((bell, own) => {
    misses = own.map(reading => (reading.error_us - agreed_us).abs()).sorted()
    (misses[misses.size * 7 / 8], bell)
  })

  ranked.sorted()[..=ranked.size / 2].map(((_, bell)) => bell)
}

// Moves the rough beat onto the steady bells. It's tilted to fit them too, since the gait is only
// rough.
fn leveled(rough: [List<Reading>], steady: [Bell]) -> List<Reading> {
  keeping = rough.map(row => row.filter(reading => steady.has(reading.bell)))
  tilt_us =
    median(keeping.map(row => median_slope(row.map(reading => (reading.index, reading.error_us)))))
  var readings = List<Reading>()
  for at, row in rough {
    start_us = median(keeping[at].map(reading => reading.error_us - reading.index * tilt_us))
    for reading in row {
      readings.push(Reading {
        ..reading,
        error_us: reading.error_us - reading.index * tilt_us - start_us,
      })
    }
  }

  readings
}

data Lean { ms: Int, readings: List<Reading> }

// One bell's leans at one stroke: throughout, and then in each place and after each bell that
// clearly differs from that. The last has the say over a strike that's in several, so those that
// differ most come last.
fn clear_leans(own: [Reading]) -> List<Lean> {
  spread_us = quartiles(errors(own)).spread()
  usual_ms = clear_lean(own, max(spread_us, least_scatter_us))?.ms else 0
  rest = own.map(reading => reading.less(usual_ms * 1000))
  by_place = rest.group_by(reading => reading.index).values()
  by_bell_before = rest.group_by(reading => reading.after).values()
  exceptions = [by_place, by_bell_before]
    .flat_map(situations => clear_leans_among(situations, spread_us))
    .sorted_by(lean => i128(lean.ms) * lean.ms * lean.readings.size)
    .map(lean => Lean { ..lean, ms: usual_ms + lean.ms })
  [Lean { ms: usual_ms, readings: own }] + exceptions
}

// The spread of all a bell's strikes takes in its leans, so several of them could hide each other.
// Its steps within each situation don't, and from scatter alone the spread is under two of those.
fn clear_leans_among(situations: [List<Reading>], spread_us: Int) -> List<Lean> {
  tried = situations.filter(readings => readings.size >= fewest_strikes)
  if tried.is_empty() { return [] }

  step_us = median(tried.flat_map(readings => steps(errors(readings))))
  scatter_us = max(min(spread_us, 2 * step_us), least_scatter_us)
  tried.filter_map(readings => clear_lean(readings, scatter_us))
}

// How far each value is from the next.
fn steps(values: [Int]) -> List<Int> {
  List.filled_by(values.size - 1, at => (values[at + 1] - values[at]).abs())
}

// Luck moves a median by about the spread of its values over the root of their number. A few may
// lie close together by luck too, so they count as no tighter than that bell's scatter.
fn clear_lean(readings: [Reading], scatter_us: Int) -> Lean? {
  usual = quartiles(errors(readings))
  luck_us = F64(max(usual.spread(), scatter_us)) / F64(readings.size).sqrt()
  if F64(usual.median.abs()) <= least_evidence * luck_us { return none }
  if could_be_lurch(readings, usual.median) { return none }
  Lean { ms: nearest_ms(usual.median), readings }
}

// A band that gains speed at the same point again and again isn't leaning.
pub fn could_be_lurch(readings: [Reading], usual_us: Int) -> Bool {
  side = if usual_us < 0 { -1 } else { 1 }
  worse_half = readings.filter(reading => side * reading.error_us >= side * usual_us)
  side * usual_us <= side * median(worse_half.map(reading => reading.lurch_us))
}

// How far luck moves the median of a spell of these errors. A lean that comes or goes would widen
// their spread, so this goes by the usual step, which is smaller by √2.
pub fn luck_in_spell(errors_us: [Int]) -> F64 {
  F64(median(steps(errors_us))) * (2.0 / F64(strikes_in_spell)).sqrt()
}

// A ringer may mend a habit, or come to it late. Of one bell's strikes that lean the same way,
// these are the ones in any spell that's clearly nearer to the beat than to their leans.
fn lapsed(leaning: [Reading], leans: [List<Int>]) -> List<Reading> {
  if leaning.size < strikes_in_spell { return [] }
  from_beat_us = errors(leaning)
  from_lean_us = leaning.map(reading => reading.error_us - leans[reading.at][reading.index] * 1000)
  luck_us = luck_in_spell(from_lean_us)
  var found = List<Reading>()
  for nth, reading in leaning {
    first = (nth - strikes_in_spell / 2).clamp(0, leaning.size - strikes_in_spell)
    off_lean_us = median(from_lean_us[first..first + strikes_in_spell]).abs()
    if F64(off_lean_us) <= least_evidence * luck_us { continue }
    off_beat_us = median(from_beat_us[first..first + strikes_in_spell]).abs()
    if off_beat_us < off_lean_us { found.push(reading) }
  }

  found
}
