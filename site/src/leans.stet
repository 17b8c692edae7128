// Measures how far each bell usually leans from the majority that keeps the beat, so that the beat
// can be fitted without giving toward anyone's habit.
//
// One row can't show that. With a little scatter, two late bells at the back look just like a
// slower pace. But a late bell takes no longer than the others to come round again, so this takes a
// rough beat from that, and looks over each part of the touch for the bells that agree about
// it.
import ./gait
import ./heard { HeardRow, as_heard, middle_of }
import ./own_leans { OwnLeans }
import ./parts { Part }
import ./quartiles { closest_majority, mean, median, median_slope, quartiles, steps }
import ./readings {
  ByStroke, Reading, RoughRow, could_be_lurch, errors, fewest_readings, least_evidence,
}
import ./rough_beat { Gait }
import ./rows { Bell, Row, nearest_ms }
import ./spells { luck_in_spell, passing_leans, strikes_in_spell }
import ./swings { spacing_of }

// Times are rounded to the millisecond, so even faultless ringing can seem to scatter this much.
const least_scatter_us = 2000

// A place that's out by no more than this isn't worth measuring apart.
const least_shared_us = 5000

// A part that can't be measured alone is measured with this many rows on either side.
const rows_borrowed = 40

// For each strike of each complete row, how many milliseconds late its bell usually is in that
// situation, or in that spell. It's 0 unless the lean is clear, and hasn't lapsed.
pub fn measure(complete: [Row]) -> List<List<Int>> {
  rows = as_heard(complete)
  parts.find(complete).flat_map(part => {
    // In rounds, a pace that swings looks just like bells that lean. Beside changes it doesn't.
    own = rows[part.from..part.to]
    needs_others = part.is_short() or (not part.is_changes and spacing_of(own) == :swinging)
    if needs_others and own.size < rows.size { borrowed(rows, part) } else { leans_in(own) }
  })
}

// The rows nearby may have been rung quite differently. So a row takes their leans only if allowing
// for them makes it more even.
fn borrowed(rows: [HeardRow], part: Part) -> List<List<Int>> {
  first = max(part.from - rows_borrowed, 0)
  nearby = leans_in(rows[first..min(part.to + rows_borrowed, rows.size)])
  List.filled_by(part.to - part.from, nth => {
    (row, leans) = (rows[part.from + nth], nearby[part.from + nth - first])
    if roughness(row.less(leans)) < roughness(row) { leans } else { List.filled(leans.size, 0) }
  })
}

// How far a row's gaps are from being equal.
fn roughness(row: HeardRow) -> Int {
  usual = median(row.gaps())
  row.gaps().sum(gap => (gap - usual).abs())
}

// When every bell takes its turn at a fault in one place, no majority of them is steady. But most
// of the places are. So those are measured first, as if each were a bell in rounds.
fn leans_in(rows: [HeardRow]) -> List<List<Int>> {
  by_stroke = level(rows, gait.measure(rows))
  shared = (if by_stroke.hand.leans_by_place() or by_stroke.back.leans_by_place() {
    leans_of_places(rows)
  } else {
    none
  }) else return leans_of_bells(rows, by_stroke)

  rest = List.filled_by(rows.size, at => rows[at].less(shared[at]))
  var leans = leans_of_bells(rest, level(rest, gait.measure(rest)))
  for at, row in shared {
    for index, ms in row { leans[at][index] += ms }
  }

  // If just some of the bells share a fault, their own leans may explain it with fewer strikes.
  alone = leans_of_bells(rows, level(rows, Gait {}))
  if is_simpler(rows, alone, leans) { alone } else { leans }
}

// Whether these leans make the rows as even as the others do, and leave one more strike on the beat
// in every five rows. Scatter alone seldom gives that.
fn is_simpler(rows: [HeardRow], leans: [List<Int>], others: [List<Int>]) -> Bool {
  var spared = 0, rougher = 0
  for at, row in rows {
    spared += on_beat(leans[at]) - on_beat(others[at])
    rougher += roughness(row.less(leans[at])) - roughness(row.less(others[at]))
  }

  5 * spared > rows.size and rougher <= 0
}

fn is_slight(lean_ms: Int) -> Bool { lean_ms.abs() * 1000 <= least_shared_us }

fn on_beat(leans: [Int]) -> Int { leans.count(ms => is_slight(ms)) }

// It's none unless most places keep the beat, and the rest aren't just a change of speed. One
// that's out has to be shared, too. A bell that never moves, such as a cover, answers for its own
// place.
fn leans_of_places(rows: [HeardRow]) -> List<List<Int>>? {
  own = OwnLeans(rough_beat.read(middle_of(rows), Gait {}))
  as_rounds = own.taken_off(rows).map(row => row.as_rounds())
  if spacing_of(as_rounds) != :faulty { return none }

  leans = leans_of_bells(as_rounds, level(as_rounds, gait.measure(as_rounds)))
    .map(row => row.map(ms => if is_slight(ms) { 0 } else { ms }))
  keeping = leans.count(row => 2 * on_beat(row) > row.size)
  is_any_shared = any index in 0..rows[0].strikes.size {
    leans.any(row => row[index] != 0)
      and rows.any(row => row.strikes[index].bell != rows[0].strikes[index].bell)
  }

  if 2 * keeping > leans.size and is_any_shared { leans } else { none }
}

// The strikes at one stroke, against the beat of the bells that are steadiest there.
data Leveled { steady: List<Bell>, readings: List<Reading> }

// Whether even the steady bells, taken together, are out in some place. This goes by means, so that
// a fault which lasts for just a spell shows too.
fn Leveled.leans_by_place(self) -> Bool {
  by_place = @readings.group_by(reading => reading.index)
  is_one_order = by_place.all((_, here) => here.all(reading => reading.bell == here[0].bell))
  not is_one_order and by_place.any((_, here) => {
    errors_us = errors(here.filter(reading => @steady.has(reading.bell)))
    if errors_us.size < fewest_readings { return false }
    usual_us = mean(errors_us)
    scatter_us = mean(errors_us.map(error_us => (error_us - usual_us).abs())) * 5 / 4
    luck_us = F64(scatter_us) / F64(errors_us.size).sqrt()
    usual_us.abs() > least_shared_us and F64(usual_us.abs()) > least_evidence * luck_us
  })
}

fn level(rows: [HeardRow], usual: Gait) -> ByStroke<Leveled> {
  rough = rough_beat.read(rows, usual)
  ByStroke { hand: level_stroke(rough.hand), back: level_stroke(rough.back) }
}

fn level_stroke(rough: [RoughRow]) -> Leveled {
  if rough.is_empty() { return Leveled { steady: [], readings: [] } }
  steady = steady_bells(rough)
  Leveled { readings: moved_onto(steady, rough), steady }
}

fn leans_of_bells(rows: [HeardRow], leveled: ByStroke<Leveled>) -> List<List<Int>> {
  var leans = rows.map(row => List.filled(row.strikes.size, 0))
  at_hand = take_lasting_leans(leveled.hand.readings, edit leans)
  at_back = take_lasting_leans(leveled.back.readings, edit leans)

  // What's left may still show a lean that lasts for just a spell.
  for (reading, lean_us) in passing_leans(at_hand, at_back) + passing_leans(at_back, at_hand) {
    leans[reading.at][reading.index] += nearest_ms(lean_us)
  }

  leans
}

// Puts the lasting leans of one stroke in `leans`, and returns each bell's readings less those.
fn take_lasting_leans(at_stroke: [Reading], edit leans: List<List<Int>>) -> List<List<Reading>> {
  var by_bell = at_stroke.group_by(reading => reading.bell).values()
  for edit own in by_bell {
    for lean in clear_leans(own) {
      for reading in lean.readings { leans[reading.at][reading.index] = lean.ms }
    }

    for side in [-1, 1] {
      leaning = own.filter(reading => leans[reading.at][reading.index].sign() == side)
      for reading in lapsed(leaning, leans) { leans[reading.at][reading.index] = 0 }
    }

    for edit reading in own { reading.error_us -= leans[reading.at][reading.index] * 1000 }
  }

  by_bell
}

// The bare majority of the bells that keep closest to one beat. A bell is judged by nearly its
// worst miss, so that one with a habit in just one place is left out too.
fn steady_bells(rough: [RoughRow]) -> List<Bell> {
  by_bell = rough.flat_map(row => row).group_by(reading => reading.bell)
  agreed_us = median(closest_majority(by_bell.map((_, own) => median(errors(own)))))
  ranked = by_bell.map((bell, own) => {
    misses = own.map(reading => (reading.error_us - agreed_us).abs()).sorted()
    (misses[misses.size * 7 / 8], bell)
  })

  ranked.sorted()[..=ranked.size / 2].map(((_, bell)) => bell)
}

// Moves the rough beat onto the steady bells. It's tilted to fit them too, since the gait is only
// rough.
fn moved_onto(steady: [Bell], rough: [RoughRow]) -> List<Reading> {
  keeping = rough.map(row => row.filter(reading => steady.has(reading.bell)))
  tilt_us =
    median(keeping.map(row => median_slope(row.map(reading => (reading.index, reading.error_us)))))
  var readings = List<Reading>()
  for at, row in rough {
    start_us = median(keeping[at].map(reading => reading.error_us - reading.index * tilt_us))
    for reading in row {
      readings.push(Reading {
        ..reading,
        error_us: reading.error_us - reading.index * tilt_us - start_us,
      })
    }
  }

  readings
}

data Lean { ms: Int, readings: List<Reading> }

// One bell's leans at one stroke: throughout, and then in each place and after each bell that
// clearly differs from that. The last has the say over a strike that's in several, so those that
// differ most come last.
fn clear_leans(own: [Reading]) -> List<Lean> {
  spread_us = quartiles(errors(own)).spread()
  usual_ms = clear_lean(own, max(spread_us, least_scatter_us))?.ms else 0
  rest = own.map(reading => reading.less(usual_ms * 1000))
  by_place = rest.group_by(reading => reading.index).values()
  by_bell_before = rest.group_by(reading => reading.after).values()
  exceptions = [by_place, by_bell_before]
    .flat_map(situations => clear_leans_among(situations, spread_us))
    .sorted_by(lean => i128(lean.ms) * lean.ms * lean.readings.size)
    .map(lean => Lean { ..lean, ms: usual_ms + lean.ms })
  [Lean { ms: usual_ms, readings: own }] + exceptions
}

// The spread of all a bell's strikes takes in its leans, so several of them could hide each other.
// Its steps within each situation don't, and from scatter alone the spread is under two of those.
fn clear_leans_among(situations: [List<Reading>], spread_us: Int) -> List<Lean> {
  tried = situations.filter(readings => readings.size >= fewest_readings)
  if tried.is_empty() { return [] }

  step_us = median(tried.flat_map(readings => steps(errors(readings))))
  scatter_us = max(min(spread_us, 2 * step_us), least_scatter_us)
  tried.filter_map(readings => clear_lean(readings, scatter_us))
}

// Luck moves a median by about the spread of its values over the root of their number. A few may
// lie close together by luck too, so they count as no tighter than that bell's scatter.
fn clear_lean(readings: [Reading], scatter_us: Int) -> Lean? {
  usual = quartiles(errors(readings))
  luck_us = F64(max(usual.spread(), scatter_us)) / F64(readings.size).sqrt()
  if F64(usual.median.abs()) <= least_evidence * luck_us { return none }
  if could_be_lurch(readings, usual.median) { return none }
  Lean { ms: nearest_ms(usual.median), readings }
}

// A ringer may mend a habit, or come to it late. Of one bell's strikes that lean the same way,
// these are the ones in any spell that's clearly nearer to the beat than to their leans.
fn lapsed(leaning: [Reading], leans: [List<Int>]) -> List<Reading> {
  if leaning.size < strikes_in_spell { return [] }
  from_beat_us = errors(leaning)
  from_lean_us = leaning.map(reading => reading.error_us - leans[reading.at][reading.index] * 1000)
  luck_us = luck_in_spell(from_lean_us)
  var found = List<Reading>()
  for nth, reading in leaning {
    first = (nth - strikes_in_spell / 2).clamp(0, leaning.size - strikes_in_spell)
    off_lean_us = median(from_lean_us[first..first + strikes_in_spell]).abs()
    if F64(off_lean_us) <= least_evidence * luck_us { continue }
    off_beat_us = median(from_beat_us[first..first + strikes_in_spell]).abs()
    if off_beat_us < off_lean_us { found.push(reading) }
  }

  found
}
