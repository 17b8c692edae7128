// Measures each bell's leans from its leveled readings. A lean counts only where it's clear, and
// hasn't lapsed.
import ./heard { HeardRow }
import ./leveling { Leveled }
import ./quartiles { median, quartiles, steps }
import ./readings { ByStroke, Reading, could_be_lurch, errors, fewest_readings, least_evidence }
import ./rows { nearest_ms }
import ./spells { luck_in_spell, passing_leans, strikes_in_spell }

// Times are rounded to the millisecond, so even faultless ringing can seem to scatter this much.
const least_scatter_us = 2000

// For each strike of each row, its lean in milliseconds.
pub fn leans_of_bells(rows: [HeardRow], leveled: ByStroke<Leveled>) -> List<List<Int>> {
  var leans = rows.map(row => List.filled(row.strikes.size, 0))
  at_hand = take_lasting_leans(leveled.hand.readings, edit leans)
  at_back = take_lasting_leans(leveled.back.readings, edit leans)

  // What's left may still show a lean that lasts for just a spell.
  for (reading, lean_us) in passing_leans(at_hand, at_back) + passing_leans(at_back, at_hand) {
    leans[reading.at][reading.index] += nearest_ms(lean_us)
  }

  leans
}

// Puts the lasting leans of one stroke in `leans`, and returns each bell's readings less those.
fn take_lasting_leans(at_stroke: [Reading], edit leans: List<List<Int>>) -> List<List<Reading>> {
  var by_bell = at_stroke.group_by(reading => reading.bell).values()
  for edit own in by_bell {
    for lean in clear_leans(own) {
      for reading in lean.readings { leans[reading.at][reading.index] = lean.ms }
    }

    for side in [-1, 1] {
      leaning = own.filter(reading => leans[reading.at][reading.index].sign() == side)
      for reading in lapsed(leaning, leans) { leans[reading.at][reading.index] = 0 }
    }

    for edit reading in own { reading.error_us -= leans[reading.at][reading.index] * 1000 }
  }

  by_bell
}

data Lean { ms: Int, readings: List<Reading> }

// One bell's leans at one stroke: throughout, and then in each place and after each bell that
// clearly differs from that. The last has the say over a strike that's in several, so those that
// differ most come last.
fn clear_leans(own: [Reading]) -> List<Lean> {
  spread_us = quartiles(errors(own)).spread()
  usual_ms = clear_lean(own, max(spread_us, least_scatter_us))?.ms else 0
  rest = own.map(reading => reading.less(usual_ms * 1000))
  by_place = rest.group_by(reading => reading.index).values()
  by_bell_before = rest.group_by(reading => reading.after).values()
  exceptions = [by_place, by_bell_before]
    .flat_map(situations => clear_leans_among(situations, spread_us))
    .sorted_by(lean => i128(lean.ms) * lean.ms * lean.readings.size)
    .map(lean => Lean { ..lean, ms: usual_ms + lean.ms })
  [Lean { ms: usual_ms, readings: own }] + exceptions
}

// The spread of all a bell's strikes takes in its leans, so several of them could hide each other.
// Its steps within each situation don't, and from scatter alone the spread is under two of those.
fn clear_leans_among(situations: [List<Reading>], spread_us: Int) -> List<Lean> {
  tried = situations.filter(readings => readings.size >= fewest_readings)
  if tried.is_empty() { return [] }

  step_us = median(tried.flat_map(readings => steps(errors(readings))))
  scatter_us = max(min(spread_us, 2 * step_us), least_scatter_us)
  tried.filter_map(readings => clear_lean(readings, scatter_us))
}

// Luck moves a median by about the spread of its values over the root of their number. A few may
// lie close together by luck too, so they count as no tighter than that bell's scatter.
fn clear_lean(readings: [Reading], scatter_us: Int) -> Lean? {
  usual = quartiles(errors(readings))
  luck_us = F64(max(usual.spread(), scatter_us)) / F64(readings.size).sqrt()
  if F64(usual.median.abs()) <= least_evidence * luck_us { return none }
  if could_be_lurch(readings, usual.median) { return none }
  Lean { ms: nearest_ms(usual.median), readings }
}

// A ringer may mend a habit, or come to it late. Of one bell's strikes that lean the same way,
// these are the ones in any spell that's clearly nearer to the beat than to their leans.
fn lapsed(leaning: [Reading], leans: [List<Int>]) -> List<Reading> {
  if leaning.size < strikes_in_spell { return [] }
  from_beat_us = errors(leaning)
  from_lean_us = leaning.map(reading => reading.error_us - leans[reading.at][reading.index] * 1000)
  luck_us = luck_in_spell(from_lean_us)
  var found = List<Reading>()
  for nth, reading in leaning {
    first = (nth - strikes_in_spell / 2).clamp(0, leaning.size - strikes_in_spell)
    off_lean_us = median(from_lean_us[first..first + strikes_in_spell]).abs()
    if F64(off_lean_us) <= least_evidence * luck_us { continue }
    off_beat_us = median(from_beat_us[first..first + strikes_in_spell]).abs()
    if off_beat_us < off_lean_us { found.push(reading) }
  }

  found
}
