// Finds the leans that last for just a spell, as when ringers tire.
//
// Left in, those pull each row's beat toward them, and at one stroke they pass for a lilt. So this
// goes through the touch a few rows at a time, looking for bells that stand clear of a majority
// which still keeps together. It needn't be the same majority throughout.
import ./quartiles { closest_majority, mean, median, steps }
import ./readings { Reading, could_be_lurch, errors }

// A lean comes or goes wherever it does so for most of this many strikes running.
pub const strikes_in_spell = 9

// Every spell is tried, so a lean has to be this many times what luck usually gives.
const least_evidence = 4.0

// Over so few rows, the rough beat itself can be this far out at the end of a row.
const least_lean_us = 20_000

// A change of pace spreads the majority too, so a lean has to be this many times their spread.
const times_spread = 2

// A swing of pace shows only weakly at the edge of its spell, so a lean has to be this many times
// what one seems to account for.
const times_swing = 6

// `own` and `other` have each bell's readings at the two strokes, less their usual leans. This
// gives the strikes in `own` that lean all the same, each with that lean in microseconds.
pub fn passing_leans(own: [List<Reading>], other: [List<Reading>]) -> List<(Reading, Int)> {
  row_count = own.first()?.size else 0
  if row_count < strikes_in_spell or other.is_empty() { return [] }
  (own_shapes, other_shapes) = (shapes(own), shapes(other))
  least_us = own.map(readings => least_lean(readings))

  var found = List<(Reading, Int)>()
  for nth in 0..row_count {
    first = (nth - strikes_in_spell / 2).clamp(0, row_count - strikes_in_spell)
    end = first + strikes_in_spell

    // Usually nobody is even half that far out, which is quicker to tell than their medians.
    is_anyone_out = any bell in 0..own.size {
      is_mostly_beyond(own[bell][first..end], least_us[bell] / 2)
    }

    if not is_anyone_out { continue }

    swing_us = reach_of_swing(own_shapes[first..end], other_shapes) else continue
    usual_us = own.map(readings => median(errors(readings[first..end])))
    majority = closest_majority(usual_us)
    (agreed_us, spread_us) = (median(majority), majority[majority.size - 1] - majority[0])
    by_pace_us = max(times_spread * spread_us, times_swing * swing_us)
    for bell, readings in own {
      lean_us = usual_us[bell] - agreed_us
      stands_clear = spread_us <= least_us[bell] < lean_us.abs() and by_pace_us < lean_us.abs()
      if not stands_clear { continue }

      spell = readings[first..end].map(reading => reading.less(agreed_us))
      if is_nearer_to(lean_us, spell[nth - first]) and not could_be_lurch(spell, lean_us) {
        found.push((readings[nth], lean_us))
      }
    }
  }

  found
}

// How far luck moves the median of a spell of these errors. A lean that comes or goes would widen
// their spread, so this goes by the usual step, which is smaller by √2.
pub fn luck_in_spell(errors_us: [Int]) -> F64 {
  F64(median(steps(errors_us))) * (2.0 / F64(strikes_in_spell)).sqrt()
}

// The least that counts as a lean for this bell, and the most that the majority may spread.
fn least_lean(readings: [Reading]) -> Int {
  max((least_evidence * luck_in_spell(errors(readings))).to_int_clamped(), least_lean_us)
}

fn is_mostly_beyond(readings: [Reading], limit_us: Int) -> Bool {
  2 * readings.count(reading => reading.error_us > limit_us) > readings.size
    or 2 * readings.count(reading => reading.error_us < -limit_us) > readings.size
}

// A strike that's nearer to the beat is probably just outside the spell.
fn is_nearer_to(lean_us: Int, reading: Reading) -> Bool {
  (reading.error_us - lean_us).abs() < reading.error_us.abs()
}

// How much of the error at the end of a row comes from the tilt of the whole row, and how much from
// its bow, by least squares. `at` counts complete rows.
data Shape { at: Int, tilt_us: Int, bow_us: Int }

fn shapes(by_bell: [List<Reading>]) -> List<Shape> {
  count = by_bell.size
  tilt = List.filled_by(count, index => 2 * index - count + 1)
  bow = tilt.map(from_middle => 3 * from_middle * from_middle - count * count + 1)
  (tilt_weights, bow_weights) = (weights_for(tilt), weights_for(bow))
  List.filled_by(by_bell[0].size, nth => Shape {
    at: by_bell[0][nth].at,
    tilt_us: weighed(by_bell, nth, tilt_weights),
    bow_us: weighed(by_bell, nth, bow_weights),
  })
}

// What each strike's error adds to the end of a curve of this shape that's fitted to its row.
fn weights_for(curve: [Int]) -> List<F64> {
  // The bow of two bells is flat.
  squares = max(curve.sum(height => height * height), 1)
  curve.map(height => F64(height * curve[curve.size - 1]) / F64(squares))
}

fn weighed(by_bell: [List<Reading>], nth: Int, weights: [F64]) -> Int {
  by_bell.sum(own => F64(own[nth].error_us) * weights[own[nth].index]).to_int_clamped()
}

// How far the band's own pace could be moving the end bells in a spell. Late bells misshape just
// their own rows, but a pace that swings within the whole pull, as a lilt does, gives the rows
// between them the opposite shape. It's none if too few of those are complete to tell.
fn reach_of_swing(spell: [Shape], other: [Shape]) -> Int? {
  from = other.partition_point(row => row.at < spell[0].at - 1)
  between = other[from..other.partition_point(row => row.at <= spell[spell.size - 1].at + 1)]
  if 2 * between.size < spell.size { return none }
  max(mirrored(spell, between, row => row.tilt_us), mirrored(spell, between, row => row.bow_us))
}

// How far the rows between go the opposite way, which is negative if they go the same way.
fn mirrored(spell: [Shape], between: [Shape], part: fn(Shape) -> Int) -> Int {
  -mean(spell.map(row => part(row))).sign() * mean(between.map(row => part(row)))
}
