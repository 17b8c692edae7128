// Finds the band's usual lilt, and any gap that it leaves before its backstrokes, before anyone's
// lean is known, so that the leans can be measured.
//
// In rounds, a quicker stroke looks just like early bells at the back, and can hide late ones. A
// gap passes for a slower pace, and so does the same at both strokes. This takes the simplest
// account of the ringing, counting against it a lilt, a gap and each bell that it leaves out of
// step. It goes by means, since they add up the same way however the bells change places.
import ./heard { HeardRow, middle_of }
import ./own_leans { OwnLeans }
import ./quartiles { closest_majority, mean, median }
import ./readings { ByStroke, Reading, RoughRow, errors }
import ./rough_beat { Gait, more_at_hand }
import ./rows { Bell }
import ./swings { spacing_of }

// A misfit is the square of how far a bell is from a beat, and luck usually gives 100. This much
// means that the bell is out of step, and being further out makes that no less likely.
const stray_cost = 1000

// A bell that's out at one stroke is often out at the other, so that costs only this much in all.
const both_strokes_percent = 125

const lilt_cost = 1000

// A gap frees the beat from the time that the bells take to come round. Without that, small habits
// at one end could pass for a pace, so it costs more than a bell does.
const gap_cost = 1600

// Of two gaits with a gap that fit equally well, the one that moves a row less is the likelier.
const cost_per_ms = 5

// The rough beat can be this far out even for faultless ringing.
const least_luck_us = 600

// This many of each stroke's best tilts are tried with those of the other.
const tilts_tried = 4

// Its lilt and its gap are both 0 unless some whole pull was heard.
pub fn measure(rows: [HeardRow]) -> Gait {
  middle = middle_of(rows)
  rough = rough_beat.read(middle, Gait {})

  // A gap could make any straight stretch of a swing in the pace pass for the beat. Bells that
  // carry their leans from place to place can blur into a swing, so it has to outlast taking those
  // off.
  is_swinging =
    spacing_of(middle) == :swinging and spacing_of(OwnLeans(rough).taken_off(middle)) == :swinging
  simplest(rough, not is_swinging)
}

fn simplest(rough: ByStroke<List<RoughRow>>, allows_gap: Bool) -> Gait {
  if rough.hand.is_empty() or rough.back.is_empty() { return Gait {} }
  (hands, backs) = (ordinary_rows(rough.hand), ordinary_rows(rough.back))
  laps = usual_laps(hands, backs)
  if laps.is_empty() { return Gait {} }
  (at_hand, at_back) = (courses(hands), courses(backs))

  var candidates = without_gap(laps, at_hand, at_back)
  if allows_gap {
    // A band that gains speed at the same point again and again can seem to leave a gap this large.
    lurch_us = median(backs.map(row => row[0].lurch_us)).abs()
    candidates.append(with_gap(laps, at_hand, at_back).filter(gait => gait.gap_us.abs() > lurch_us))
  }

  costed = candidates.filter_map(gait => (gait, try cost(gait, laps, at_hand, at_back)))
  costed.min_by(((_, total)) => total)?.0 else panic("a gait with no gap always has a cost")
}

// The lilt shows in the course of any steady bell that moves, or in the laps of any two that don't.
fn without_gap(laps: [Lap], at_hand: [Course], at_back: [Course]) -> List<Gait> {
  var lilts_us: List<Int> = [0]
  for at, lap in laps {
    lilts_us.push((at_hand[at].slope_us - at_back[at].slope_us) / 2)
    for other in laps[..at] {
      apart = lap.more_at_hand - other.more_at_hand
      if apart != 0 { lilts_us.push((lap.late_us - other.late_us) * 100 / apart) }
    }
  }

  lilts_us.map(lilt_us => Gait { lilt_us })
}

// With a gap, only the rows themselves show each stroke's pace, and the gap is what's left of a
// lap.
fn with_gap(laps: [Lap], at_hand: [Course], at_back: [Course]) -> List<Gait> {
  (hand_tilts_us, back_tilts_us) = (likely_tilts(at_hand), likely_tilts(at_back))
  var tilts_and_lilts = (hand_tilts_us + back_tilts_us).map(tilt_us => (tilt_us, 0))
  for hand_us in hand_tilts_us {
    for back_us in back_tilts_us {
      tilt_us = (hand_us + back_us) / 2
      tilts_and_lilts.extend([(tilt_us, 0), (tilt_us, hand_us - tilt_us)])
    }
  }

  tilts_and_lilts.map(((tilt_us, lilt_us)) => {
    Gait { lilt_us, gap_us: left_of_lap(laps, lilt_us) - tilt_us * laps.size }
  })
}

// The tilt shows in the course of any steady bell that moves, or from any one to another.
fn likely_tilts(by_bell: [Course]) -> List<Int> {
  var tilts_us = by_bell.filter(own => own.wander > 0).map(own => own.slope_us)
  for at, own in by_bell {
    for other in by_bell[..at] {
      apart = own.index - other.index
      if apart != 0 { tilts_us.push((own.late_us - other.late_us) * 100 / apart) }
    }
  }

  ranked = tilts_us.map(tilt_us => (misfits(by_bell, tilt_us).sum(), tilt_us)).sorted()
  ranked.first_items(tilts_tried).map(((_, tilt_us)) => tilt_us)
}

// How much longer than the rough beat allows most bells take to come round, given this lilt.
fn left_of_lap(laps: [Lap], lilt_us: Int) -> Int {
  median(laps.map(lap => lap.late_us - lilt_us * lap.more_at_hand / 100))
}

// It's none for a gap that still leaves most of the bells out of step.
fn cost(gait: Gait, laps: [Lap], at_hand: [Course], at_back: [Course]) -> i128? {
  // Whatever a gait leaves of the laps is the rough beat's own error, at both strokes.
  off_us = (left_of_lap(laps, gait.lilt_us) - gait.gap_us) / laps.size
  hand = misfits(at_hand, off_us + gait.lilt_us)
  back = misfits(at_back, off_us - gait.lilt_us)
  worst = (hand + back).max() else panic("there are bells")
  most = max(worst, stray_cost) * both_strokes_percent / 100
  by_bells = List.filled_by(hand.size, at => min(hand[at] + back[at], most)).sum()

  // Where there's no scatter, a lilt that fits better can't be put down to luck.
  luck = usual_luck(at_hand)
  by_lilt = if gait.lilt_us == 0 { 0 } else { lilt_cost * luck / (luck + squared(least_luck_us)) }
  if gait.gap_us == 0 { return by_bells + by_lilt }
  if worst > stray_cost { return none }

  moved_us = gait.gap_us.abs() + gait.lilt_us.abs() * laps.size
  by_bells + by_lilt + gap_cost + cost_per_ms * moved_us / 1000
}

// Leaves out the rows that are over twice as rough as usual, since one of them could sway a mean.
fn ordinary_rows(rows: [RoughRow]) -> List<RoughRow> {
  misses_us = rows.map(row => row.sum(reading => reading.error_us.abs()))
  most_us = 2 * median(misses_us)
  List.filled_by(rows.size, at => at).filter(at => misses_us[at] <= most_us).map(at => rows[at])
}

// A bell's way round from handstroke to backstroke. `late_us` is how much longer it took than the
// rough beat allows, and `more_at_hand` is in hundredths of a gap.
data Lap { bell: Bell, late_us: Int, more_at_hand: Int }

// One for each bell, in order of number.
fn usual_laps(hands: [RoughRow], backs: [RoughRow]) -> List<Lap> {
  var laps = List<Lap>()
  for hand in hands {
    back = backs.get(backs.partition_point(row => row[0].at < hand[0].at)) else break
    if back[0].at == hand[0].at + 1 { laps.append(laps_between(hand, back)) }
  }

  by_bell = laps.group_by(lap => lap.bell)
  by_bell.keys().sorted().map(bell => Lap {
    bell,
    late_us: mean(by_bell[bell].map(lap => lap.late_us)),
    more_at_hand: mean(by_bell[bell].map(lap => lap.more_at_hand)),
  })
}

fn laps_between(hand: [Reading], back: [Reading]) -> List<Lap> {
  laps = hand.map(from => {
    to = back.first_where(other => other.bell == from.bell) else panic("it's complete")
    Lap {
      bell: from.bell,
      late_us: to.error_us - from.error_us,
      more_at_hand: more_at_hand(from.index, to.index, hand.size) * 100,
    }
  })

  // The rough beat goes at the pace of the median lap.
  allowed_us = median(laps.map(lap => lap.late_us))
  laps.map(lap => Lap { ..lap, late_us: lap.late_us - allowed_us })
}

// The line through one bell's errors at one stroke, against its index in the row. `index` is its
// mean in hundredths, and `wander` the variance of that, which is 0 for a bell that never moves.
// `luck` is the square of how far scatter usually moves such a line.
data Course { index: Int, wander: Int, late_us: Int, slope_us: Int, luck: i128 }

fn Course.late_at(self, index: Int) -> Int { @late_us + (index * 100 - @index) * @slope_us / 100 }

fn Course.late_for(self, tilt_us: Int) -> Int { @late_us - @index * tilt_us / 100 }

fn Course.aslant(self, tilt_us: Int) -> i128 { squared(@slope_us - tilt_us) * @wander / 10_000 }

// One for each bell, in order of number. A habit that shows in just some rows moves their means,
// and so every bell's course. So the rows are then lined up by where most bells are on those
// courses.
fn courses(rows: [RoughRow]) -> List<Course> {
  rough = courses_from(rows, row => mean(errors(row)))
  lined_up = courses_from(rows, row => {
    median(row.map(reading => reading.error_us - rough[reading.bell].late_at(reading.index)))
  })

  lined_up.keys().sorted().map(bell => lined_up[bell])
}

fn courses_from(rows: [RoughRow], level: fn([Reading]) -> Int) -> Map<Bell, Course> {
  var points = Map<Bell, List<(Int, Int)>>()
  for row in rows {
    level_us = level(row)
    for reading in row {
      points.get_or_insert(reading.bell, [])
        .push((reading.index * 100, reading.error_us - level_us))
    }
  }

  Map.of(points.keys(), bell => (bell, course_through(points[bell])))
}

fn course_through(points: [(Int, Int)]) -> Course {
  (index, late_us) = (mean(points.map(((x, _)) => x)), mean(points.map(((_, y)) => y)))
  wander = mean(points.map(((x, _)) => (x - index) * (x - index)))
  together = mean(points.map(((x, y)) => (x - index) * (y - late_us)))
  slope_us = if wander == 0 { 0 } else { together * 100 / wander }
  scatter = points.sum(((x, y)) => squared(y - late_us - (x - index) * slope_us / 100))
  Course { index, wander, late_us, slope_us, luck: scatter / squared(points.size) }
}

// Each bell's misfit to the beat with this tilt that most of them are nearest to. A bare majority
// has to keep that beat, so only the rest can be let off as out of step.
fn misfits(by_bell: [Course], tilt_us: Int) -> List<i128> {
  agreed_us = mean(closest_majority(by_bell.map(own => own.late_for(tilt_us))))
  luck = usual_luck(by_bell) + squared(least_luck_us)
  found = by_bell.map(own => {
    (squared(own.late_for(tilt_us) - agreed_us) + own.aslant(tilt_us)) * 100 / luck
  })

  most = max(found.sorted()[found.size / 2], stray_cost)
  found.map(misfit => min(misfit, most))
}

// A habit in just some rows adds to a bell's own scatter, so this goes by one of the steadier
// bells.
fn usual_luck(by_bell: [Course]) -> i128 { by_bell.map(own => own.luck).sorted()[by_bell.size / 4] }

fn squared(value: Int) -> i128 { i128(value) * value }
