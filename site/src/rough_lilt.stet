// Finds the band's usual lilt before anyone's lean is known, so that the leans can be measured.
//
// In rounds, a quicker stroke looks just like early bells at the back, and can hide late ones. But
// a lilt has to suit most of the bells at both strokes, and the time that they take to come round.
// This goes by means, since they add up the same way however the bells change places.
import ./leans { Reading }
import ./quartiles { closest_majority, mean, median }
import ./rows { Bell }

// A lilt that suits different bells at each stroke is easier to find by luck than one that suits
// the same bells at both. So it has to fit this many times better.
const changed_majority_cost = 4

// How much slower than the mean the handstrokes go. It's 0 unless some whole pull was heard.
pub fn measure(by_stroke: [List<List<Reading>>]) -> Int {
  if by_stroke.any(rows => rows.is_empty()) { return 0 }
  (hands, backs) = (ordinary_rows(by_stroke[0]), ordinary_rows(by_stroke[1]))
  laps = usual_laps(hands, backs)
  if laps.is_empty() { return 0 }
  (at_hand, at_back) = (courses(hands), courses(backs))

  // The lilt shows in the course of any steady bell that moves, or in the laps of any two that
  // don't.
  var candidates: List<Int> = [0]
  for at, lap in laps {
    candidates.push((at_hand[lap.bell].slope_us - at_back[lap.bell].slope_us) / 2)
    for other in laps[..at] {
      apart = lap.more_at_hand - other.more_at_hand
      if apart != 0 { candidates.push((lap.late_us - other.late_us) * 100 / apart) }
    }
  }

  best = candidates.min_by(lilt_us => {
    // Whatever a lilt leaves of the laps is the rough beat's own error, at both strokes.
    off_us = median(laps.map(lap => lap.late_us - lilt_us * lap.more_at_hand / 100)) / laps.size
    (hand_tilt_us, back_tilt_us) = (off_us + lilt_us, off_us - lilt_us)
    by_any_bells = misfit(at_hand, hand_tilt_us) + misfit(at_back, back_tilt_us)
    by_same_bells = shared_misfit(at_hand, hand_tilt_us, at_back, back_tilt_us)
    min(by_same_bells, by_any_bells * changed_majority_cost)
  })

  best else panic("there are candidates")
}

// Leaves out the rows that are over twice as rough as usual, since one of them could sway a mean.
fn ordinary_rows(rows: [List<Reading>]) -> List<List<Reading>> {
  misses_us = rows.map(row => row.sum(reading => reading.error_us.abs()))
  most_us = 2 * median(misses_us)
  List.filled_by(rows.size, at => at).filter(at => misses_us[at] <= most_us).map(at => rows[at])
}

// How many more handstroke gaps than backstroke gaps lie between two strikes of a whole pull.
pub fn more_at_hand(hand_index: Int, back_index: Int, bell_count: Int) -> Int {
  (bell_count - 1 - hand_index) - (back_index + 1)
}

// A bell's way round from handstroke to backstroke. `late_us` is how much longer it took than the
// rough beat allows, and `more_at_hand` is in hundredths of a gap.
data Lap { bell: Bell, late_us: Int, more_at_hand: Int }

// One for each bell.
fn usual_laps(hands: [List<Reading>], backs: [List<Reading>]) -> List<Lap> {
  var laps = List<Lap>()
  for hand in hands {
    back = backs.get(backs.partition_point(row => row[0].at < hand[0].at)) else break
    if back[0].at == hand[0].at + 1 { laps.append(laps_between(hand, back)) }
  }

  laps.group_by(lap => lap.bell).map((bell, own) => Lap {
    bell,
    late_us: mean(own.map(lap => lap.late_us)),
    more_at_hand: mean(own.map(lap => lap.more_at_hand)),
  })
}

fn laps_between(hand: [Reading], back: [Reading]) -> List<Lap> {
  laps = hand.map(from => {
    to = back.first_where(other => other.bell == from.bell) else panic("it's complete")
    Lap {
      bell: from.bell,
      late_us: to.error_us - from.error_us,
      more_at_hand: more_at_hand(from.index, to.index, hand.size) * 100,
    }
  })

  // The rough beat goes at the pace of the median lap.
  allowed_us = median(laps.map(lap => lap.late_us))
  laps.map(lap => Lap { ..lap, late_us: lap.late_us - allowed_us })
}

// The line through one bell's errors at one stroke, against its index in the row. `index` is its
// mean in hundredths, and `wander` the variance of that, which is 0 for a bell that never moves.
data Course { index: Int, wander: Int, late_us: Int, slope_us: Int }

fn Course.late_for(self, tilt_us: Int) -> Int { @late_us - @index * tilt_us / 100 }

fn Course.aslant(self, tilt_us: Int) -> i128 { squared(@slope_us - tilt_us) * @wander / 10_000 }

fn courses(rows: [List<Reading>]) -> Map<Bell, Course> {
  var points = Map<Bell, List<(Int, Int)>>()
  for row in rows {
    mean_us = mean(row.map(reading => reading.error_us))
    for reading in row {
      points.get_or_insert(reading.bell, []).push((reading.index * 100, reading.error_us - mean_us))
    }
  }

  Map.of(points.keys(), bell => (bell, course_through(points[bell])))
}

fn course_through(points: [(Int, Int)]) -> Course {
  (index, late_us) = (mean(points.map(((x, _)) => x)), mean(points.map(((_, y)) => y)))
  wander = mean(points.map(((x, _)) => (x - index) * (x - index)))
  together = mean(points.map(((x, y)) => (x - index) * (y - late_us)))
  Course { index, wander, late_us, slope_us: if wander == 0 { 0 } else { together * 100 / wander } }
}

// How far a bare majority of the bells are from keeping one beat with this tilt, as a sum of
// squares.
fn misfit(by_bell: Map<Bell, Course>, tilt_us: Int) -> i128 {
  lates_us = closest_majority(by_bell.map((_, own) => own.late_for(tilt_us)))
  agreed_us = mean(lates_us)
  aslant = by_bell.map((_, own) => own.aslant(tilt_us))
  lates_us.sum(late_us => squared(late_us - agreed_us)) + aslant.sorted()[..lates_us.size].sum()
}

// How late one bell is for the tilted beat at each stroke, and how far it runs across them.
data Standing { hand_us: Int, back_us: Int, aslant: i128 }

fn Standing.misfit(self, hand_us: Int, back_us: Int) -> i128 {
  squared(@hand_us - hand_us) + squared(@back_us - back_us) + @aslant
}

// The misfit at both strokes, when the majority has to be the same bells at each.
fn shared_misfit(
  at_hand: Map<Bell, Course>,
  hand_tilt_us: Int,
  at_back: Map<Bell, Course>,
  back_tilt_us: Int,
) -> i128 {
  standings = at_hand.map((bell, hand) => Standing {
    hand_us: hand.late_for(hand_tilt_us),
    back_us: at_back[bell].late_for(back_tilt_us),
    aslant: hand.aslant(hand_tilt_us) + at_back[bell].aslant(back_tilt_us),
  })

  misfits = standings.map(keeper => {
    nearest = standings.sorted_by(other => other.misfit(keeper.hand_us, keeper.back_us))
    majority = nearest[..=nearest.size / 2]
    hand_us = mean(majority.map(own => own.hand_us))
    back_us = mean(majority.map(own => own.back_us))
    majority.sum(own => own.misfit(hand_us, back_us))
  })

  misfits.min() else panic("there are bells")
}

fn squared(value: Int) -> i128 { i128(value) * value }
