// Roughly how much of a lean each bell carries with it from place to place. With that taken off,
// what's left of a row's unevenness goes with its places, or with the band's pace.
import ./heard { HeardRow }
import ./quartiles { mean, median }
import ./readings { ByStroke, RoughRow, errors }
import ./rows { Bell, nearest_ms, stroke_of }

// In a short touch, bells that are out may fill most of a place and seem to be its fault. Each pass
// gives more of that back to them.
const passes = 8

// For each stroke, how many milliseconds later each bell usually is than others in the same places.
// It's 0 for a bell that has its place to itself, as in rounds.
pub data OwnLeans { by_stroke: ByStroke<Map<Bell, Int>> }

pub fn OwnLeans.new(rough: ByStroke<List<RoughRow>>) -> OwnLeans {
  OwnLeans {
    by_stroke: ByStroke { hand: at_one_stroke(rough.hand), back: at_one_stroke(rough.back) },
  }
}

fn at_one_stroke(rough: [RoughRow]) -> Map<Bell, Int> {
  // Every row has each bell and each place once, so its mean is the same whatever their order.
  readings = rough.flat_map(row => {
    mean_us = mean(errors(row))
    row.map(reading => reading.less(mean_us))
  })

  by_place = readings.group_by(reading => reading.index).values()
  by_bell = readings.group_by(reading => reading.bell)
  var own_us = Map.of(by_bell.keys(), bell => (bell, 0))
  for _ in 0..passes {
    usual_us =
      by_place.map(here => mean(here.map(reading => reading.error_us - own_us[reading.bell])))
    for bell, own in by_bell {
      own_us[bell] = mean(own.map(reading => reading.error_us - usual_us[reading.index]))
    }
  }

  // Those are from the mean of the bells that move, and should be from the most of them.
  moving = by_bell.filter((_, own) => own.any(reading => reading.index != own[0].index)).keys()
  if not moving.is_empty() {
    agreed_us = median(moving.map(bell => own_us[bell]))
    for bell in moving { own_us[bell] -= agreed_us }
  }

  Map.of(by_bell.keys(), bell => (bell, nearest_ms(own_us[bell])))
}

// The rows with just what goes with each place left in them. A stroke that had too few rows to be
// read is left as it was.
pub fn OwnLeans.taken_off(self, rows: [HeardRow]) -> List<HeardRow> {
  rows.map(row => {
    by_bell = @by_stroke.at(stroke_of(row.number))
    if by_bell.is_empty() { row } else { row.less(row.strikes.map(strike => by_bell[strike.bell])) }
  })
}
