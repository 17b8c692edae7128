// Moves the rough beat onto the majority of the bells that agree about it. What's then left in a
// strike's reading is its bell's own error.
import ./heard { HeardRow }
import ./quartiles { closest_majority, median, median_slope }
import ./readings { ByStroke, Reading, RoughRow, errors }
import ./rough_beat { Gait }
import ./rows { Bell }

// The strikes at one stroke, against the beat of the bells that are steadiest there.
pub data Leveled { steady: List<Bell>, readings: List<Reading> }

pub fn level(rows: [HeardRow], usual: Gait) -> ByStroke<Leveled> {
  rough = rough_beat.read(rows, usual)
  ByStroke { hand: level_stroke(rough.hand), back: level_stroke(rough.back) }
}

fn level_stroke(rough: [RoughRow]) -> Leveled {
  if rough.is_empty() { return Leveled { steady: [], readings: [] } }
  steady = steady_bells(rough)
  Leveled { readings: moved_onto(steady, rough), steady }
}

// The bare majority of the bells that keep closest to one beat. A bell is judged by nearly its
// worst miss, so that one with a habit in just one place is left out too.
fn steady_bells(rough: [RoughRow]) -> List<Bell> {
  by_bell = rough.flat_map(row => row).group_by(reading => reading.bell)
  agreed_us = median(closest_majority(by_bell.map((_, own) => median(errors(own)))))
  ranked = by_bell.map((bell, own) => {
    misses = own.map(reading => (reading.error_us - agreed_us).abs()).sorted()
    (misses[misses.size * 7 / 8], bell)
  })

  ranked.sorted()[..=ranked.size / 2].map(((_, bell)) => bell)
}

// The beat is tilted to fit the steady bells too, since the gait is only rough.
fn moved_onto(steady: [Bell], rough: [RoughRow]) -> List<Reading> {
  keeping = rough.map(row => row.filter(reading => steady.has(reading.bell)))
  tilt_us =
    median(keeping.map(row => median_slope(row.map(reading => (reading.index, reading.error_us)))))
  var readings = List<Reading>()
  for at, row in rough {
    start_us = median(keeping[at].map(reading => reading.error_us - reading.index * tilt_us))
    for reading in row {
      readings.push(Reading {
        ..reading,
        error_us: reading.error_us - reading.index * tilt_us - start_us,
      })
    }
  }

  readings
}
