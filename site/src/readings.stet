// How late each strike was for the rough beat, which is what leans are measured from.
import ./quartiles { median }
import ./rows { Bell, Stroke }

// Each stroke is measured apart, so this is half of the strikes that a habit needs.
pub const fewest_readings = 5

// Many situations are tried, so a lean has to be this many times what luck usually gives.
pub const least_evidence = 3.5

// A strike, and how late it was for the rough beat. `at` counts complete rows, and `index` the
// strikes of its row, both from 0. `lurch_us` is how late it could seem with no fault of its own,
// if the band's change of speed around that row came all at once.
pub data Reading { at: Int, index: Int, bell: Bell, after: Bell?, error_us: Int, lurch_us: Int }

pub fn Reading.less(self, late_us: Int) -> Reading {
  Reading { ..self, error_us: @error_us - late_us }
}

pub fn errors(readings: [Reading]) -> List<Int> { readings.map(reading => reading.error_us) }

// A band that gains speed at the same point again and again isn't leaning.
pub fn could_be_lurch(readings: [Reading], usual_us: Int) -> Bool {
  side = if usual_us < 0 { -1 } else { 1 }
  worse_half = readings.filter(reading => side * reading.error_us >= side * usual_us)
  side * usual_us <= side * median(worse_half.map(reading => reading.lurch_us))
}

// One row's readings, in the order heard.
pub type RoughRow = List<Reading>

pub data ByStroke<T> { hand: T, back: T }

pub fn ByStroke.at(self, stroke: Stroke) -> read T {
  match stroke {
    :hand => @hand
    :back => @back
  }
}
