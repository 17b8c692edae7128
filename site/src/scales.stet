// How an error is placed and colored on a chart.
import ./analysis { Analysis }
import ./quartiles { Quartiles, median }
import ./scopes { Scope }

// A chart runs from `reach` milliseconds early to as many late. That depends on all the strikes
// that count and not on the filter, so a bar that looks longer after a click is longer.
pub data Scale { reach: Int } where reach > 0

pub fn Scale.new(analysis: Analysis, scope: Scope) -> Scale {
  // A touch that's left out whole still has its timeline to draw.
  shown = if scope.keeps_any(analysis) { scope } else { Scope.every_row }
  typical_miss = median(shown.select(analysis).map(blow => blow.error().abs()))
  Scale { reach: max(typical_miss * 5, 80).round_up(20) }
}

// One that has room for each of these bars and its whisker.
pub fn Scale.around(bars: [Quartiles]) -> Scale {
  Scale { reach: max(bars.map(bar => max(-bar.low, bar.high)).max() else 0, 80) }
}

// From -1 for the earliest that a chart can show, to 1 for the latest.
pub fn Scale.share(self, error: Int) -> F64 { F64(error.clamp(-@reach, @reach)) / F64(@reach) }

// How far across a chart an error lies, in percent.
pub fn Scale.across(self, error: Int) -> F64 { 50.0 + 50.0 * @share(error) }

pub type Tone = early | on_beat | late

// An error that's no larger than `allowed` is drawn in gray.
pub fn tone(error: Int, allowed: Int = 9) -> Tone {
  if error < -allowed { :early } else if error > allowed { :late } else { :on_beat }
}

expect [-500, -80, 0, 40].map(error => Scale { reach: 80 }.across(error)) == [0.0, 0.0, 50.0, 75.0]
expect [-10, -9, 9, 10].map(error => tone(error)) == [:early, :on_beat, :on_beat, :late]
