// Works out the shapes of the histogram and the timeline.
import ./analysis { Analysis, Blow, JudgedRow }
import ./rows { RowNumber, nearest_ms }
import ./scales { Scale }

pub const bins_each_side = 10

pub fn bin_width(scale: Scale) -> Int { scale.reach.ceil_div(bins_each_side) }

// How many strikes fall in each bin. The middle bin is centered on the beat, and the outer two also
// take whatever lies beyond them.
pub fn histogram(blows: [Blow], scale: Scale) -> List<Int> {
  claim result.size == 2 * bins_each_side + 1 and result.sum() == blows.size

  step = bin_width(scale)
  var counts = List.filled(2 * bins_each_side + 1, 0)
  for blow in blows {
    distance = min((blow.error().abs() + step / 2) / step, bins_each_side)
    counts[bins_each_side + distance * blow.error().sign()] += 1
  }

  counts
}

// The timeline is drawn in these units, and then stretched to fit.
pub const width = 1200
pub const height = 160

// The rows that the timeline spans, whether they're complete or broken.
pub data Span { first: RowNumber, last: RowNumber } where first <= last

pub fn Span.new(analysis: Analysis) -> Span {
  numbers = (analysis.touch_rows.complete + analysis.touch_rows.broken).map(row => row.number)
  Span {
    first: numbers.min() else panic("an analysis has rows"),
    last: numbers.max() else panic("an analysis has rows"),
  }
}

pub fn Span.size(self) -> Int { @last - @first + 1 }

// `part` is how far through the row, from 0 to 1.
pub fn Span.x(self, row: Int, part: F64 = 0.0) -> Int {
  ((F64(row - @first) + part) * F64(width) / F64(@size())).round().to_int_clamped()
}

// Late is up.
pub fn error_y(error: Int, scale: Scale) -> Int {
  ((1.0 - scale.share(error)) * F64(height) / 2.0).round().to_int_clamped()
}

// An SVG path with a dot for each strike. In a long peal many coincide, and those are drawn once.
pub fn dots(blows: [Blow], bell_count: Int, span: Span, scale: Scale) -> Text {
  var points = Set<(Int, Int)>(), path = ""
  for blow in blows {
    points.add(
      (span.x(blow.row, (F64(blow.place) - 0.5) / F64(bell_count)), error_y(blow.error(), scale))
    )
  }

  for (x, y) in points { path.add("M{x} {y}h0") }
  path
}

// The paces at the top and the bottom of their chart, in milliseconds.
pub data PaceRange { quickest: Int, slowest: Int } where quickest < slowest

// There's always some room to spare, so that a steady band's line looks steady.
pub fn PaceRange.new(analysis: Analysis) -> PaceRange {
  paces = analysis.rows.map(row => nearest_ms(row.pace_us))
  PaceRange {
    quickest: ((paces.min() else panic("an analysis has rows")) - 5).round_down(10),
    slowest: ((paces.max() else panic("an analysis has rows")) + 5).round_up(10),
  }
}

// An SVG path through the pace of each judged row, with a gap wherever rows were set aside.
pub fn pace_line(judged: [JudgedRow], span: Span, range: PaceRange) -> Text {
  var path = ""
  for at, row in judged {
    y = (row.pace_us - range.quickest * 1000) * height / ((range.slowest - range.quickest) * 1000)
    is_joined = at > 0 and judged[at - 1].number + 1 == row.number
    path.add(
      if is_joined { "L{span.x(row.number, 0.5)} {y}" } else { "M{span.x(row.number, 0.5)} {y}h0" }
    )
  }

  path
}
