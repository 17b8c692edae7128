// A passage is the dozen rows that the page shows close up. It's known by its first row.
import ./analysis { Analysis, Blow, JudgedRow }
import ./plots { Span }
import ./rows { Row }
import ./scopes { Scope }

pub const length = 12

pub fn last_start(span: Span) -> Int { max(span.last - length + 1, span.first) }

// A passage starts at handstroke, unless it's pressed against an end of the touch.
pub fn start_near(row: Int, span: Span) -> Int {
  claim span.first <= result <= span.last
  claim result == span.first or result + length - 1 <= span.last

  if row >= last_start(span) { return last_start(span) }
  if row <= span.first { return span.first }
  max(if row % 2 == 0 { row - 1 } else { row }, span.first)
}

// Paging either way moves on, until it reaches that end of the touch, and skips no row.
pub fn earlier(start: Int, span: Span) -> Int {
  require span.first <= start <= last_start(span)
  claim start - length <= result and (result < start or start == span.first)

  // This rounds down to a handstroke, so it goes back one row less.
  start_near(start - length + 1, span)
}

pub fn later(start: Int, span: Span) -> Int {
  require span.first <= start <= last_start(span)
  claim result <= start + length and (start < result or start == last_start(span))

  start_near(start + length, span)
}

// The start of the passage in which these strikes miss the beat by the most in all.
pub fn roughest(blows: [Blow], span: Span) -> Int {
  var missed_by_row = List.filled(span.size(), 0)
  for blow in blows { missed_by_row[blow.row - span.first] += blow.error().abs() }

  var best = span.first, most = 0
  for row in span.first..=last_start(span) {
    start = start_near(row, span)
    missed = missed_by_row[start - span.first..].first_items(length).sum()
    if missed > most { (best, most) = (start, missed) }
  }

  best
}

// The same, but it starts within the rows that count unless that would take it past the last row.
pub fn roughest_in(blows: [Blow], analysis: Analysis, scope: Scope, span: Span) -> Int {
  (:changes_only, some(found)) = (scope, analysis.changes) else return roughest(blows, span)
  min(roughest(blows, Span { first: found.first, last: found.last }), last_start(span))
}

pub type Line = judged(JudgedRow) | set_aside(Row)

pub fn Line.number(self) -> Int {
  match self {
    :judged(row) => row.number
    :set_aside(row) => row.number
  }
}

pub fn lines(analysis: Analysis, start: Int) -> List<Line> {
  judged = analysis.rows.filter(row => start <= row.number < start + length)
  broken = analysis.touch_rows.broken.filter(row => start <= row.number < start + length)
  (judged.map(row => Line.judged(row)) + broken.map(row => Line.set_aside(row))).sorted_by(
    line => line.number()
  )
}
