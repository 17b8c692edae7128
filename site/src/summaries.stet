// The figures behind the charts.
import ./analysis { Analysis, Blow }
import ./filters { Choice, Facet, Filter }
import ./quartiles { Quartiles, are_quartiles, is_median, median, quartiles }
import ./rows { nearest_ms }
import ./scopes { Scope, counted }

// It takes this many strikes to say how a ringer does in some situation, and a lean of this much.
pub const fewest_strikes = 10
pub const least_lean_ms = 15

pub table Side | title: Str {
  early        | "Early"
  late         | "Late"
}

// How some strikes went. `errors` is in milliseconds, and `typical_miss` is their median distance
// from the beat in either direction.
pub data Summary {
  count: Int,
  early: Int,
  late: Int,
  stumbles: Int,
  errors: Quartiles,
  typical_miss: Int,
}

// How early or late the strikes usually are.
pub fn Summary.lean(self) -> Int { @errors.median }

pub fn Summary.side(self) -> Side {
  if @lean() < 0 { :early } else { :late }
}

// How many of the strikes fell on the side that they lean to.
pub fn Summary.agreeing(self) -> Int {
  match @side() {
    :early => @early
    :late => @late
  }
}

// A ringer's habit and a suspect bell both need strikes that are clearly out on one side.
pub fn Summary.is_clearly_out(self) -> Bool {
  @lean().abs() >= least_lean_ms and @agreeing() * 4 >= @count * 3
}

// Rounds down, so that 100 always means all of them.
pub fn Summary.clean_percent(self) -> Int { (@count - @stumbles) * 100 / @count }

pub fn summarize(blows: [Blow]) -> Summary? {
  claim (result is none) == blows.is_empty()
  claim if result is some(summary) {
    summary.count == blows.size
      and summary.early == blows.count(blow => blow.time < blow.due)
      and summary.late == blows.count(blow => blow.time > blow.due)
      and summary.stumbles == blows.count(blow => (blow.time - blow.due).abs() > 50)
  }

  claim if result is some(summary) {
    are_quartiles(summary.errors, blows.map(blow => blow.time - blow.due))
      and is_median(summary.typical_miss, blows.map(blow => (blow.time - blow.due).abs()))
  }

  // "Usually" never overstates: at least half of the strikes were that late, or that early.
  claim if result is some(summary) {
    2 * blows.count(blow => blow.time - blow.due >= summary.lean()) >= blows.size
      and 2 * blows.count(blow => blow.time - blow.due <= summary.lean()) >= blows.size
  }

  if blows.is_empty() { return none }
  errors = blows.map(blow => blow.error())
  misses = errors.map(error => error.abs())
  usual = quartiles(errors)
  prove misses == blows.map(blow => (blow.time - blow.due).abs())
  Summary {
    count: blows.size,
    early: blows.count(blow => blow.error() < 0),
    late: blows.count(blow => blow.error() > 0),
    stumbles: blows.count(blow => blow.is_stumble()),
    errors: usual,
    typical_miss: median(misses),
  }
}

// A bar of a chart, or a cell of the grid. It has no summary if there were no such strikes.
pub data Group { choice: Choice, summary: Summary? }

// A group for each choice of a facet. It keeps to the rest of the filter, so each group shows just
// what the page would if that one were chosen.
pub fn break_down(analysis: Analysis, scope: Scope, filter: Filter, facet: Facet) -> List<Group> {
  claim result.map(group => group.choice) == facet.choices(analysis.touch_rows.bells)
  claim every group in result {
    group.summary == summarize(
      counted(analysis, scope).filter(blow => filter.narrowed(group.choice).matches(blow))
    )
  }

  facet.choices(analysis.touch_rows.bells).map(choice => Group {
    choice,
    summary: summarize(scope.select(analysis, filter.narrowed(choice))),
  })
}

// The pace at each end is the median of this many rows, since one row's is a little unsteady.
const rows_at_each_end = 6

// In milliseconds, at the start and at the finish.
pub fn end_paces(analysis: Analysis, scope: Scope) -> (Int, Int) {
  require scope.keeps_any(analysis)

  paces = analysis.rows.filter_map(row => if scope.keeps(analysis, row.number) {
    row.pace_us
  } else {
    none
  })

  (
    nearest_ms(median(paces.first_items(rows_at_each_end))),
    nearest_ms(median(paces.last_items(rows_at_each_end))),
  )
}
