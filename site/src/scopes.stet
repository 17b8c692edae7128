// Which of a touch's rows count toward its figures. Like a filter, a scope only chooses among
// strikes that have been judged already, so it has no way to move the beat.
import ./analysis { Analysis, Blow }
import ./changes { is_change, is_in_changes }
import ./filters { Filter }

pub type Scope = every_row | changes_only

pub fn Scope.keeps(self, analysis: Analysis, row: Int) -> Bool {
  claim result == (self == :every_row or is_in_changes(row, analysis.touch_rows.complete))

  self == :every_row or (analysis.changes is some(found) and found.first <= row <= found.last)
}

// The strikes that count.
pub spec fn counted(analysis: Analysis, scope: Scope) -> [Blow] {
  analysis.blows.filter(
    blow => scope == :every_row or is_in_changes(blow.row, analysis.touch_rows.complete)
  )
}

pub fn Scope.select(self, analysis: Analysis, filter: Filter = Filter {}) -> List<Blow> {
  claim result == counted(analysis, self).filter(blow => filter.matches(blow))
  claim if self == :every_row { result == filter.select(analysis.blows) }

  analysis.blows.filter(blow => filter.matches(blow) and @keeps(analysis, blow.row))
}

pub fn Scope.keeps_any(self, analysis: Analysis) -> Bool {
  claim result == (self == :every_row or analysis.touch_rows.complete.any(row => is_change(row)))

  self == :every_row or analysis.changes is not none
}

pub fn Scope.rows_judged(self, analysis: Analysis) -> Int {
  claim if self == :every_row { result == analysis.rows.size }

  analysis.touch_rows.complete.count(row => @keeps(analysis, row.number))
}

pub fn Scope.rows_set_aside(self, analysis: Analysis) -> Int {
  claim if self == :every_row { result == analysis.touch_rows.broken.size }

  analysis.touch_rows.broken.count(row => @keeps(analysis, row.number))
}

// Whether they're complete or broken.
pub fn Scope.rows_left_out(self, analysis: Analysis) -> Int {
  claim if self == :changes_only {
    result == (analysis.touch_rows.complete + analysis.touch_rows.broken).count(
      row => not is_in_changes(row.number, analysis.touch_rows.complete)
    )
  }

  claim result + @rows_judged(analysis) + @rows_set_aside(analysis)
    == analysis.rows.size + analysis.touch_rows.broken.size

  analysis.touch_rows.complete.count(row => not @keeps(analysis, row.number))
    + analysis.touch_rows.broken.count(row => not @keeps(analysis, row.number))
}

// No fault in the method is hidden: wherever a bell is heard before one with a lower number, every
// strike of that row still counts, against the beat that it had.
pub proof fn no_change_is_left_out(
  analysis: Analysis,
  at: Int,
  first: Int,
  second: Int,
  blow: Blow,
) {
  require 0 <= at < analysis.rows.size
  require 0 <= first < second < analysis.rows[at].blows.size
  require analysis.rows[at].blows[first].bell > analysis.rows[at].blows[second].bell
  require analysis.rows[at].blows.has(blow)
  claim Scope.changes_only.select(analysis).has(blow)

  row = analysis.touch_rows.complete[at]
  prove is_change(row)
  prove analysis.blows.has(blow)
}

// Nobody is blamed for the rounds: a strike doesn't count if all is rounds up to its row, or from
// its row on.
pub proof fn rounds_at_either_end_never_count(analysis: Analysis, blow: Blow) {
  require Scope.changes_only.select(analysis).has(blow)

  spec changed =
    analysis.touch_rows.complete.filter(row => not row.strikes.is_sorted_by(strike => strike.bell))
  claim analysis.blows.has(blow)
  claim changed.any(row => row.number <= blow.row) and changed.any(row => row.number >= blow.row)
}
