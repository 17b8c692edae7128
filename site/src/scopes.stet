// Which of a touch's rows count toward its figures. Like a filter, a scope only chooses among
// strikes that have been judged already, so it has no way to move the beat.
import ./analysis { Analysis, Blow }
import ./changes { is_in_changes }
import ./filters { Filter }

pub type Scope = every_row | changes_only

pub fn Scope.keeps(self, analysis: Analysis, row: Int) -> Bool {
  claim result == (self == :every_row or is_in_changes(row, analysis.practice.complete))

  self == :every_row or (analysis.changes is some(found) and found.first <= row <= found.last)
}

// The strikes that count.
pub spec fn counted(analysis: Analysis, scope: Scope) -> [Blow] {
  match scope {
    :every_row => analysis.blows
    :changes_only =>
      analysis.blows.filter(blow => is_in_changes(blow.row, analysis.practice.complete))
  }
}

pub fn Scope.select(self, analysis: Analysis, filter: Filter = Filter {}) -> List<Blow> {
  claim result == counted(analysis, self).filter(blow => filter.matches(blow))

  analysis.blows.filter(blow => filter.matches(blow) and @keeps(analysis, blow.row))
}

pub fn Scope.keeps_any(self, analysis: Analysis) -> Bool {
  self == :every_row or analysis.changes is not none
}

pub fn Scope.rows_judged(self, analysis: Analysis) -> Int {
  claim if self == :every_row { result == analysis.rows.size }

  analysis.practice.complete.count(row => @keeps(analysis, row.number))
}

pub fn Scope.rows_set_aside(self, analysis: Analysis) -> Int {
  claim if self == :every_row { result == analysis.practice.broken.size }

  analysis.practice.broken.count(row => @keeps(analysis, row.number))
}

// Whether they're complete or broken.
pub fn Scope.rows_left_out(self, analysis: Analysis) -> Int {
  claim result + @rows_judged(analysis) + @rows_set_aside(analysis)
    == analysis.rows.size + analysis.practice.broken.size

  analysis.practice.complete.count(row => not @keeps(analysis, row.number))
    + analysis.practice.broken.count(row => not @keeps(analysis, row.number))
}
