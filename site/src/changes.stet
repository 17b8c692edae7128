// Finds a touch's changes, between its opening and its closing rounds.
import ./rows { Row, RowNumber }

// The first and the last of the complete rows that aren't rounds.
pub data Changes { first: RowNumber, last: RowNumber } where first <= last

// Somewhere in the row, a bell is heard after one with a higher number.
pub spec fn is_change(row: Row) -> Bool {
  any at in 1..row.strikes.size { row.strikes[at - 1].bell > row.strikes[at].bell }
}

// A row is in the changes if they've begun by then, and aren't yet over.
pub spec fn is_in_changes(number: Int, complete: [Row]) -> Bool {
  complete.any(row => is_change(row) and row.number <= number)
    and complete.any(row => is_change(row) and row.number >= number)
}

fn is_rounds(row: Row) -> Bool {
  claim result == not is_change(row)

  row.strikes.is_sorted_by(strike => strike.bell)
}

pub fn find(complete: [Row]) -> Changes? {
  claim (result is not none) == complete.any(row => is_change(row))
  claim every number: Int {
    (result is some(found) and found.first <= number <= found.last)
      == is_in_changes(number, complete)
  }

  numbers = complete.filter_map(row => if is_rounds(row) { none } else { row.number })
  Changes { first: try numbers.min(), last: try numbers.max() }
}
