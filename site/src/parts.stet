// Divides a touch into its opening rounds, its changes and its closing rounds. Ringers may strike
// each quite differently, so what's measured in one says little of the next.
import ./changes
import ./rows { Row }

// With fewer rows than this, a part has too few strikes at each stroke to be measured alone.
const fewest_rows = 10

// The complete rows from the index `from` up to, but not including, `to`.
pub data Part { from: Int, to: Int, is_changes: Bool = false }

pub fn Part.is_short(self) -> Bool { @to - @from < fewest_rows }

// They're in order, and none is empty.
pub fn find(complete: [Row]) -> List<Part> {
  (from, to) = if changes.find(complete) is some(found) {
    (
      complete.partition_point(row => row.number < found.first),
      complete.partition_point(row => row.number <= found.last),
    )
  } else {
    (0, 0)
  }

  [
    Part { from: 0, to: from },
    Part { from, to, is_changes: true },
    Part { from: to, to: complete.size },
  ].filter(part => part.from < part.to)
}
