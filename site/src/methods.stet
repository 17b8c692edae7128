// The patterns of changes that the made-up bands ring.
import ./rows { Bell }

// A method is written in place notation, with a word for each change. A word lists the places whose
// bells stay put, where 0 is tenths, and all the others swap in pairs. So "x" swaps every pair. On
// an odd number of bells, the tenor stays behind as a cover.
pub table Method    | bell_count: Int | notation: Str {
  grandsire_doubles | 6               | "36 16 56 16 56 16 56 16 56 16"
  stedman_triples   | 8               | "38 18 78 38 18 38 18 38 78 18 38 18"
  plain_bob_major   | 8               | "x 18 x 18 x 18 x 18 x 18 x 18 x 18 x 12"
  grandsire_caters  | 10              | "30 10 90 10 90 10 90 10 90 10 90 10 90 10 90 10 90 10"
}

pub fn Method.rounds(self) -> List<Bell> { List.filled_by(@bell_count, at => at + 1) }

// The rows that follow rounds, up to and including the one in which rounds comes back.
pub fn Method.plain_course(self) -> List<List<Bell>> {
  var rows = List<List<Bell>>(), row = @rounds()
  loop {
    for change in @notation.words() {
      apply_change(edit row, change)
      rows.push(row)
    }

    if row == @rounds() { return rows }
  }
}

fn apply_change(edit row: List<Bell>, change: Str) {
  var place = 1
  while place < row.size {
    if change.contains("{place % 10}") {
      place += 1
    } else {
      row.swap(place - 1, place)
      place += 2
    }
  }
}

test "each plain course has the length that ringers know, and repeats no row" {
  expect Method.all.map(method => method.plain_course().size) == [30, 84, 112, 126]
  for method in Method.all {
    expect Set.of(method.plain_course()).size == method.plain_course().size
  }
}

expect Method.plain_bob_major.plain_course()[15] == [1, 3, 5, 2, 7, 4, 8, 6]
expect Method.grandsire_doubles.plain_course()[9] == [1, 2, 5, 3, 4, 6]
