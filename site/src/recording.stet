// One touch as it was written down, before its rows have been checked or judged.
import ./rows { Bell, RowNumber, Strike }

// A line of a file. Its time is by whichever clock the recorder used.
pub data Entry { row: RowNumber, bell: Bell, time_ms: F64 }

pub type BadTimes = no_strikes | too_long | too_fast

// Times that can't be used are kept as they came, so that their rows can be counted and downloaded.
pub type Times = usable(List<Strike>) | unusable(BadTimes, List<Entry>)

// `ringers` has the name of whoever rang each bell, where that's known.
pub data Recording { name: Text, times: Times, ringers: Map<Bell, Text> }

// The row of each strike.
fn Recording.row_numbers(self) -> List<RowNumber> {
  match @times {
    :usable(strikes) => strikes.map(strike => strike.row)
    :unusable(_, entries) => entries.map(entry => entry.row)
  }
}

pub fn Recording.strike_count(self) -> Int {
  match @times {
    :usable(strikes) => strikes.size
    :unusable(_, entries) => entries.size
  }
}

// A row number that's skipped counts too.
pub fn Recording.row_count(self) -> Int {
  claim 0 <= result <= rows.most_rows

  numbers = @row_numbers()
  (numbers.max() else 0) - (numbers.min() else 1) + 1
}
