// A complete row as its leans are measured. Some may have been taken off its times already, which
// can move those outside the touch.
import ./quartiles { median }
import ./rows { Bell, Row, RowNumber, bell_before }

pub data Heard { bell: Bell, after: Bell?, time: Int }
pub data HeardRow { number: RowNumber, strikes: List<Heard> }

pub fn as_heard(complete: [Row]) -> List<HeardRow> {
  List.filled_by(complete.size, at => HeardRow {
    number: complete[at].number,
    strikes: List.filled_by(complete[at].strikes.size, index => {
      strike = complete[at].strikes[index]
      Heard { bell: strike.bell, after: bell_before(complete, at, index), time: strike.time }
    }),
  })
}

pub fn HeardRow.less(self, leans: [Int]) -> HeardRow {
  strikes = List.filled_by(@strikes.size, at => {
    Heard { ..@strikes[at], time: @strikes[at].time - leans[at] }
  })

  HeardRow { number: @number, strikes }
}

pub fn HeardRow.gaps(self) -> List<Int> {
  List.filled_by(@strikes.size - 1, at => @strikes[at + 1].time - @strikes[at].time)
}

// How far its gaps are from being equal.
pub fn HeardRow.roughness(self) -> Int {
  usual = median(@gaps())
  @gaps().sum(gap => (gap - usual).abs())
}

// The same times, with each bell named for its place.
pub fn HeardRow.as_rounds(self) -> HeardRow {
  strikes = List.filled_by(@strikes.size, at => {
    Heard { bell: at + 1, after: none, time: @strikes[at].time }
  })

  HeardRow { number: @number, strikes }
}

// This many rows show how a band usually rings, so a peal needn't be read twice.
const rows_sampled = 600

pub fn middle_of(rows: [HeardRow]) -> [HeardRow] {
  rows[max(rows.size - rows_sampled, 0) / 2..].first_items(rows_sampled)
}
