import ./analysis { Analysis }
import ./rows { Practice, Strike }

// Each row is written as its bells in order, such as "2143". They strike 200 ms apart, with a pause
// of one beat before each handstroke, and `error` moves a strike by its row, place and bell.
pub fn rung_with(rows: [Str], error: fn(Int, Int, Int) -> Int) -> List<Strike> {
  bell_count = rows.map(row => row.size).first() else 0
  var strikes = List<Strike>()
  for at, row in rows {
    for index, digit in row.bytes {
      bell = Int(digit - '0')
      due = 1000 + (at * bell_count + at / 2 + index) * 200
      strikes.push(Strike { row: at + 1, bell, time: due + error(at + 1, index + 1, bell) })
    }
  }

  strikes
}

pub fn rung(rows: [Str]) -> List<Strike> { rung_with(rows, (_, _, _) => 0) }

pub fn judged(strikes: [Strike]) -> Analysis {
  Analysis(Practice(strikes)) catch _ { panic("the test's practice can't be judged") }
}

// Plain hunt on six, in which every bell visits every place twice.
pub const plain_hunt: List<Str> = [
  "214365", "241635", "426153", "462513", "645231", "654321",
  "563412", "536142", "351624", "315264", "132546", "123456",
]
