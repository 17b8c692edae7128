// What it means for most of a band to keep one steady beat. Only claims use this, to say who takes
// the blame for an uneven row.
import ./rows { Row, Time, most_bells }

type BellCount = Int where 2 <= it <= most_bells

// `start` is when row 1 is due to begin, and `pace` the time from each bell to the next. The pause
// before a handstroke is given both in hundredths of a beat and in milliseconds.
pub data SteadyBeat { bell_count: BellCount, start: i32, pace: Time, pause: u16, pause_ms: Time }
  where pace > 0 and pause_ms * 100 == pause * pace

pub spec fn SteadyBeat.due(self, number: Int, index: Int) -> Int {
  @start + ((number - 1) * @bell_count + index) * @pace + (number - 1) / 2 * @pause_ms
}

// The strikes that keep the beat outnumber the rest by two or more. A strike keeps it by being
// exactly on it, unless its bell has been taken to lean there.
pub spec fn SteadyBeat.is_kept_in(self, row: Row, leans: [Int]) -> Bool {
  keeping = range_list(0, row.strikes.size)
    .count(index => row.strikes[index].time == @due(row.number, index) and leans.get(index) == 0)
  row.strikes.size == @bell_count and keeping >= (@bell_count - keeping) + 2
}

// Every complete row keeps the beat. A pause that isn't the customary one also has to be heard at
// least once, between two complete rows.
pub spec fn SteadyBeat.is_kept(self, complete: [Row], leans: [List<Int>]) -> Bool {
  leans.size == complete.size > 0
    and every at, row in complete { @is_kept_in(row, leans[at]) }
    and (@pause == 100 or any at in 1..complete.size {
      complete[at].number % 2 == 1 and complete[at - 1].number == complete[at].number - 1
    })
}
