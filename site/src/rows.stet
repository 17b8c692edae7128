// Sorts a touch's strikes into rows, and sets aside the rows that are broken.

pub const most_bells = 16
pub const most_rows = 100_000

// The longest performances on record took about a day, so this allows two.
pub const longest_touch_ms = 48 * 60 * 60 * 1000

// A longer silence within a row means that one of its times is wrong.
pub const longest_silence_ms = 2000

// The treble, which is the highest bell, is number 1.
pub type Bell = Int where 1 <= it <= most_bells
pub const every_bell: List<Bell> = List.filled_by(most_bells, at => at + 1)
pub type RowNumber = Int where 1 <= it <= most_rows

// Milliseconds since the touch began.
pub type Time = Int where 0 <= it <= longest_touch_ms

// The fit works in microseconds, so that rounding doesn't build up. A half rounds up.
pub fn nearest_ms(us: Int) -> Int { (us + 500).floor_div(1000) }

pub table Stroke | word: Str {
  hand           | "handstroke"
  back           | "backstroke"
}

pub data Strike { row: RowNumber, bell: Bell, time: Time }

// Its strikes are in the order that they sounded.
pub data Row { key number: RowNumber, strikes: List<Strike> }

// Ringing starts at handstroke, so those are the odd rows.
pub fn stroke_of(number: RowNumber) -> Stroke {
  if number % 2 == 1 { :hand } else { :back }
}

// A pause is counted in hundredths of a beat, and by custom it's one whole beat.
pub const customary_pause = 100

// From the start of one row to the start of a later one, in hundredths of a beat. Any broken rows
// that lie between the two took their share of the time, and of the pauses.
pub fn span(from: RowNumber, to: RowNumber, bell_count: Int, pause: Int) -> Int {
  handstrokes = (to + 1) / 2 - (from + 1) / 2
  (to - from) * bell_count * 100 + handstrokes * pause
}

pub fn Row.times_heard(self, bell: Bell) -> Int { @strikes.count(strike => strike.bell == bell) }

// The bell that a strike followed, which isn't known for a lead unless the row before was complete.
pub fn bell_before(complete: [Row], at: Int, index: Int) -> Bell? {
  if index > 0 { return complete[at].strikes[index - 1].bell }
  previous = try complete.get(at - 1)
  if previous.number + 1 != complete[at].number { return none }
  previous.strikes.last()?.bell
}

spec fn holds_each_once(row: Row, bells: [Bell]) -> Bool {
  row.strikes.size == bells.size > 0
    and every bell in bells { row.strikes.count(strike => strike.bell == bell) == 1 }
    and every strike in row.strikes { bells.has(strike.bell) }
}

// The time from each of a row's strikes to the next.
spec fn silences(row: Row) -> [Int] {
  range_list(1, row.strikes.size).map(at => row.strikes[at].time - row.strikes[at - 1].time)
}

spec fn can_be_judged(row: Row, bells: [Bell]) -> Bool {
  holds_each_once(row, bells) and every ms in silences(row) { ms <= 2000 }
}

pub fn Row.has_each_once(self, bells: [Bell]) -> Bool {
  claim result == holds_each_once(self, bells)

  @strikes.size == bells.size > 0
    and bells.all(bell => @times_heard(bell) == 1)
    and @strikes.all(strike => bells.has(strike.bell))
}

// The row's longest silence, if that's long enough to break it.
fn Row.long_silence(self) -> Int? {
  claim (result is none) == every ms in silences(self) { ms <= 2000 }
  claim if result is some(ms) { silences(self).max() == ms }

  if @strikes.is_empty() { return none }
  gaps = List.filled_by(@strikes.size - 1, at => @strikes[at + 1].time - @strikes[at].time)
  longest = try gaps.max()
  if longest > longest_silence_ms { longest } else { none }
}

fn Row.is_complete(self, bells: [Bell]) -> Bool {
  claim result == can_be_judged(self, bells)

  @has_each_once(bells) and @long_silence() is none
}

// One touch's rows, sorted into those that can be judged and those that are set aside.
pub type TouchRows {
  pub readonly bells: List<Bell>,
  pub readonly complete: List<Row>,
  pub readonly broken: List<Row>,
}
  claim every later, bell in @bells {
    every earlier in 0..later { @bells[earlier] < bell }
  }
  claim every row in @complete { can_be_judged(row, @bells) }
  claim every row in @broken { not can_be_judged(row, @bells) }
  // The complete rows are in order, and every row has its strikes in the order that they sounded.
  claim every later, row in @complete {
    every earlier in 0..later { @complete[earlier].number < row.number }
  }
  claim every row in @complete { row.strikes.is_sorted_by(strike => strike.time) }
  claim every row in @broken { row.strikes.is_sorted_by(strike => strike.time) }

pub fn TouchRows.new(strikes: [Strike]) -> TouchRows {
  // Every row is either kept or set aside, and never both.
  claim is_permutation(result.complete + result.broken, gather(strikes))

  // None is lost or made up: there's one for each number from the first that was heard to the last.
  spec numbers = strikes.map(strike => strike.row)
  claim result.complete.size + result.broken.size
    == (numbers.max() else 0) - (numbers.min() else 1) + 1
  claim result.bells == bells_in_band(gather(strikes))

  // However the band is found, a stray can't join it, and a bell that most rows have isn't left
  // out.
  claim every bell in result.bells { not is_stray(bell, gather(strikes)) }
  claim every bell: Bell {
    if is_heard_in(:most, bell, gather(strikes)) { result.bells.has(bell) }
  }

  rows = gather(strikes)
  bells = bells_in_band(rows)
  TouchRows {
    bells,
    complete: rows.filter(row => row.is_complete(bells)),
    broken: rows.filter(row => not row.is_complete(bells)),
  }
}

// Returns a row for each number from the first to the last, even one in which nothing was heard.
fn gather(strikes: [Strike]) -> List<Row> {
  claim every strike in strikes {
    any row in result { row.number == strike.row }
  }

  claim every at, row in result { row.number == result[0].number + at }
  claim result.first()?.number == strikes.map(strike => strike.row).min()
  claim result.last()?.number == strikes.map(strike => strike.row).max()
  claim every row in result {
    is_permutation(row.strikes, strikes.filter(strike => strike.row == row.number))
  }

  claim every row in result { row.strikes.is_sorted_by(strike => strike.time) }

  numbers = strikes.map(strike => strike.row)
  first = numbers.min() else return []
  last = numbers.max() else return []

  var heard = List.filled(last - first + 1, List<Strike>())
  for done, strike in strikes {
    invariant heard.size == last - first + 1
    invariant every at, in_row in heard {
      in_row == strikes[..done].filter(other => other.row == first + at)
    }

    heard[strike.row - first].push(strike)
  }

  List.filled_by(heard.size, at => Row {
    number: first + at,
    strikes: heard[at].sorted_by(strike => strike.time),
  })
}

// A bell that's heard in fewer rows than this is a stray, unless those are half of the rows.
const fewest_rows_for_bell = 3

// A bell belongs to the band if it's no stray and is heard in a tenth of the rows, so that one
// which is often missed is still looked for in every row. But a mistyped number may be heard that
// often too, and then no row holds each bell once. In that case it's the bells that are heard in
// most rows, if some row holds those. A row's silences make no difference here.
fn bells_in_band(rows: [Row]) -> List<Bell> {
  spec often = bells_heard_in(:enough, rows)
  spec mostly = bells_heard_in(:most, rows)
  spec only_most_make_a_row = rows.any(row => holds_each_once(row, mostly))
    and not rows.any(row => holds_each_once(row, often))
  claim result == (if only_most_make_a_row { mostly } else { often })

  loosely = bells_heard_in(:enough, rows)
  if rows.any(row => row.has_each_once(loosely)) { return loosely }
  strictly = bells_heard_in(:most, rows)
  if rows.any(row => row.has_each_once(strictly)) { strictly } else { loosely }
}

type Share = enough | most

spec fn rows_with(bell: Bell, rows: [Row]) -> Int {
  rows.count(row => row.strikes.any(strike => strike.bell == bell))
}

spec fn rows_with_any(rows: [Row]) -> Int { rows.count(row => row.strikes.size > 0) }

spec fn is_stray(bell: Bell, rows: [Row]) -> Bool {
  rows_with(bell, rows) < 3 and 2 * rows_with(bell, rows) < rows_with_any(rows)
}

spec fn is_heard_in(share: Share, bell: Bell, rows: [Row]) -> Bool {
  (with_bell, with_any) = (rows_with(bell, rows), rows_with_any(rows))
  match share {
    :enough => with_bell > 0 and 10 * with_bell >= with_any and not is_stray(bell, rows)
    :most => 2 * with_bell > with_any
  }
}

fn bells_heard_in(share: Share, rows: [Row]) -> List<Bell> {
  claim every bell: Bell { result.has(bell) == is_heard_in(share, bell, rows) }
  claim every later, bell in result {
    every earlier in 0..later { result[earlier] < bell }
  }

  rows_heard = rows.count(row => not row.strikes.is_empty())
  fewest_rows = match share {
    :enough => max(rows_heard.ceil_div(10), rows_heard.ceil_div(2).clamp(1, fewest_rows_for_bell))
    :most => rows_heard / 2 + 1
  }

  var bells = List<Bell>()
  for bell in 1..=most_bells {
    invariant every other: Bell {
      bells.has(other) == (other < bell and is_heard_in(share, other, rows))
    }

    if rows.count(row => row.times_heard(bell) > 0) >= fewest_rows { bells.push(bell) }
  }

  bells
}

pub type Fault =
  | silent
  | missing(Bell)
  | repeated(Bell, times: Int)
  | stranger(Bell)
  | long_silence(ms: Int)

spec fn has_fault(row: Row, bells: [Bell], fault: Fault) -> Bool {
  match fault {
    :silent => row.strikes.size == 0
    :missing(bell) => row.strikes.size > 0
      and bells.has(bell)
      and row.strikes.count(strike => strike.bell == bell) == 0
    :repeated(bell, times) =>
      bells.has(bell) and times > 1 and row.strikes.count(strike => strike.bell == bell) == times
    :stranger(bell) => not bells.has(bell) and row.strikes.count(strike => strike.bell == bell) > 0
    :long_silence(ms) => ms > 2000 and silences(row).max() == ms
  }
}

spec fn bell_at_fault(fault: Fault) -> Int {
  match fault {
    :silent => 0
    :missing(bell) | :repeated(bell, _) | :stranger(bell) => bell
    :long_silence(_) => most_bells + 1
  }
}

// What's wrong with a row.
pub fn Row.faults(self, bells: [Bell]) -> List<Fault> {
  claim every fault: Fault { result.has(fault) == has_fault(self, bells, fault) }

  if @strikes.is_empty() { return [:silent] }

  var faults = List<Fault>()
  for bell in 1..=most_bells {
    invariant every fault: Fault {
      faults.has(fault) == (bell_at_fault(fault) < bell and has_fault(self, bells, fault))
    }

    times = @times_heard(bell)
    if not bells.has(bell) {
      if times > 0 { faults.push(:stranger(bell)) }
    } else if times == 0 {
      faults.push(:missing(bell))
    } else if times > 1 {
      faults.push(:repeated(bell, times))
    }
  }

  if @long_silence() is some(ms) { faults.push(:long_silence(ms)) }
  faults
}
