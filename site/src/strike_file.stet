// Reads and writes strike times as CSV, with a line for each strike. The ringer may be left out.
//
//     row,bell,time_ms,ringer
//     1,1,0,Maud
//     1,2,214,Tom
import csv
import ./recording { BadTimes, Entry, Recording, Times }
import ./rows { Bell, RowNumber, Strike, Time, most_bells, most_rows }

pub type Problem =
  | not_csv(line: Int)
  | no_column(name: Text)
  | bad_row(line: Int)
  | bad_bell(line: Int)
  | bad_time(line: Int)
  | two_ringers(line: Int, bell: Bell)

pub fn Problem.message(self) -> Text {
  match self {
    :not_csv(line) => "Line {line} can’t be read as CSV, with one cell for each heading."
    :no_column(name) => "The first line has no “{name}” heading. It needs row, bell and time_ms."
    :bad_row(line) =>
      "On line {line}, the row should be a number from 1 to {most_rows.with_commas()}."
    :bad_bell(line) => "On line {line}, the bell should be a number from 1 to {most_bells}."
    :bad_time(line) => "On line {line}, the time should be a number of milliseconds."
    :two_ringers(line, bell) => "Line {line} gives bell {bell} a second ringer."
  }
}

// Even handbells are several times slower than this.
const least_mean_gap_ms = 20.0

pub fn read(file_name: Str, text: Str) -> Recording {
  var entries = List<Entry>(), ringers = Map<Bell, Text>()
  {
    separator = csv.guess_separator(text)
    repaired = csv.repair(text, separator)
    var lines = csv.named_reader(repaired, separator)
    lines.rename_columns(name => name.trim().lower_ascii())
    for name in ["row", "bell", "time_ms"] {
      if not lines.names.has(name) { fail Problem.no_column(name) }
    }

    while lines.next() {
      if lines.row.all(cell => cell.is_blank()) { continue }
      entry = read_entry(lines)
      entries.push(entry)
      ringer = csv.unescape_formula(cell(lines, "ringer"))
      if not ringer.is_empty() and ringers.get_or_insert(entry.bell, ringer) != ringer {
        fail Problem.two_ringers(lines.line, entry.bell)
      }
    }
  } catch csv.ParseError(error) {
    fail Problem.not_csv(error.line)
  }

  Recording { name: file_name, times: times_of(entries), ringers }
}

fn cell(lines: csv.Reader, name: Str) -> Str { (lines.get(name) else "").trim() }

fn read_entry(lines: csv.Reader) -> Entry {
  row = cell(lines, "row").to_int() else fail Problem.bad_row(lines.line)
  bell = cell(lines, "bell").to_int() else fail Problem.bad_bell(lines.line)
  time_ms = cell(lines, "time_ms").to_float() else fail Problem.bad_time(lines.line)
  if not time_ms.is_finite() { fail Problem.bad_time(lines.line) }
  Entry {
    row: RowNumber.of(row) else fail Problem.bad_row(lines.line),
    bell: Bell.of(bell) else fail Problem.bad_bell(lines.line),
    time_ms,
  }
}

fn times_of(entries: [Entry]) -> Times {
  :usable(from_first_strike(entries) catch fault { return :unusable(fault, entries) })
}

fn from_first_strike(entries: [Entry]) -> List<Strike> {
  if entries.is_empty() { fail BadTimes.no_strikes }
  var times_ms = entries.map(entry => entry.time_ms)
  times_ms.sort_with((earlier, later) => earlier < later)
  if is_too_fast(times_ms) { fail BadTimes.too_fast }

  entries.map(entry => {
    elapsed = (entry.time_ms - times_ms[0]).round().to_int() else fail BadTimes.too_long
    Strike { row: entry.row, bell: entry.bell, time: Time.of(elapsed) else fail BadTimes.too_long }
  })
}

// One long rest can raise the mean gap, so times in seconds are also known by their fractions.
fn is_too_fast(sorted_ms: [F64]) -> Bool {
  gaps_ms = List.filled_by(sorted_ms.size - 1, at => sorted_ms[at + 1] - sorted_ms[at])
  gaps_ms.sum() < least_mean_gap_ms * F64(gaps_ms.size)
    or 2 * gaps_ms.count(gap_ms => 0.0 < gap_ms < 1.0) > gaps_ms.size
}

pub fn write(recording: Recording) -> Text {
  var file = csv.Writer.for_people(',')
  file.write_row(["row", "bell", "time_ms", "ringer"])
  for_each_strike(recording, (row, bell, time) => {
    file.write_row(["{row}", "{bell}", time, recording.ringers.get(bell) else ""])
  })

  file.take_text()
}

// Gives each strike's row and bell, and its time as it's to be written.
fn for_each_strike(recording: Recording, visit: fn(RowNumber, Bell, Text)) {
  match recording.times {
    :usable(strikes) => for strike in strikes { visit(strike.row, strike.bell, "{strike.time}") }
    :unusable(_, entries) => for entry in entries {
      visit(entry.row, entry.bell, "{entry.time_ms}")
    }
  }
}
