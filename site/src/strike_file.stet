// Reads and writes strike times as CSV, with a line for each strike. The touch and the ringer may
// be left out.
//
//     touch,row,bell,time_ms,ringer
//     Rounds,1,1,0,Maud
//     Rounds,1,2,214,Tom
import csv
import unicode
import ./nights { most_touches }
import ./recording { BadTimes, Entry, Recording, Times }
import ./rows { Bell, RowNumber, Strike, Time, most_bells, most_rows }

pub type Problem =
  | not_csv(line: Int)
  | no_column(name: Text)
  | bad_row(line: Int)
  | bad_bell(line: Int)
  | bad_time(line: Int)
  | two_ringers(line: Int, bell: Bell)
  | blank_touch(line: Int)
  | too_many_touches(line: Int)

pub fn Problem.message(self) -> Text {
  match self {
    :not_csv(line) => "Line {line} can’t be read as CSV, with one cell for each heading."
    :no_column(name) => "The first line has no “{name}” heading. It needs row, bell and time_ms."
    :bad_row(line) =>
      "On line {line}, the row should be a number from 1 to {most_rows.with_commas()}."
    :bad_bell(line) => "On line {line}, the bell should be a number from 1 to {most_bells}."
    :bad_time(line) => "On line {line}, the time should be a number of milliseconds."
    :two_ringers(line, bell) => "Line {line} gives bell {bell} a second ringer."
    :blank_touch(line) => "On line {line}, the touch is blank."
    :too_many_touches(line) =>
      "A night can have up to {most_touches} touches, and line {line} starts one more."
  }
}

// Even handbells are several times slower than this.
const least_mean_gap_ms = 20.0

// The lines of one touch. `bare_line` is the first that had nothing but the touch's name.
data Draft { entries: List<Entry> = [], ringers: Map<Bell, Text> = Map(), bare_line: Int? = none }

// Returns the file's touches, in order of first appearance. There's always at least one.
pub fn read(file_name: Str, text: Str) -> List<Recording> {
  var drafts = Map<Text, Draft>()
  {
    separator = csv.guess_separator(text)
    repaired = csv.repair(text, separator)
    var lines = csv.named_reader(repaired, separator)
    lines.rename_columns(name => name.trim().lower_ascii())
    for name in ["row", "bell", "time_ms"] {
      if not lines.names.has(name) { fail Problem.no_column(name) }
    }

    if lines.names.has("touch") { drafts = read_touches(edit lines) }
    if drafts.is_empty() {
      drafts[unicode.trim(file_name)] = read_lone_touch(edit lines)
    }
  } catch csv.ParseError(error) {
    fail Problem.not_csv(error.line)
  }

  drafts.map((name, draft) => {
    // A bare line stands for a touch with no strikes. In any other, it's a strike that was lost.
    if draft.bare_line is some(line) and not draft.entries.is_empty() { fail Problem.bad_row(line) }
    Recording { name, times: times_of(draft.entries), ringers: draft.ringers }
  })
}

fn read_lone_touch(edit lines: csv.Reader) -> Draft {
  var draft = Draft {}
  while next_line(edit lines) { draft.add_strike(lines) }
  draft
}

fn read_touches(edit lines: csv.Reader) -> Map<Text, Draft> {
  var drafts = Map<Text, Draft>()
  while next_line(edit lines) {
    name = name_in(lines, "touch")
    if name.is_empty() { fail Problem.blank_touch(lines.line) }
    if drafts.size == most_touches and not drafts.has(name) {
      fail Problem.too_many_touches(lines.line)
    }

    edit draft = drafts.get_or_insert_by(name, () => Draft {})
    if lines.row.count(cell => not cell.is_blank()) > 1 {
      draft.add_strike(lines)
    } else if draft.bare_line is none {
      draft.bare_line = lines.line
    }
  }

  drafts
}

// Moves on to the next line that has anything in it.
fn next_line(edit lines: csv.Reader) -> Bool {
  while lines.next() {
    if not lines.row.all(cell => cell.is_blank()) { return true }
  }

  false
}

fn Draft.add_strike(edit self, lines: csv.Reader) {
  entry = read_entry(lines)
  @entries.push(entry)
  ringer = name_in(lines, "ringer")
  if not ringer.is_empty() and @ringers.get_or_insert(entry.bell, ringer) != ringer {
    fail Problem.two_ringers(lines.line, entry.bell)
  }
}

fn name_in(lines: csv.Reader, column: Str) -> Text {
  unicode.trim(csv.unescape_formula(cell(lines, column)))
}

fn cell(lines: csv.Reader, name: Str) -> Str { (lines.get(name) else "").trim() }

fn read_entry(lines: csv.Reader) -> Entry {
  row = cell(lines, "row").to_int() else fail Problem.bad_row(lines.line)
  bell = cell(lines, "bell").to_int() else fail Problem.bad_bell(lines.line)
  time_ms = cell(lines, "time_ms").to_float() else fail Problem.bad_time(lines.line)
  if not time_ms.is_finite() { fail Problem.bad_time(lines.line) }
  Entry {
    row: RowNumber.of(row) else fail Problem.bad_row(lines.line),
    bell: Bell.of(bell) else fail Problem.bad_bell(lines.line),
    time_ms,
  }
}

fn times_of(entries: [Entry]) -> Times {
  :usable(from_first_strike(entries) catch fault { return :unusable(fault, entries) })
}

fn from_first_strike(entries: [Entry]) -> List<Strike> {
  if entries.is_empty() { fail BadTimes.no_strikes }
  var times_ms = entries.map(entry => entry.time_ms)
  times_ms.sort_with((earlier, later) => earlier < later)
  if is_too_fast(times_ms) { fail BadTimes.too_fast }

  entries.map(entry => {
    elapsed = (entry.time_ms - times_ms[0]).round().to_int() else fail BadTimes.too_long
    Strike { row: entry.row, bell: entry.bell, time: Time.of(elapsed) else fail BadTimes.too_long }
  })
}

// One long rest can raise the mean gap, so times in seconds are also known by their fractions.
fn is_too_fast(sorted_ms: [F64]) -> Bool {
  gaps_ms = List.filled_by(sorted_ms.size - 1, at => sorted_ms[at + 1] - sorted_ms[at])
  gaps_ms.sum() < least_mean_gap_ms * F64(gaps_ms.size)
    or 2 * gaps_ms.count(gap_ms => 0.0 < gap_ms < 1.0) > gaps_ms.size
}

// A lone touch is written without its name.
pub fn write(recordings: [Recording]) -> Text {
  if recordings is [lone] { return write_lone_touch(lone) }

  var file = csv.Writer.for_people(',')
  file.write_row(["touch", "row", "bell", "time_ms", "ringer"])
  for recording in recordings {
    if recording.strike_count() == 0 { file.write_row([recording.name, "", "", "", ""]) }

    // Each ringer is named just once, to leave room for the touch's name on every line.
    var unwritten = copy recording.ringers
    for_each_strike(recording, (row, bell, time) => {
      file.write_row([recording.name, "{row}", "{bell}", time, unwritten.swap_remove(bell) else ""])
    })
  }

  file.take_text()
}

fn write_lone_touch(recording: Recording) -> Text {
  var file = csv.Writer.for_people(',')
  file.write_row(["row", "bell", "time_ms", "ringer"])
  for_each_strike(recording, (row, bell, time) => {
    file.write_row(["{row}", "{bell}", time, recording.ringers.get(bell) else ""])
  })

  file.take_text()
}

// Gives each strike's row and bell, and its time as it's to be written.
fn for_each_strike(recording: Recording, visit: fn(RowNumber, Bell, Text)) {
  match recording.times {
    :usable(strikes) => for strike in strikes { visit(strike.row, strike.bell, "{strike.time}") }
    :unusable(_, entries) => for entry in entries {
      visit(entry.row, entry.bell, "{entry.time_ms}")
    }
  }
}
