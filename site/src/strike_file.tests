import ./samples { Sample }

fn read_lone(file_name: Str, text: Str) -> Recording {
  [lone] = read(file_name, text) else panic("the file should have one touch")
  lone
}

fn read_lines(lines: Str) -> Recording { read_lone("A file", "row,bell,time_ms,ringer\n{lines}") }

fn strikes_of(recording: Recording) -> List<Strike> {
  match recording.times {
    :usable(strikes) => strikes
    :unusable(fault, _) => fail fault
  }
}

test "a sample reads back as it was written, with its clock started at the first strike" {
  sample = each(Sample.all)
  start = sample.strikes()[0].time
  back = read_lone("A file", write([sample.recording()]))
  expect strikes_of(back)
    == sample.strikes().map(strike => Strike { ..strike, time: strike.time - start })
  expect back.ringers == sample.recording().ringers
}

test "any strikes read back as they were written, in any order" (strikes: List<Strike>) {
  // The first and last moments that a file can have are always among them.
  ends = [Strike { row: 1, bell: 1, time: 0 }, Strike { row: 100_000, bell: 16, time: 172_800_000 }]
  recording = Recording { name: "", times: :usable(strikes + ends), ringers: Map() }
  expect read_lone("", write([recording])).times == recording.times
}

test "a spreadsheet's habits are forgiven" {
  text = "\u{feff}Time_ms; Bell ;Row;Notes\r\n1799430000250.6;2;1;x\r\n;;;\r\n\r\n1799430000000; 1 ;1;\r\n"
  recording = read_lone("A file", text)
  expect strikes_of(recording)
    == [Strike { row: 1, bell: 2, time: 251 }, Strike { row: 1, bell: 1, time: 0 }]
  expect recording.ringers.is_empty()
}

test "a ringer need only be named once, and may have any name" {
  recording = read_lines("1,1,0,\n2,1,900,\"=Smith, Jo\"\n3,1,1800,")
  expect recording.ringers.get(1) == "=Smith, Jo"
  expect write([recording]).contains("'=Smith")
    and read_lone("", write([recording])).ringers == recording.ringers
}

expect read("", "") fails Problem.no_column("row")
expect read("", "row,bell,time\n1,1,0") fails Problem.no_column("time_ms")
expect strikes_of(read_lines("")) fails BadTimes.no_strikes
expect read_lines("1,1,0,\n1,2") fails Problem.not_csv(3)
expect read_lines("0,1,0,") fails Problem.bad_row(2)
expect read_lines("100001,1,0,") fails Problem.bad_row(2)
expect read_lines("1,1,0,\n\n1,17,200,") fails Problem.bad_bell(4)
expect read_lines("1,treble,0,") fails Problem.bad_bell(2)
expect read_lines("1,1,,") fails Problem.bad_time(2)
expect read_lines("1,1,1e999,") fails Problem.bad_time(2)
expect read_lines("1,1,0,Ann\n2,1,900,Bob") fails Problem.two_ringers(3, 1)
expect strikes_of(read_lines("1,1,0,\n1,2,172800001,")) fails BadTimes.too_long
expect strikes_of(read_lines("1,1,-1e300,\n1,2,1e300,")) fails BadTimes.too_long
expect strikes_of(read_lines("1,1,0.0,\n1,2,0.21,\n1,3,0.43,")) fails BadTimes.too_fast

test "times in seconds are refused, even with a long rest between two touches" {
  lines = "1,1,0,\n1,2,0.21,\n1,3,0.43,\n1,4,0.64,\n2,1,600,\n2,2,600.2,\n2,3,600.5,\n2,4,600.6,"
  expect strikes_of(read_lines(lines)) fails BadTimes.too_fast
}

type Gap = Int where 100 <= it <= 500
type Rest = Int where 0 <= it <= 10_000_000

test "ringing is read in milliseconds and refused in seconds, however long the band rests" (
  gap: Gap,
  rests: List<Rest>,
  is_reversed: Bool,
) {
  // The band rests after each of its first few rows.
  var times = List.filled_by(48, at => at * gap + rests.first_items(at / 4).sum())
  if is_reversed { times.reverse() }
  expect strikes_of(read_lines(times.map(time => "1,1,{time}.5,").join("\n"))).size == 48
  expect strikes_of(
    read_lines(times.map(time => "1,1,{F64(time) / 1000.0},").join("\n"))
  ) fails BadTimes.too_fast
}

test "any text is read or refused" (text: Text) {
  _ = read_lines(text) catch _ { return }
}

fn read_night(lines: Str) -> List<Recording> {
  read("night.csv", "touch,row,bell,time_ms,ringer\n{lines}")
}

test "lines with the same touch are one, with its own clock and ringers, wherever they are" {
  night = read_night(
    "B,1,1,5000,Ann\nA,7,1,90,Ben\n B\u{a0},1,2,5200,Ben\nb,1,1,0,\nA,7,2,300,\u{a0}Ann "
  )
  expect night.map(touch => touch.name) == ["B", "A", "b"]
  expect night.map(touch => strikes_of(touch).map(strike => Int(strike.time)))
    == [[0, 200], [0, 210], [0]]
  expect night.map(touch => touch.ringers.get(2) else "") == ["Ben", "Ann", ""]
}

test "a touch whose times can't be used doesn't spoil the others" {
  night = read_night("A,1,1,0.5,\nA,4,2,0.7,\nB,1,1,0,\nB,1,2,200,\nC,1,1,0,\nC,2,1,1e12,\nD,,,,")
  expect strikes_of(night[0]) fails BadTimes.too_fast
  expect strikes_of(night[1]).size == 2
  expect strikes_of(night[2]) fails BadTimes.too_long
  expect strikes_of(night[3]) fails BadTimes.no_strikes
  expect night.map(touch => touch.row_count()) == [4, 1, 2, 0]
  expect read("again.csv", write(night)) == night
}

expect read_night("").map(touch => touch.name) == ["night.csv"]
expect read_night("A,1,1,0,\n ,1,2,200,") fails Problem.blank_touch(3)
expect read_night("A,1,1,0,\nA,,,,") fails Problem.bad_row(3)
expect read_night("A,,,,Ann") fails Problem.bad_row(2)
expect read_night("A,1,2,0,Ben\nB,1,2,0,Eve\nA,2,2,900,Eve") fails Problem.two_ringers(4, 2)

test "a file may have 100 touches, and no more" {
  lines = List.filled_by(101, at => "T{at},1,1,0,")
  expect read_night((lines[..100] + [lines[0]]).join("\n")).size == 100
  expect read_night(lines.join("\n")) fails Problem.too_many_touches(102)
}

data DrawnTouch { name: Text, ringer: Text, entries: List<Entry>, strikes: List<Strike> }

test "any night reads back as it was written, whatever its names and times" (
  drawn: List<DrawnTouch>,
) {
  var night = List<Recording>()
  for touch in drawn.first_items(20) {
    (name, ringer) = (unicode.trim(touch.name), unicode.trim(touch.ringer))
    if name.is_empty() or night.any(other => other.name == name) { continue }
    entries = touch.entries.filter(entry => entry.time_ms.is_finite()).first_items(2)
      + touch.strikes.map(strike => Entry {
        row: strike.row,
        bell: strike.bell,
        time_ms: F64(strike.time) / 3.0,
      })

    named = if ringer.is_empty() { [] } else { entries.first_items(3) }
    night.push(Recording {
      name,
      times: times_of(entries),
      ringers: Map.of(named, entry => (entry.bell, Text(ringer))),
    })
  }

  if night.size >= 2 { expect read("again.csv", write(night)) == night }
}

test "names that a spreadsheet would run, split or change read back as they were" {
  name = each(
    "=1+1",
    "'=1",
    "'",
    "''",
    "-3",
    "a;=b;c;d;e;f;g",
    "a,\"b\"",
    "a\n=b",
    "a\r\nb",
    "a\rb",
    "a\t@b",
  )
  times = Times.usable([Strike { row: 1, bell: 1, time: 0 }])
  night = [name, "B"].map(touch => Recording {
    name: touch,
    times,
    ringers: Map.of([1], bell => (Bell(bell), Text(name))),
  })

  expect read("again.csv", write(night)) == night
}
