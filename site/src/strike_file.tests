import ./samples { Sample }

fn read_lines(lines: Str) -> Recording { read("A file", "row,bell,time_ms,ringer\n{lines}") }

fn strikes_of(recording: Recording) -> List<Strike> {
  match recording.times {
    :usable(strikes) => strikes
    :unusable(fault, _) => fail fault
  }
}

test "a sample reads back as it was written, with its clock started at the first strike" {
  sample = each(Sample.all)
  start = sample.strikes()[0].time
  back = read("A file", write(sample.recording()))
  expect strikes_of(back)
    == sample.strikes().map(strike => Strike { ..strike, time: strike.time - start })
  expect back.ringers == sample.recording().ringers
}

test "any strikes read back as they were written, in any order" (strikes: List<Strike>) {
  // The first and last moments that a file can have are always among them.
  ends = [Strike { row: 1, bell: 1, time: 0 }, Strike { row: 100_000, bell: 16, time: 172_800_000 }]
  recording = Recording { name: "", times: :usable(strikes + ends), ringers: Map() }
  expect read("", write(recording)).times == recording.times
}

test "a spreadsheet's habits are forgiven" {
  text = "\u{feff}Time_ms; Bell ;Row;Notes\r\n1799430000250.6;2;1;x\r\n;;;\r\n\r\n1799430000000; 1 ;1;\r\n"
  recording = read("A file", text)
  expect strikes_of(recording)
    == [Strike { row: 1, bell: 2, time: 251 }, Strike { row: 1, bell: 1, time: 0 }]
  expect recording.ringers.is_empty()
}

test "a ringer need only be named once, and may have any name" {
  recording = read_lines("1,1,0,\n2,1,900,\"=Smith, Jo\"\n3,1,1800,")
  expect recording.ringers.get(1) == "=Smith, Jo"
  expect write(recording).contains("'=Smith")
    and read("", write(recording)).ringers == recording.ringers
}

expect read("", "") fails Problem.no_column("row")
expect read("", "row,bell,time\n1,1,0") fails Problem.no_column("time_ms")
expect strikes_of(read_lines("")) fails BadTimes.no_strikes
expect read_lines("1,1,0,\n1,2") fails Problem.not_csv(3)
expect read_lines("0,1,0,") fails Problem.bad_row(2)
expect read_lines("100001,1,0,") fails Problem.bad_row(2)
expect read_lines("1,1,0,\n\n1,17,200,") fails Problem.bad_bell(4)
expect read_lines("1,treble,0,") fails Problem.bad_bell(2)
expect read_lines("1,1,,") fails Problem.bad_time(2)
expect read_lines("1,1,1e999,") fails Problem.bad_time(2)
expect read_lines("1,1,0,Ann\n2,1,900,Bob") fails Problem.two_ringers(3, 1)
expect strikes_of(read_lines("1,1,0,\n1,2,172800001,")) fails BadTimes.too_long
expect strikes_of(read_lines("1,1,-1e300,\n1,2,1e300,")) fails BadTimes.too_long
expect strikes_of(read_lines("1,1,0.0,\n1,2,0.21,\n1,3,0.43,")) fails BadTimes.too_fast

test "times in seconds are refused, even with a long rest between two touches" {
  lines = "1,1,0,\n1,2,0.21,\n1,3,0.43,\n1,4,0.64,\n2,1,600,\n2,2,600.2,\n2,3,600.5,\n2,4,600.6,"
  expect strikes_of(read_lines(lines)) fails BadTimes.too_fast
}

type Gap = Int where 100 <= it <= 500
type Rest = Int where 0 <= it <= 10_000_000

test "ringing is read in milliseconds and refused in seconds, however long the band rests" (
  gap: Gap,
  rests: List<Rest>,
  is_reversed: Bool,
) {
  // The band rests after each of its first few rows.
  var times = List.filled_by(48, at => at * gap + rests.first_items(at / 4).sum())
  if is_reversed { times.reverse() }
  expect strikes_of(read_lines(times.map(time => "1,1,{time}.5,").join("\n"))).size == 48
  expect strikes_of(
    read_lines(times.map(time => "1,1,{F64(time) / 1000.0},").join("\n"))
  ) fails BadTimes.too_fast
}

test "any text is read or refused" (text: Text) {
  _ = read_lines(text) catch _ { return }
}
