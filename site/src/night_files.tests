import ./made_up_nights { eight, file_of, lines, lone_file_of, night_of, six, three }
import ./made_up_ringing { Ringing, late, rounds }
import ./rows { Strike }

fn rows_of(night: Night) -> List<(Text, Int, Int)> {
  night.touches.map(
    touch => (touch.recording.name, touch.rows_judged(:every_row), touch.rows_set_aside(:every_row))
  )
}

fn is_faultless(touch: nights.Touch) -> Bool {
  touch.outcome is :judged(analysis) and analysis.blows.all(blow => blow.error() == 0)
}

fn reopened(night: Night) -> Night {
  read([
    NamedFile {
      name: "again.csv",
      text: strike_file.write(night.touches.map(touch => touch.recording)),
    },
  ])
}

// The lines of two touches take turns.
fn mixed(longer: [Text], shorter: [Text]) -> List<Text> {
  List
    .filled_by(
      longer.size,
      at => [copy longer[at]] + shorter[min(at, shorter.size)..].first_items(1),
    )
    .flat_map(pair => pair)
}

test "an evening on six and eight keeps its rows, even with its lines mixed together" {
  night = night_of(each(six() + eight(), mixed(six(), eight())))
  expect rows_of(night) == [("Six", 120, 0), ("Eight", 39, 1)]
  expect (night.rows_judged(:every_row), night.rows_set_aside(:every_row)) == (159, 1)
  expect night.touches.all(is_faultless) and reopened(night) == night
}

test "files with no touch heading are a touch each, in order of name" {
  night = read([
    NamedFile { name: "t10.csv", text: lone_file_of(eight()) },
    NamedFile { name: "t2.csv", text: lone_file_of(six()) },
  ])
  expect rows_of(night) == [("t2.csv", 120, 0), ("t10.csv", 39, 1)]
  expect night.touches.all(is_faultless) and reopened(night) == night
}

test "the order in which files are chosen makes no difference" {
  names: List<Text> = ["A.csv", "a.csv", "B.csv", "t02.csv", "t2.csv", "t10.csv"]
  files = each(names, names.reversed())
    .map(name => NamedFile { name, text: lone_file_of(lines("", rounds(2))) })
  expect read(files).touches.map(touch => touch.recording.name) == names
}

test "a touch that can't be judged is kept with its reason, and so is an empty file" {
  night = read([
    NamedFile { name: "a.csv", text: file_of(six() + eight() + three()) },
    NamedFile { name: "b.csv", text: "row,bell,time_ms" },
  ])
  expect rows_of(night)[2..] == [("Three", 0, 10), ("b.csv", 0, 0)]
  expect night.touches[2].outcome == :refused(:bad_rows(:too_few_bells), [1, 2, 3])
  expect (night.rows_judged(:every_row), night.rows_set_aside(:every_row)) == (159, 11)
    and reopened(night) == night
}

expect night_of(three("A") + three("B")) fails Refused {
  file: none,
  why: "No touch can be judged. The first is “A”. It takes at least 4 bells to find a beat.",
}

test "each touch keeps its own pace and pause, and follows on from no other" {
  slow = Ringing { first_pace: 300, last_pace: 300, faults: late([5, 6], 60) }
  quick = Ringing { first_pace: 200, last_pace: 200, pause: 0 }
  night = night_of(lines("A", slow.ring()) + lines("B", quick.ring()))
  [:judged(a), :judged(b)] =
    night.touches.map(touch => touch.outcome) else panic("both can be judged")
  expect (a.pause, b.pause) == (100, 0) and is_faultless(night.touches[1])
  expect b.blows[0].after is none
}

type BellCount = Int where 4 <= it <= 10
type RowCount = Int where 1 <= it <= 16
type Pace = Int where 150 <= it <= 400
data Drawn { bell_count: BellCount, row_count: RowCount, pace: Pace, seed: u8 }

fn Drawn.strikes(self) -> List<Strike> {
  Ringing {
    bell_count: @bell_count,
    working: @bell_count,
    row_count: @row_count,
    first_pace: @pace,
    scatter: 20.0,
  }.ring(@seed)
}

test "each touch is judged just as it is in a file of its own" (first: Drawn, others: List<Drawn>) {
  drawn = [first] + others.first_items(3)
  touches = List.filled_by(drawn.size, at => lines("T{at}", drawn[at].strikes()))

  // Sorting by row mixes the touches together, and keeps the order within each.
  night = night_of(
    touches.flat_map(touch => touch).sorted_by(line => line.split(',').list()[1].to_int() else 0)
  )
  expect night.touches.map(touch => touch.outcome) == touches.map(
    touch => read([NamedFile { name: "alone.csv", text: lone_file_of(touch) }]).touches[0].outcome
  )
}

test "the limit on touches covers all the files together" {
  files = List.filled_by(101, at => NamedFile {
    name: "t{at}.csv",
    text: lone_file_of(lines("", rounds(2))),
  })

  expect read(files[..100]).rows_judged(:every_row) == 200
  expect read(files) fails Refused { file: none, why: "A night can have up to 100 touches." }
}

test "a touch's name may be in just one file, even if it's the name of a file" {
  other = each(
    NamedFile { name: "b.csv", text: file_of(three("a.csv")) },
    NamedFile { name: "a.csv", text: lone_file_of(three()) },
  )
  refused = Refused { file: other.name, why: "Its touch “a.csv” is in a.csv too." }
  expect read([NamedFile { name: "a.csv", text: lone_file_of(six()) }, other]) fails refused
}
