// Made-up nights for the tests, as the lines of a file.
import test_tabs { BrowserTab, css, open_tab }
import ./filters { Filter }
import ./helpers { choose_file }
import ./made_up_ringing { Fault, rounds }
import ./night_files { NamedFile }
import ./nights { Night }
import ./ringers { named_ringers }
import ./rows { Bell, Strike }

pub const band: List<Text> = ["Ann", "Ben", "Cat", "Dan", "Eve", "Fay", "Gus", "Hal"]

// The usual band, with the ringers of two bells on each other's ropes.
pub fn swapped(bell: Int, other: Int) -> List<Text> {
  var ringers = copy band
  ringers.swap(bell - 1, other - 1)
  ringers
}

// A touch's clock starts at its first strike. `ringers` starts with whoever has the 1.
pub fn lines(touch: Str, strikes: [Strike], ringers: [Text] = band) -> List<Text> {
  strikes.map(strike => {
    "{touch},{strike.row},{strike.bell},{strike.time - strikes[0].time},{ringers.get(strike.bell - 1) else ""}"
  })
}

pub fn file_of(night: [Text]) -> Text { "touch,row,bell,time_ms,ringer\n{night.join("\n")}" }

// The same lines as a file with no touch heading.
pub fn lone_file_of(touch: [Text]) -> Text {
  "row,bell,time_ms,ringer\n{touch.map(line => line.cut(',').1 else "").join("\n")}"
}

pub fn night_of(night: [Text]) -> Night {
  night_files.read([NamedFile { name: "night.csv", text: file_of(night) }])
}

// Each habit, as whose it is, its situation, its size, and so many times in so many.
pub fn habits_in(night: Night) -> List<(Text, Filter, Int, Int, Int)> {
  named_ringers(night, :every_row).filter_map(ringer => {
    habit = try ringer.habit()
    (
      ringer.name,
      habit.situation,
      habit.summary.lean(),
      habit.summary.agreeing(),
      habit.summary.count,
    )
  })
}

pub fn open_night(night: [Text]) -> BrowserTab {
  tab = open_tab("/")
  choose_file(tab, "night.csv", file_of(night))
  tab
}

pub fn drop(tab: BrowserTab, files: [(Text, Text)]) {
  for (name, text) in files { tab.add_file(name, "text/csv", text.bytes) }
  tab.drop_files(css("h1"), files.map(file => file.0[..]))
}

pub fn six() -> List<Text> { lines("Six", rounds(120)) }

// The 3 isn't heard in row 5.
pub fn eight() -> List<Text> {
  lines("Eight", rounds(40, bell_count: 8).filter(strike => (strike.row, strike.bell) != (5, 3)))
}

pub fn three(touch: Str = "Three") -> List<Text> { lines(touch, rounds(10, bell_count: 3)) }

// Ben is 60 ms late at every handstroke of two short touches, on the 2 and then on the 5.
pub fn ben_moves(in_second: [Text] = swapped(2, 5)) -> List<Text> {
  situation = Filter { stroke: :hand }
  lines("A", rounds(12, faults: [Fault { bell: 2, ms: 60, situation }]))
    + lines("B", rounds(12, faults: [Fault { bell: 5, ms: 60, situation }]), in_second)
}

// Rounds in which a bell is 40 ms late at every backstroke.
pub fn dragging(bell: Bell, row_count: Int = 40) -> List<Strike> {
  rounds(row_count, faults: [Fault { bell, ms: 40, situation: Filter { stroke: :back } }])
}

// The 4 drags for Dan in A, and for Cat in B.
pub fn odd_four(second_rows: Int = 40) -> List<Text> {
  lines("A", dragging(4)) + lines("B", dragging(4, row_count: second_rows), swapped(3, 4))
}
