import test_tabs { BrowserTab, css, open_tab }
import ./analysis { Analysis }
import ./rows { Strike, TouchRows }

// Each row is written as its bells in order, such as "2143". They strike 200 ms apart, with a pause
// of one beat before each handstroke, and `error` moves a strike by its row, place and bell.
pub fn rung_with(rows: [Str], error: fn(Int, Int, Int) -> Int) -> List<Strike> {
  bell_count = rows.map(row => row.size).first() else 0
  var strikes = List<Strike>()
  for at, row in rows {
    for index, digit in row.bytes {
      bell = Int(digit - '0')
      due = 1000 + (at * bell_count + at / 2 + index) * 200
      strikes.push(Strike { row: at + 1, bell, time: due + error(at + 1, index + 1, bell) })
    }
  }

  strikes
}

pub fn rung(rows: [Str]) -> List<Strike> { rung_with(rows, (_, _, _) => 0) }

pub fn judged(strikes: [Strike]) -> Analysis {
  Analysis(TouchRows(strikes)) catch _ { panic("the test's touch can't be judged") }
}

// Plain hunt on six, in which every bell visits every place twice.
pub const plain_hunt: List<Str> = [
  "214365", "241635", "426153", "462513", "645231", "654321",
  "563412", "536142", "351624", "315264", "132546", "123456",
]

// Plain hunt rung ten times over, and perfectly except that:
// - Dot, on the 4, is 40 ms late at every backstroke.
// - Bob, on the 2, is 70 ms early at the lead in row 1, and in every twelfth row from there.
// - The 5 isn't heard in row 7, and the 6 is heard twice in row 120.
pub fn known_strikes() -> List<Strike> {
  var strikes = rung_with(plain_hunt.repeat(10), (row, _, bell) => {
    if bell == 4 and row % 2 == 0 { 40 } else if bell == 2 and row % 12 == 1 { -70 } else { 0 }
  })

  strikes.retain(strike => not (strike.row == 7 and strike.bell == 5))
  last = strikes[strikes.size - 1]
  strikes + [Strike { ..last, time: last.time + 60 }]
}

// Forty rows of rounds, in which all but the 3 and the 4 miss by 30 ms, as often early as late.
pub fn wobbly_strikes() -> List<Strike> {
  rung_with(List.filled(40, "123456"[..]), (row, place, _) => {
    [30, -30, 0, 0, -30, 30][place - 1] * (if row % 4 < 2 { 1 } else { -1 })
  })
}

pub fn as_csv(strikes: [Strike]) -> Text {
  names = ["Ann", "Bob", "Cy", "Dot", "Eve", ""]
  lines = strikes.map(
    strike => "{strike.row},{strike.bell},{strike.time},{names.get(strike.bell - 1) else ""}"
  )
  "row,bell,time_ms,ringer\n{lines.join("\n")}"
}

pub fn choose_file(tab: BrowserTab, name: Str, text: Str) {
  tab.add_file(name, "text/csv", text.bytes)
  tab.type(css("input[type=file]"), name)
}

pub fn open_with(strikes: [Strike]) -> BrowserTab {
  tab = open_tab("/")
  choose_file(tab, "known.csv", as_csv(strikes))
  tab
}

pub fn style_of(tab: BrowserTab, selector: Str, property: Str) -> Text {
  style = tab.attribute(css(selector), "style") else panic("the element has no style")
  (_, some(rest)) = style.cut_text("{property}:") else panic("the style has no such property")
  rest.cut(';').0.trim()
}

// What a dashboard or a night's page says of each ringer, apart from those with no clear habit.
pub fn habits_shown(tab: BrowserTab) -> List<Text> {
  tab.texts(css(".habits .story, #ringers .ringer"))
    .filter(text => not text.contains("No clear habit"))
}

// Each line of the night's table.
pub fn table_of(tab: BrowserTab) -> List<Text> {
  tab.texts(css("#touches td"))
    .chunks(tab.count(css("#touches th")))
    .map(cells => cells.join(" | "))
}
