import ./helpers { rung, rung_with }
import ./made_up_ringing { Ringing }

fn numbers(rows: [Row]) -> List<RowNumber> { rows.map(row => row.number) }

expect [203_499, 203_500, -500, -501].map(nearest_ms) == [203, 204, 0, -1]
expect stroke_of(1) == :hand and stroke_of(2) == :back and stroke_of(3) == :hand

test "a row with a bell missing or repeated is set aside, even if it's the right length" {
  touch_rows = TouchRows(rung(["1234", "213", "2413", "42313", "4421", "3412"]))
  expect touch_rows.bells == [1, 2, 3, 4]
  expect numbers(touch_rows.complete) == [1, 3, 6]
  expect numbers(touch_rows.broken) == [2, 4, 5]
  expect touch_rows.broken.map(row => row.faults(touch_rows.bells))
    == [[:missing(4)], [:repeated(3, 2)], [:missing(3), :repeated(4, 2)]]
}

test "a row in which nothing was heard is counted as broken" {
  touch_rows = TouchRows(rung(["1234", "", "2143"]))
  expect numbers(touch_rows.broken) == [2]
  expect touch_rows.broken[0].faults(touch_rows.bells) == [:silent]
}

test "one mistyped bell breaks only its own row" {
  touch_rows = TouchRows(rung(List.filled(10, "1234"[..]) + ["1239"]))
  expect touch_rows.bells == [1, 2, 3, 4]
  expect numbers(touch_rows.broken) == [11]
  expect touch_rows.broken[0].faults(touch_rows.bells) == [:missing(4), :stranger(9)]
}

test "a bell that's missed in most rows still belongs to the band" {
  touch_rows = TouchRows(rung(List.filled(27, "123"[..]) + List.filled(3, "1234"[..])))
  expect numbers(touch_rows.complete) == [28, 29, 30]
}

// The size of the band, when a silent row parts the rows that have a fifth bell from the rest.
fn band_size(with_fifth: Int, without: Int) -> Int {
  rows = List.filled(with_fifth, "12345"[..]) + [""] + List.filled(without, "1234"[..])
  TouchRows(rung(rows)).bells.size
}

test "a bell belongs to the band from a tenth of the rows in which anything was heard" {
  expect band_size(3, 28) == 4 and band_size(3, 27) == 5
}

test "a bell that's heard in under three rows belongs to the band only if those are half" {
  expect band_size(1, 2) == 4 and band_size(1, 1) == 5
  expect band_size(2, 3) == 4 and band_size(2, 2) == 5
  expect band_size(1, 9) == 4 and band_size(2, 18) == 4
}

test "a stray doesn't drive out a bell that's often missed" {
  rows = List.filled(3, "12345"[..]) + List.filled(6, "1234"[..]) + ["12349"]
  expect TouchRows(rung(rows)).bells == [1, 2, 3, 4, 5]
}

test "a silent row isn't complete, even if no bell is heard in most rows, or all are strays" {
  expect TouchRows(rung(["12", "", "34"])).complete.is_empty()
  expect TouchRows(rung(["12", "", "34", "56"])).complete.is_empty()
}

test "the bells of a row that has a long silence still count as heard" {
  strikes = rung_with(List.filled(3, "12345"[..]) + List.filled(17, "1234"[..]), (_, _, bell) => {
    if bell == 5 { 9000 } else { 0 }
  })

  touch_rows = TouchRows(strikes)
  expect touch_rows.bells == [1, 2, 3, 4, 5] and touch_rows.complete.is_empty()
  expect touch_rows.broken[0].faults(touch_rows.bells) == [:long_silence(9200)]
}

test "a band may ring the back bells of a larger tower" {
  touch_rows = TouchRows(rung(["5678", "6587"]))
  expect touch_rows.bells == [5, 6, 7, 8] and touch_rows.broken.is_empty()
}

test "strikes may be listed in any order" {
  strikes = rung(["1234", "2143", "241"])
  expect TouchRows(strikes.reversed()) == TouchRows(strikes)
}

test "no strikes make no rows" {
  touch_rows = TouchRows([])
  expect touch_rows.bells.is_empty()
    and touch_rows.complete.is_empty()
    and touch_rows.broken.is_empty()
}

type FewRows = Int where 1 <= it <= 4
type FewBells = Int where 1 <= it <= 3

type Soon = Int where 0 <= it <= 4500

test "a row has a fault to show exactly when it's set aside" (
  heard: List<(FewRows, FewBells, Soon)>,
) {
  is_timed = each(false, true)
  touch_rows = TouchRows(heard.map(((row, bell, time)) => Strike {
    row,
    bell,
    time: if is_timed { time } else { 0 },
  }))

  expect touch_rows.complete.all(row => row.faults(touch_rows.bells).is_empty())
  expect touch_rows.broken.all(row => not row.faults(touch_rows.bells).is_empty())
  expect (touch_rows.complete + touch_rows.broken).sum(row => row.strikes.size) == heard.size
}

type BellCount = Int where 4 <= it <= 12
type RowCount = Int where 3 <= it <= 40
type Stranger = Int where 13 <= it <= 16
data Slip { row: u8, bell: u8, typed: Stranger }

test "mistyped bells break just their own rows, so long as most rows have none" (
  bell_count: BellCount,
  row_count: RowCount,
  slips: List<Slip>,
) {
  var strikes = Ringing { bell_count, row_count }.ring(), spoiled = Set<RowNumber>()
  for slip in slips.first_items((row_count - 1) / 2) {
    edit strike = strikes[Int(slip.row) % row_count * bell_count + Int(slip.bell) % bell_count]
    strike.bell = slip.typed
    spoiled.add(strike.row)
  }

  touch_rows = TouchRows(strikes)
  expect touch_rows.bells == List.filled_by(bell_count, at => at + 1)
  expect Set.of(numbers(touch_rows.broken)) == spoiled
}
