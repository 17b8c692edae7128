import ./helpers { rung, rung_with }
import ./made_up_ringing { Ringing }

fn numbers(rows: [Row]) -> List<RowNumber> { rows.map(row => row.number) }

expect [203_499, 203_500, -500, -501].map(nearest_ms) == [203, 204, 0, -1]
expect stroke_of(1) == :hand and stroke_of(2) == :back and stroke_of(3) == :hand

test "a row with a bell missing or repeated is set aside, even if it's the right length" {
  practice = Practice(rung(["1234", "213", "2413", "42313", "4421", "3412"]))
  expect practice.bells == [1, 2, 3, 4]
  expect numbers(practice.complete) == [1, 3, 6]
  expect numbers(practice.broken) == [2, 4, 5]
  expect practice.broken.map(row => row.faults(practice.bells))
    == [[:missing(4)], [:repeated(3, 2)], [:missing(3), :repeated(4, 2)]]
}

test "a row in which nothing was heard is counted as broken" {
  practice = Practice(rung(["1234", "", "2143"]))
  expect numbers(practice.broken) == [2]
  expect practice.broken[0].faults(practice.bells) == [:silent]
}

test "one mistyped bell breaks only its own row" {
  practice = Practice(rung(List.filled(10, "1234"[..]) + ["1239"]))
  expect practice.bells == [1, 2, 3, 4]
  expect numbers(practice.broken) == [11]
  expect practice.broken[0].faults(practice.bells) == [:missing(4), :stranger(9)]
}

test "a bell that's missed in most rows still belongs to the band" {
  practice = Practice(rung(List.filled(27, "123"[..]) + List.filled(3, "1234"[..])))
  expect numbers(practice.complete) == [28, 29, 30]
}

// The size of the band, when a silent row parts the rows that have a fifth bell from the rest.
fn band_size(with_fifth: Int, without: Int) -> Int {
  rows = List.filled(with_fifth, "12345"[..]) + [""] + List.filled(without, "1234"[..])
  Practice(rung(rows)).bells.size
}

test "a bell belongs to the band from a tenth of the rows in which anything was heard" {
  expect band_size(3, 28) == 4 and band_size(3, 27) == 5
}

test "a bell that's heard in under three rows belongs to the band only if those are half" {
  expect band_size(1, 2) == 4 and band_size(1, 1) == 5
  expect band_size(2, 3) == 4 and band_size(2, 2) == 5
  expect band_size(1, 9) == 4 and band_size(2, 18) == 4
}

test "a stray doesn't drive out a bell that's often missed" {
  rows = List.filled(3, "12345"[..]) + List.filled(6, "1234"[..]) + ["12349"]
  expect Practice(rung(rows)).bells == [1, 2, 3, 4, 5]
}

test "a silent row isn't complete, even if no bell is heard in most rows, or all are strays" {
  expect Practice(rung(["12", "", "34"])).complete.is_empty()
  expect Practice(rung(["12", "", "34", "56"])).complete.is_empty()
}

test "the bells of a row that has a long silence still count as heard" {
  strikes = rung_with(List.filled(3, "12345"[..]) + List.filled(17, "1234"[..]), (_, _, bell) => {
    if bell == 5 { 9000 } else { 0 }
  })

  practice = Practice(strikes)
  expect practice.bells == [1, 2, 3, 4, 5] and practice.complete.is_empty()
  expect practice.broken[0].faults(practice.bells) == [:long_silence(9200)]
}

test "a band may ring the back bells of a larger tower" {
  practice = Practice(rung(["5678", "6587"]))
  expect practice.bells == [5, 6, 7, 8] and practice.broken.is_empty()
}

test "strikes may be listed in any order" {
  strikes = rung(["1234", "2143", "241"])
  expect Practice(strikes.reversed()) == Practice(strikes)
}

test "no strikes make no rows" {
  practice = Practice([])
  expect practice.bells.is_empty() and practice.complete.is_empty() and practice.broken.is_empty()
}

type FewRows = Int where 1 <= it <= 4
type FewBells = Int where 1 <= it <= 3

type Soon = Int where 0 <= it <= 4500

test "a row has a fault to show exactly when it's set aside" (
  heard: List<(FewRows, FewBells, Soon)>,
) {
  is_timed = each(false, true)
  practice = Practice(heard.map(((row, bell, time)) => Strike {
    row,
    bell,
    time: if is_timed { time } else { 0 },
  }))

  expect practice.complete.all(row => row.faults(practice.bells).is_empty())
  expect practice.broken.all(row => not row.faults(practice.bells).is_empty())
  expect (practice.complete + practice.broken).sum(row => row.strikes.size) == heard.size
}

type BellCount = Int where 4 <= it <= 12
type RowCount = Int where 3 <= it <= 40
type Stranger = Int where 13 <= it <= 16
data Slip { row: u8, bell: u8, typed: Stranger }

test "mistyped bells break just their own rows, so long as most rows have none" (
  bell_count: BellCount,
  row_count: RowCount,
  slips: List<Slip>,
) {
  var strikes = Ringing { bell_count, row_count }.ring(), spoiled = Set<RowNumber>()
  for slip in slips.first_items((row_count - 1) / 2) {
    edit strike = strikes[Int(slip.row) % row_count * bell_count + Int(slip.bell) % bell_count]
    strike.bell = slip.typed
    spoiled.add(strike.row)
  }

  practice = Practice(strikes)
  expect practice.bells == List.filled_by(bell_count, at => at + 1)
  expect Set.of(numbers(practice.broken)) == spoiled
}
