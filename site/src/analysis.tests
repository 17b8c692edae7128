import ./helpers { judged, plain_hunt, rung, rung_with }
import ./rows { Strike }

test "a blow knows its place, its stroke, the bell that it followed and its error" {
  analysis =
    judged(rung_with(plain_hunt, (row, _, bell) => if row == 2 and bell == 6 { -70 } else { 0 }))
  blow = analysis.rows[1].blows[3]
  expect blow == Blow { row: 2, bell: 6, place: 4, after: 1, time: 2730, due: 2800 }
  expect blow.stroke() == :back and blow.error() == -70
  expect analysis.blows.filter(other => other.error() != 0) == [blow]
  expect analysis.pause == 100 and analysis.rows.all(row => row.pace_us == 200_000)
}

test "a lead follows the last bell of the row before, unless that was set aside" {
  analysis = judged(rung(["1234", "2143", "241", "4231", "4321"]))
  expect analysis.rows.map(row => row.blows[0].after) == [none, some(4), none, some(1)]
}

test "a lead follows no bell after a skipped row, or at the start of a file that begins late" {
  strikes = rung(["1234", "2143", "2413", "", "4321", "3412"]).filter(strike => strike.row > 1)
  expect judged(strikes).rows.map(row => row.blows[0].after) == [none, some(3), none, some(1)]
}

test "a bell follows the one that sounded before it, and in a clash the one that's listed first" {
  strikes =
    [(4, 600), (3, 200), (1, 0), (2, 200)].map(((bell, time)) => Strike { row: 1, bell, time })
  expect judged(strikes).blows.map(blow => (blow.bell, blow.after else 0))
    == [(1, 0), (3, 1), (2, 3), (4, 2)]
}

test "the strikes of a broken row aren't judged, and don't move the beat" {
  rows = ["123456", "214365", "2416335", "426153", "462513"]
  analysis = judged(rung_with(rows, (row, place, _) => if row == 3 { place * 37 } else { 0 }))
  expect analysis.blows.size == 24
  expect analysis.blows.all(blow => blow.row != 3 and blow.error() == 0)
}

test "a stumble is more than 50 ms from the beat, either way" {
  stumbles = [-51, -50, 0, 50, 51].map(error => {
    Blow { row: 1, bell: 1, place: 1, after: none, time: 1000 + error, due: 1000 }.is_stumble()
  })

  expect stumbles == [true, false, false, false, true]
}

expect Analysis(TouchRows(rung(["123", "213"]))) fails CannotJudge.too_few_bells
expect Analysis(TouchRows(rung(["123", "234"]))) fails CannotJudge.no_row_with_each_bell
