import ./helpers { judged }
import ./summaries { summarize }

test "the rows that are set aside are those with a mishap" {
  broken =
    Sample.all.map(sample => judged(sample.strikes()).touch_rows.broken.map(row => Int(row.number)))
  expect broken == [[41, 118, 119, 187], [23, 24, 57, 88, 89, 90, 141, 166], [], [204]]
}

test "the fit finds nearly all of each ringer's lean, and invents none" {
  sample = each(Sample.all)
  analysis = judged(sample.strikes())
  for at, ringer in sample.band().ringers {
    blows = ringer.situation.narrowed(:bell(at + 1)).select(analysis.blows)
    lean = F64(summarize(blows)?.lean() else panic("the situation never came up"))
    if ringer.lean == 0.0 {
      expect lean.abs() <= 3.0
    } else {
      expect 0.8 <= lean / ringer.lean <= 1.1
    }
  }
}

test "the runaway band gains almost half in speed, and never stumbles" {
  analysis = judged(Sample.runaway.strikes())
  expect analysis.rows[0].pace_us > 245_000 and analysis.rows[175].pace_us < 172_000
  expect not analysis.blows.any(blow => blow.is_stumble())
}
