import ./helpers { judged }
import ./samples { Sample }

test "the fit finds the pause and the paces of a band that has no habits" {
  band = each(Sample.all).band()
  steady = Band { ..band, ringers: band.ringers.map(_ => Ringer { name: "", scatter: 10.0 }) }
  analysis = judged(steady.ring(1))
  expect (F64(analysis.pause) - band.pause * 100.0).abs() <= 3.0

  // Any one row's pace is shaken by the scatter, so this looks at them all.
  row_count = F64(band.rows().size)
  misses = analysis.rows.map(row => {
    (F64(row.pace_us) / 1000.0 - band.pace_at(F64(row.number - 1) / row_count)).abs()
  })

  expect misses.sum() / F64(misses.size) <= 1.0
}
