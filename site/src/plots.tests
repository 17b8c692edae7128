import ./helpers { judged, known_strikes }

test "the histogram's bins are even about the beat, and lose no strike" {
  blows = [-900, -12, -4, -3, 0, 3, 4, 11, 76].map(error => {
    Blow { row: 1, bell: 1, place: 1, after: none, time: 1000, due: 1000 - error }
  })

  expect histogram(blows, Scale { reach: 80 })
    == [1, 0, 0, 0, 0, 0, 0, 0, 1, 1, 3, 2, 0, 0, 0, 0, 0, 0, 0, 0, 1]
}

test "the timeline spans a broken row at either end" {
  expect Span(judged(known_strikes())) == Span { first: 1, last: 120 }
}
