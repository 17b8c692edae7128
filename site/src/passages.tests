import ./helpers { judged, known_strikes, plain_hunt, rung, rung_with }

test "a passage starts at handstroke, and stays within the touch" {
  span = Span { first: 2, last: 41 }
  expect [-5, 2, 3, 4, 29, 30, 99].map(row => start_near(row, span)) == [2, 2, 3, 3, 29, 30, 30]
  expect start_near(4, Span { first: 1, last: 5 }) == 1
}

test "the roughest passage is the one with the most error, early or late" {
  analysis = judged(rung_with(plain_hunt.repeat(5), (row, place, _) => {
    if place != 3 {
      0
    } else if row == 5 {
      80
    } else if row == 31 {
      50
    } else if row == 42 {
      -50
    } else {
      0
    }
  }))

  expect roughest(analysis.blows, Span(analysis)) == 31
  expect roughest([], Span(analysis)) == 1
}

test "a passage keeps its broken rows in their places" {
  passage = lines(judged(known_strikes()), 5)
  expect passage.map(line => line.number()) == List.filled_by(12, at => at + 5)
  expect passage.filter(line => line is :set_aside(_)).map(line => line.number()) == [7]
}

test "with changes only, the roughest passage is sought in the changes, and stays within the touch" {
  (opening, changes, closing, start) =
    each((20, 24, 20, 21), (21, 2, 20, 22), (20, 2, 1, 12), (2, 2, 2, 1), (20, 0, 0, 1))
  analysis = judged(
    rung(
      List.filled(opening, "1234"[..])
        + List.filled(changes, "2143"[..])
        + List.filled(closing, "1234"[..])
    )
  )
  scope = Scope.changes_only
  expect roughest_in(scope.select(analysis), analysis, scope, Span(analysis)) == start
}
