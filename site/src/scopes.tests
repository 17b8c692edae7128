import ./changes { Changes }
import ./habits { strongest_habit }
import ./helpers { judged, rung }
import ./made_up_ringing { Fault, Ringing, bob_minor }
import ./measures { wrongly_blamed }
import ./rows { Strike }

fn tally(scope: Scope, analysis: Analysis) -> (Int, Int, Int) {
  (scope.rows_judged(analysis), scope.rows_set_aside(analysis), scope.rows_left_out(analysis))
}

fn strike_counts(analysis: Analysis) -> List<Int> {
  Scope.all.map(scope => scope.select(analysis).size)
}

test "the tests' touch of Plain Bob Minor has the rows that a ringer would expect" {
  rows = judged(bob_minor.ring()).rows
  expect [20, 21, 79, 80, 139, 140, 144].map(n => rows[n - 1].blows.map(b => "{b.bell}").join(""))
    == ["123456", "214365", "124365", "123456", "124365", "123456", "123456"]
}

test "the changes run from the first row that isn't rounds to the last, on any bells" {
  lowest = each(1, 3)
  analysis =
    judged(bob_minor.ring().map(strike => Strike { ..strike, bell: strike.bell + lowest - 1 }))
  expect analysis.changes == Changes { first: 21, last: 139 }
  expect Scope.changes_only.keeps(analysis, 80) and strike_counts(analysis) == [864, 714]
  expect tally(:every_row, analysis) == (144, 0, 0)
    and tally(:changes_only, analysis) == (119, 0, 25)
}

test "a broken row in the changes is set aside either way" {
  analysis = judged(bob_minor.ring().filter(strike => (strike.row, strike.bell) != (50, 3)))
  expect strike_counts(analysis) == [858, 708]
  expect tally(:every_row, analysis) == (143, 1, 0)
    and tally(:changes_only, analysis) == (118, 1, 25)
}

test "a broken row neither starts nor ends the changes, and is left out with the rounds" {
  analysis = judged(rung(["1234", "213", "1234", "2143", "", "2413", "", "432", "1234"]))
  expect analysis.changes == Changes { first: 4, last: 6 }
  expect tally(:changes_only, analysis) == (2, 1, 6)
}

test "two bells that cross in rounds are a change, and those that strike together go by the file" {
  together = rung(["1234", "1324", "1234"]).map(strike => if (strike.row, strike.bell) == (2, 2) {
    Strike { ..strike, time: 2000 }
  } else {
    strike
  })

  expect judged(together).changes == Changes { first: 2, last: 2 }
  expect judged(together.sorted_by(strike => strike.bell)).changes is none
}

type Drawn = rounds | change | backward | broken | skipped

table bells_of(drawn: Drawn) -> Str {
  :rounds   => "2357"
  :change   => "2375"
  :backward => "7532"
  :broken   => "532"
  :skipped  => ""
}

test "the switch keeps what's left once both ends are trimmed by hand" (
  before: List<Drawn>,
  after: List<Drawn>,
) {
  drawn = [Drawn.broken]
    + before.first_items(12)
    + [:rounds, :rounds, :rounds]
    + after.first_items(12)
    + [:broken]
  analysis = judged(rung(drawn.map(row => bells_of(row))))

  var left = List.filled_by(drawn.size, at => at + 1)
  for _ in 0..2 {
    while left.last() is some(row) and drawn[row - 1] is not (:change | :backward) {
      _ = left.pop()
    }

    left.reverse()
  }

  kept = analysis.blows.filter(blow => left.has(blow.row))
  expect Scope.changes_only.select(analysis) == kept
  expect tally(:changes_only, analysis)
    == (kept.size / 4, left.size - kept.size / 4, drawn.size - left.size)
  expect Scope.every_row.select(analysis) == analysis.blows
}

// README.md gives these figures as limits.
test "a treble who leads early once the changes start is named when the rounds are left out" {
  set_time_limit(120s)
  at_lead = Filter { bell: 1, place: 1 }
  faults: List<Fault> = [Fault { bell: 1, ms: -60, situation: at_lead }]
  ringing = Ringing { ..bob_minor, scatter: 15.0, faults, spell: (21, 139) }
  drawn = List.filled_by(100, seed => judged(ringing.ring(seed)))
  named = Scope.all.map(scope => {
    drawn.count(analysis => strongest_habit(analysis, 1, scope)?.situation == at_lead)
  })

  // Scatter alone gives a few steady ringers a habit, in a place where they have just ten strikes.
  blamed = Scope.all.map(scope => wrongly_blamed(drawn, ringing, scope: scope))
  expect named == [6, 100] and blamed == [3, 5]
}
