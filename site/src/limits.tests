// The limits of the fit that README.md lists, and how large each is. The figures are exact, so that
// no change can make one worse unnoticed. If a change makes one better, mend README.md too.
import random
import ./analysis { Analysis }
import ./filters { Filter }
import ./helpers { judged }
import ./made_up_ringing { Fault, Ringing, bob_minor, in_step, late, roughened, rounds, shifted }
import ./measures { habits_of, named_bells, usual_error, worst_misreading, wrongly_blamed }
import ./quartiles { median }
import ./rows { Bell, Strike, Stroke }
import ./words

// The worst error in any of the touches, and their stumbles in all.
fn harm_done(analyses: [Analysis]) -> (Int, Int) {
  blows = analyses.flat_map(analysis => analysis.blows)
  (blows.map(blow => blow.error().abs()).max() else 0, blows.count(blow => blow.is_stumble()))
}

// A touch for each pair of strikes, in these two rows, at which the gaps could change.
fn changing_twice(bell_count: Int, rows: (Int, Int), changes_ms: (Int, Int)) -> List<Analysis> {
  List.filled_by(bell_count * bell_count, pick => {
    first = (rows.0 - 1) * bell_count + pick / bell_count
    second = (rows.1 - 1) * bell_count + pick % bell_count
    judged(in_step(bell_count, 24, at => {
      F64(260 + Int(at >= first) * changes_ms.0 + Int(at >= second) * changes_ms.1)
    }))
  })
}

test "a change of speed that's taken back in the next row can be marked" {
  (bell_count, row, worst, stumbles) =
    each((8, 11, 120, 32), (8, 12, 120, 35), (12, 11, 200, 198), (12, 12, 200, 198))
  ms = each(-40, 40)
  expect harm_done(changing_twice(bell_count, (row, row + 1), (ms, -ms))) == (worst, stumbles)
}

test "two changes of speed in one row can be marked, even if they go the same way" {
  (bell_count, worst, stumbles) = each((8, 40, 0), (12, 80, 16))
  (row, ms) = (each(11, 12), each(-40, 40))
  expect harm_done(changing_twice(bell_count, (row, row), (ms, ms))) == (worst, stumbles)
}

test "a sudden gain in each of twelve rows running leaves small errors, and no stumble" {
  (bell_count, worst) = each((8, 15), (12, 20))
  analyses = List.filled_by(bell_count, index => {
    judged(
      in_step(bell_count, 16, at => F64(420 - 20 * ((at - index) / bell_count - 1).clamp(0, 12)))
    )
  })

  expect harm_done(analyses) == (worst, 0)
}

test "a change of speed at the very first or last gap is marked as one stray bell" {
  (from, stray, error) = each((2, 0, -40), (79, 79, -40))
  analysis = judged(in_step(8, 10, at => if at < from { 260.0 } else { 220.0 }))
  expect analysis.blows.map(blow => blow.error())
    == List.filled_by(80, at => if at == stray { error } else { 0 })
}

fn usual_errors(analysis: Analysis) -> List<Int> {
  analysis.touch_rows.bells.map(bell => usual_error(analysis, Filter { bell }))
}

test "a pace that swings to and fro within every whole pull can give the end bells habits" {
  (bell_count, swing_ms, named) = each<(Int, F64, List<Bell>)>(
    (6, 30.0, []),
    (8, 10.0, []),
    (8, 30.0, [1, 8]),
    (12, 10.0, [1, 12]),
  )
  analysis = judged(in_step(bell_count, 120, at => {
    250.0 + (swing_ms * (3.1416 * F64(at) / F64(bell_count)).sin()).round()
  }))

  expect named_bells(analysis) == named and harm_done([analysis]).1 == 0
}

test "a swing that's quickest or slowest between the rows can make the end bells stumble" {
  analysis = judged(in_step(6, 120, at => 250.0 + (30.0 * (3.1416 * F64(at) / 6.0).cos()).round()))
  expect harm_done([analysis]) == (81, 120)
}

// 120 rows of Plain Bob, at a pace that swings this far either way in every whole pull. `phase` is
// how far into a swing each handstroke row begins, in rows.
fn swinging_changes(bell_count: Int, swing_ms: F64, phase: F64) -> List<Strike> {
  order = Ringing { bell_count, working: bell_count, row_count: 120 }.ring()
  swung = in_step(bell_count, 120, at => {
    250.0 + (swing_ms * (3.1416 * (F64(at) / F64(bell_count) + phase)).sin()).round()
  })

  List.filled_by(order.size, at => Strike { ..order[at], time: swung[at].time })
}

test "a pace that swings in the changes can get steady ringers named, even on eight" {
  (bell_count, swing_ms, phase, named, worst) = each(
    (6, 30.0, 0.0, 0, 11),
    (8, 30.0, 0.0, 0, 14),
    (12, 10.0, 0.0, 0, 9),
    (6, 30.0, 0.5, 6, 35),
    (8, 20.0, 0.5, 1, 50),
  )
  analysis = judged(swinging_changes(bell_count, swing_ms, phase))
  expect named_bells(analysis).size == named and harm_done([analysis]) == (worst, 0)
}

test "a swing in the changes that gets nobody named can do so in a band that scatters" {
  set_time_limit(120s)
  strikes = swinging_changes(6, 30.0, 0.0)
  analyses = List.filled_by(100, seed => judged(roughened(strikes, 10.0, seed: seed)))
  expect analyses.count(analysis => not named_bells(analysis).is_empty()) == 26
}

test "on four to six bells, rows that each begin up to 150 ms out are now and then misread" {
  set_time_limit(120s)
  (bell_count, misread) = each((4, 21), (5, 46), (6, 1))
  wrong = List.filled_by(500, seed => seed).count(seed => {
    var rng = random.new(seed)
    faults = List.filled_by((bell_count - 1) / 2, _ => Fault {
      bell: 1 + rng.below(bell_count),
      ms: [-60, -30, 30, 60][rng.below(4)],
    })

    ringing = Ringing { bell_count, faults }
    shifts = List.filled_by(ringing.row_count, _ => rng.below(301) - 150)
    worst_misreading(judged(shifted(ringing.ring(), shifts)), ringing) > 3
  })

  expect wrong == misread
}

test "luck passes for a habit now and then in a very short touch" {
  set_time_limit(120s)
  ringing = Ringing { row_count: 24, scatter: 15.0 }
  analyses = List.filled_by(1000, seed => judged(ringing.ring(seed: seed)))
  expect wrongly_blamed(analyses, ringing) == 18
}

test "when the band waits for a slow bell in rounds, others can be named instead" {
  (slow, named, errors) = each<(Int, List<Bell>, List<Int>)>(
    (1, [], [0, 0, 0, 0, 0, 0]),
    (2, [1], [-60, 0, 0, 0, 0, 0]),
    (3, [1, 2], [-60, -60, 0, 0, 0, 0]),
    (4, [4, 5, 6], [0, 0, 0, 60, 60, 60]),
    (5, [5, 6], [0, 0, 0, 0, 60, 60]),
    (6, [6], [0, 0, 0, 0, 0, 60]),
  )
  analysis = judged(Ringing {}.ring().map(strike => {
    waits = if strike.bell >= slow { strike.row } else { strike.row - 1 }
    Strike { ..strike, time: strike.time + waits * 60 }
  }))

  expect named_bells(analysis) == named and usual_errors(analysis) == errors
}

test "a small habit reads small only while it's hard to tell from the scatter" {
  set_time_limit(120s)
  (ms, scatter, row_count, reading) = each(
    (10, 0.0, 60, 10),
    (30, 15.0, 60, 29),
    (20, 15.0, 60, 16),
    (10, 15.0, 60, 1),
    (10, 15.0, 600, 10),
  )
  ringing = Ringing { row_count, scatter, faults: late([5, 6], ms) }
  readings = List.filled_by(
    24_000 / row_count,
    seed => usual_error(judged(ringing.ring(seed: seed)), Filter { bell: 6 }),
  )
  expect median(readings) == reading
}

// Each bell's usual reading over the handstrokes of the spell, and in how many of 200 touches a
// steady bell is named.
fn read_in_spell(ringing: Ringing) -> (List<Int>, Int) {
  analyses = List.filled_by(200, seed => judged(ringing.ring(seed: seed)))
  readings = analyses[0].touch_rows.bells.map(bell => median(analyses.map(analysis => {
    own = Filter { bell, stroke: :hand }.select(analysis.blows)
    median(own.filter(blow => ringing.is_in_spell(blow.row)).map(blow => blow.error()))
  })))

  (readings, wrongly_blamed(analyses, ringing))
}

fn late_at(stroke: Stroke, bells: [Bell], ms: Int) -> List<Fault> {
  bells.map(bell => Fault { bell, ms, situation: Filter { stroke } })
}

const tiring = Ringing { scatter: 15.0, spell: (19, 42) }

test "a habit that lasts for a spell reads small only while it's hard to tell from the scatter" {
  set_time_limit(120s)
  (ms, readings, blamed) = each<(Int, List<Int>, Int)>(
    (60, [0, 0, 0, -1, 57, 56], 0),
    (30, [0, -1, -3, -6, 17, 13], 1),
    (20, [0, -1, -2, -5, 7, 4], 0),
  )
  expect read_in_spell(Ringing { ..tiring, faults: late_at(:hand, [5, 6], ms) })
    == (readings, blamed)
}

test "a spell pulls the beat if it's short, mirrored at the other stroke or has a bare majority" {
  set_time_limit(120s)
  faults = late_at(:hand, [5, 6], 60)
  (ringing, readings, blamed) = each<(Ringing, List<Int>, Int)>(
    (Ringing { ..tiring, faults, spell: (19, 26) }, [-1, -4, -10, -14, 39, 34], 0),
    (
      Ringing { ..tiring, faults: faults + late_at(:back, [5, 6], -60) },
      [2, -3, -11, -23, 25, 14],
      0,
    ),
    (
      Ringing { ..tiring, faults: late_at(:hand, [1, 2, 3], -60), bell_count: 7 },
      [-31, -37, -42, 11, 6, 1, 0],
      1,
    ),
  )
  expect read_in_spell(ringing) == (readings, blamed)
}

test "a habit that's mended for under ten rows is still partly read into them" {
  set_time_limit(120s)
  (mended_rows, reading) = each((8, 26), (20, 0))
  errors = List.filled_by(50, seed => seed).flat_map(seed => {
    strikes = Ringing { row_count: 120, scatter: 15.0 }.ring(seed: seed).map(strike => {
      is_late = strike.bell >= 5 and strike.row <= 120 - mended_rows
      Strike { ..strike, time: strike.time + (if is_late { 60 } else { 0 }) }
    })

    Filter { bell: 6 }.select(judged(strikes).blows)
      .last_items(mended_rows)
      .map(blow => blow.error())
  })

  expect median(errors) == reading
}

// In each row but the first and last, one of the first few bells strays by up to 130 ms. Of 1,000
// such touches, this gives how many have a strike that's misread, and the worst misreading.
fn misread_among_strays(ringing: Ringing, straying: Int) -> (Int, Int) {
  rung = ringing.ring()
  misreadings = List.filled_by(1000, seed => {
    var rng = random.new(seed), heard = copy rung
    for row in 2..ringing.row_count {
      bell = 1 + rng.below(straying)
      at = rung.find_where(strike => strike.row == row and strike.bell == bell)
        else panic("it was rung")
      heard[at].time += rng.below(261) - 130
    }

    blows = judged(heard).blows
    List.filled_by(rung.size, at => (blows[at].due - rung[at].time).abs()).max() else 0
  })

  (misreadings.count(ms => ms > 0), misreadings.max() else 0)
}

test "strays in every row can pass for a lean, most of all if every bell takes a turn" {
  set_time_limit(120s)
  expect [
    misread_among_strays(Ringing { bell_count: 5, working: 5, row_count: 24 }, 1),
    misread_among_strays(Ringing { bell_count: 4, row_count: 24 }, 4),
    misread_among_strays(Ringing { bell_count: 6, row_count: 24 }, 6),
  ] == [(0, 0), (65, 51), (0, 0)]
}

test "with every row at one stroke broken, a lilt can pass habits on to steady ringers" {
  set_time_limit(120s)
  (hurry, broken, blamed) = each((15, 1, 69), (-15, 0, 61), (15, 0, 0), (-15, 1, 0))
  ringing = Ringing { row_count: 120, hurry, scatter: 15.0, faults: late([5, 6], 30) }
  analyses = List.filled_by(100, seed => {
    judged(ringing.ring(seed: seed).filter(strike => strike.bell != 1 or strike.row % 2 != broken))
  })

  expect wrongly_blamed(analyses, ringing) == blamed
}

// How late the backstroke leads read in these rows, when just those take 20 ms off each backstroke
// gap.
fn lead_in_lilt(row_count: Int, first: Int, last: Int) -> Int {
  ringing = Ringing { bell_count: 8, working: 8, row_count, scatter: 15.0 }
  errors = List.filled_by(50, seed => seed).flat_map(seed => {
    var strikes = ringing.ring(seed: seed), gained = 0
    for edit strike in strikes {
      if strike.row % 2 == 0 and first <= strike.row <= last { gained += 20 }
      strike.time -= gained
    }

    leads = Filter { stroke: :back, place: 1 }.select(judged(strikes).blows)
    leads.filter(blow => first <= blow.row <= last).map(blow => blow.error())
  })

  median(errors)
}

test "a lilt is only partly allowed for in a spell of twenty rows or fewer" {
  set_time_limit(120s)
  expect [10, 20, 22, 40].map(spell => lead_in_lilt(120, 41, 40 + spell)) == [14, 9, 4, 1]
}

test "a lilt is allowed for in a touch of seven rows, but not of six" {
  expect [6, 7].map(row_count => lead_in_lilt(row_count, 1, row_count)) == [8, 0]
}

test "a bell that's so far out that it changes places makes a different row, and both are marked" {
  analysis = judged(Ringing { faults: late([3], 330) }.ring())
  expect analysis.rows[0].blows.map(blow => blow.bell) == [1, 2, 4, 3, 5, 6]
  expect usual_errors(analysis) == [0, 0, 50, 280, 0, 0]
}

test "one time that's too near to leave a long silence can make every bell in its row stumble" {
  var strikes = Ringing {}.ring()
  strikes[63].time += 2560
  analysis = judged(strikes)
  expect analysis.rows[10].blows.map(blow => blow.error()) == [-83, -112, -140, 112, 83, 1775]
  expect harm_done([analysis]).1 == 6

  strikes[63].time += 1
  expect harm_done([judged(strikes)]) == (0, 0)
}

test "a file whose odd rows are backstrokes is judged with its strokes swapped, and no pause" {
  at_back = Filter { bell: 3, stroke: :back }
  strikes = rounds(61, faults: [Fault { bell: 3, ms: 60, situation: at_back }])[6..]
  analysis = judged(strikes.map(strike => Strike { ..strike, row: strike.row - 1 }))
  expect habits_of(analysis) == [(Filter { bell: 3, stroke: :hand }, 60, 30, 30)]
  expect words.beats(analysis.pause) == "0.0 beats"
}

test "a ringer who clips the pause isn't named if the band follows" {
  var strikes = Ringing { ..bob_minor, row_count: 120, opening_rounds: 0, closing_rounds: 0 }.ring()
  var clipped = 0
  for at in 0..strikes.size {
    if at % 12 == 0 and strikes[at].bell == 3 { clipped += 200 }
    strikes[at].time -= clipped
  }

  analysis = judged(strikes)
  expect clipped == 2000 and habits_of(analysis).is_empty() and harm_done([analysis]) == (0, 0)
  expect analysis.pause == 100
}

test "a pause that can't be measured is taken as one beat, which can shift the blame" {
  set_time_limit(120s)
  (pause, blamed) = each((0, 100), (100, 0))
  ringing = Ringing { first_pace: 250, last_pace: 250, pause, scatter: 10.0, faults: late([3], 60) }

  // The treble is never heard at backstroke, so no complete row leads into a handstroke.
  analyses = List.filled_by(100, seed => {
    judged(ringing.ring(seed: seed).filter(strike => strike.bell != 1 or strike.row % 2 == 1))
  })

  expect analyses.all(analysis => analysis.pause == 100)
  expect wrongly_blamed(analyses, ringing) == blamed
}

test "times that are rounded to whole seconds are judged, and give faultless ringers habits" {
  strikes =
    rounds(60).map(strike => Strike { ..strike, time: (strike.time + 500).round_down(1000) })
  expect named_bells(judged(strikes)) == [1, 5]
}

test "bells that all strike at once are faultless" {
  expect harm_done([judged(in_step(6, 30, at => if at < 120 { 250.0 } else { 3.0 }))]) == (0, 0)
}
