import ./made_up_ringing { in_step, roughened }
import ./rows { Strike, longest_silence_ms }

fn errors(strikes: [Strike]) -> List<Int> {
  touch_rows = TouchRows(strikes)
  beats = fit(touch_rows).beats
  var found = List<Int>()
  for at, row in touch_rows.complete {
    for index, strike in row.strikes { found.push(strike.time - beats[at].due(index)) }
  }

  found
}

fn worst_error(strikes: [Strike]) -> Int { errors(strikes).map(error => error.abs()).max() else 0 }

fn total_miss(strikes: [Strike]) -> Int { errors(strikes).sum(error => error.abs()) }

type BellCount = Int where 4 <= it <= 12
type Pace = Int where 120 <= it <= 400
type Hurry = Int where -40 <= it <= 40

test "a band's own pause is measured, and is no fault" {
  pause = each(0, 80, 100, 150)
  strikes = in_step(each(5, 8), 10, _ => 200.0, pause: pause)
  expect fit(TouchRows(strikes)).pause == pause
  expect worst_error(strikes) == 0
}

test "the pause is the customary one until a handstroke has followed a backstroke" {
  expect fit(TouchRows(in_step(6, 2, _ => 200.0, pause: 30))).pause == 100
}

test "each row may be at any speed" (bell_count: BellCount, paces: List<Pace>) {
  if paces.is_empty() { return }
  strikes = in_step(bell_count, paces.size, at => F64(paces[at / bell_count]))
  expect worst_error(strikes) == 0
  expect fit(TouchRows(strikes)).beats.map(beat => beat.mean_pace_us(bell_count))
    == paces.map(pace => pace * 1000)
}

test "a band that gains a third in speed, a little at every strike, stays on the beat" {
  bell_count = each(4..=16)
  strikes = in_step(bell_count, 40, at => 240.0 - 60.0 * F64(at) / F64(bell_count * 40))

  // The times are rounded, and a row's beat is straight where the ringing curves slightly.
  expect worst_error(strikes) <= 4
}

test "a sudden change of speed is no fault, even in the middle of a row" {
  bell_count = each(4, 6, 8, 12)
  (lurch_at, new_pace) = (bell_count * 4 + each(0..24), each(150.0, 180.0, 230.0))
  strikes = in_step(bell_count, 12, at => if at < lurch_at { 200.0 } else { new_pace })
  expect worst_error(strikes) == 0
}

// How much a band that hurries its backstrokes takes off the gap before this strike.
fn hurried(at: Int, bell_count: Int, hurry: Int) -> F64 { F64(at / bell_count % 2 * hurry) }

test "a sudden change of speed is no fault in a band that rings one stroke quicker" {
  (bell_count, hurry) = (each(4, 6, 8, 12), each(-15, 30))
  (lurch_at, new_pace) = (bell_count * 4 + each(0..24), each(150.0, 230.0))
  strikes = in_step(bell_count, 12, at => {
    (if at < lurch_at { 200.0 } else { new_pace }) - hurried(at, bell_count, hurry)
  })

  expect worst_error(strikes) == 0
}

type Jump = Int where 0 <= it <= 50
type Pick = Int where 0 <= it < 12

// A sudden change of speed, at the strike of its row that's picked.
data Lurch { pick: Pick, ms: Jump }

test "sudden changes of speed in row after row are no fault, if they all go the same way" (
  bell_count: BellCount,
  lurches: (Lurch, Lurch, Lurch),
  is_gaining: Bool,
  hurry: Hurry?,
) {
  first_row = each(10, 11)
  strikes = in_step(bell_count, 30, at => {
    var changed = 0
    for later, lurch in [lurches.0, lurches.1, lurches.2] {
      if at >= (first_row + later) * bell_count + lurch.pick % bell_count { changed += lurch.ms }
    }

    F64(if is_gaining { 330 - changed } else { 180 + changed })
      - hurried(at, bell_count, hurry else 0)
  })

  expect worst_error(strikes) == 0
}

test "a stray strike near a sudden change of speed makes nobody else stumble" {
  bell_count = each(6, 8, 12)
  lurch_at = bell_count * 10 + each(0..bell_count)
  var strikes = in_step(bell_count, 24, at => if at < lurch_at { 280.0 } else { 240.0 })
  stray = bell_count * 9 + each(0..bell_count * 3)
  strikes[stray].time += each(-70, 70)
  for at, error in errors(strikes) { expect at == stray or error.abs() <= 50 }
}

test "a sudden change in the first or last row is no fault, given two gaps at each pace" {
  bell_count = each(6, 8, 12)
  lurch_at = each(0, 3) * bell_count + each(3..=bell_count - 2)
  strikes = in_step(bell_count, 4, at => if at < lurch_at { 200.0 } else { 160.0 })
  expect worst_error(strikes) == 0
}

// Stretches of twelve rows of rounds, between which the band stands for five minutes.
fn with_stands(bell_count: Int, stretch_count: Int, pace: fn(Int) -> F64) -> List<Strike> {
  in_step(bell_count, 12 * stretch_count, pace).map(strike => {
    Strike { ..strike, time: strike.time + (strike.row - 1) / 12 * 300_000 }
  })
}

test "a band that pulls off slowly after a stand, and speeds up in that row, is faultless" {
  strikes = with_stands(8, 2, at => if 96 <= at < 100 { 260.0 } else { 220.0 })
  expect worst_error(strikes) == 0
}

type StretchRow = Int where 0 <= it < 12

// A stretch in perfect step, with one sudden change of speed.
data LurchingStretch { pace: Pace, row: StretchRow, lurch: Lurch, is_gaining: Bool }

fn LurchingStretch.pace_at(self, at: Int, bell_count: Int) -> F64 {
  if at < @row * bell_count + @lurch.pick % bell_count { return F64(@pace) }
  F64(if @is_gaining { @pace - @lurch.ms } else { @pace + @lurch.ms })
}

test "a stretch is judged as it would be alone, whatever was rung before or after a stand" (
  bell_count: BellCount,
  drawn: (LurchingStretch, LurchingStretch, LurchingStretch),
) {
  (stretches, length) = ([drawn.0, drawn.1, drawn.2], 12 * bell_count)
  together =
    with_stands(bell_count, 3, at => stretches[at / length].pace_at(at % length, bell_count))
  expect errors(together) == stretches.flat_map(stretch => {
    errors(in_step(bell_count, 12, at => stretch.pace_at(at, bell_count)))
  })
}

type Gain = Int where 0 <= it <= 3

test "a band that gains speed by fits and starts never stumbles" (
  bell_count: BellCount,
  gains: List<Gain>,
) {
  // Each gap is up to 3 ms shorter than the one before, from very slow to very fast.
  strikes = in_step(bell_count, 8, at => F64(420 - gains.repeat(at).first_items(at).sum()))
  expect worst_error(strikes) <= 50
}

test "a band that loses speed by fits and starts never stumbles" (
  bell_count: BellCount,
  losses: List<Gain>,
) {
  strikes = in_step(bell_count, 8, at => F64(130 + losses.repeat(at).first_items(at).sum()))
  expect worst_error(strikes) <= 50
}

test "a band that's gaining speed fast doesn't give its first row the pace of its second" {
  gains: List<Int> = [0, 1, 2, 3, 3, 2, 3, 1, 0, 0]
  strikes = in_step(12, 8, at => F64(420 - gains.repeat(at).first_items(at).sum()))
  expect worst_error(strikes) <= 50
}

test "a band that trebles its speed in eight rows doesn't stumble" {
  expect worst_error(in_step(each(4..=12), 8, at => F64(420 - 3 * at))) <= 50
}

test "a sudden change of speed makes a slightly rough band look little rougher" {
  lurch_at = 48 + each(0..24)
  strikes = in_step(12, 10, at => if at < lurch_at { 200.0 } else { 175.0 })
  steady = worst_error(roughened(in_step(12, 10, _ => 200.0), 6.0))
  expect worst_error(roughened(strikes, 6.0)) <= steady + 12
}

test "speeding up makes a rough band look no rougher" {
  steady = errors(roughened(in_step(8, 100, _ => 220.0), 20.0))
  hurried = errors(roughened(in_step(8, 100, at => 220.0 - F64(at / 80) * 6.0), 20.0))
  expect (hurried.sum(error => error.abs()) - steady.sum(error => error.abs())).abs() < 800 / 4
}

// Each spell of forty rows has a hurry of its own.
test "hurrying a stroke makes a rough band look no rougher, even if it comes and goes" (
  bell_count: BellCount,
  spells: (Hurry, Hurry, Hurry),
) {
  hurries = [spells.0, spells.1, spells.2]
  even = in_step(bell_count, 120, _ => 220.0)
  uneven = in_step(bell_count, 120, at => {
    220.0 - hurried(at, bell_count, hurries[at / bell_count / 40])
  })

  // Luck can give a lean to either band, so it takes several touches to compare them.
  extra = List.filled_by(5, seed => {
    total_miss(roughened(uneven, 15.0, seed: seed)) - total_miss(roughened(even, 15.0, seed: seed))
  })

  expect median(extra).abs() < even.size / 2
}

test "a band that speeds up at the same point again and again doesn't stumble" {
  (bell_count, rows_apart) = (each(6, 9, 12), each(2, 4))
  period = bell_count * rows_apart
  lurch_at = each(0..period)
  strikes = in_step(bell_count, 11 * rows_apart, at => F64(420 - 25 * ((at + lurch_at) / period)))
  expect worst_error(strikes) <= 50
}

// Makes the last few bells 60 ms late, in the rows that `is_dragging` picks.
fn dragged(strikes: [Strike], from_bell: Int, is_dragging: fn(Int) -> Bool) -> List<Strike> {
  strikes.map(strike => if strike.bell >= from_bell and is_dragging(strike.row) {
    Strike { ..strike, time: strike.time + 60 }
  } else {
    strike
  })
}

fn moves(from: [Strike], to: [Strike]) -> List<Int> {
  List.filled_by(from.size, at => to[at].time - from[at].time)
}

test "dragging bells take all the blame in a short touch, or in part of a long one" {
  bell_count = each(4, 6, 8, 12)
  (row_count, last_dragged) = each((1, 1), (4, 4), (60, 10), (60, 30), (60, 50))
  even = in_step(bell_count, row_count, _ => 200.0)
  strikes = dragged(even, bell_count / 2 + 2, row => row <= last_dragged)
  expect errors(strikes) == moves(even, strikes)
  expect fit(TouchRows(strikes)).pause == 100
}

test "dragging bells take all the blame, and no more, through a sudden change of speed" {
  lurch_at = 240 + each(0..16)
  even = in_step(8, 60, at => if at < lurch_at { 280.0 } else { 230.0 })
  strikes = dragged(even, 6, _ => true)
  expect errors(strikes) == moves(even, strikes)
}

test "an evenly spaced row is faultless at its own speed, among rows that drag" {
  pace = each(150.0, 200.0, 260.0)
  strikes =
    dragged(in_step(5, 40, at => if at / 5 == 20 { pace } else { 200.0 }), 4, row => row != 21)
  expect errors(strikes)[95..110] == [0, 0, 0, 60, 60, 0, 0, 0, 0, 0, 0, 0, 0, 60, 60]
}

test "one stray strike takes all the blame, wherever it is in the row" {
  bell_count = each(5, 6, 8, 12)
  var strikes = in_step(bell_count, 4, _ => 200.0)
  (stray, error) = (each(0..strikes.size), each(-90, 60))
  strikes[stray].time += error
  expect errors(strikes) == List.filled_by(strikes.size, at => if at == stray { error } else { 0 })
}

test "a first or last row that nearly fits a second beat takes the band's" {
  var strikes = in_step(5, 6, _ => 200.0)
  lead = each(0, 25)
  strikes[lead + 2].time += 26
  strikes[lead + 3].time += 52
  expect errors(strikes)[lead..lead + 5] == [0, 0, 26, 52, 0]
}

test "a row whose ends are both spread out doesn't tilt the beat" {
  var strikes = in_step(8, 5, _ => 200.0)
  strikes[16].time -= 60
  strikes[23].time += 60
  expect errors(strikes)[16..24] == [-60, 0, 0, 0, 0, 0, 0, 60]
}

test "the pace from row to row allows for pauses, and for the rows that were set aside" {
  row = Outline { number: 1, middle_us: 0, pace_us: 0 }
  expect pace_between(row, Outline { ..row, number: 2, middle_us: 1200 }, 6, 50) == 200
  expect pace_between(row, Outline { ..row, number: 3, middle_us: 2500 }, 6, 50) == 200
  expect pace_between(row, Outline { ..row, number: 6, middle_us: 6200 }, 6, 50) == 200
}

test "the pace from row to row is the mean of the two strokes' paces" {
  // Six bells at 210 and 190, with a pause of half a beat.
  hand = Outline { number: 1, middle_us: 525, pace_us: 210, lilt_us: 10 }
  back = Outline { number: 2, middle_us: 1715, pace_us: 190, lilt_us: -10 }
  next = Outline { ..hand, number: 3, middle_us: 3030 }
  expect pace_between(hand, back, 6, 50) == 200
  expect pace_between(back, next, 6, 50) == 200
  expect pace_between(hand, next, 6, 50) == 200
}

test "strikes that all have the same time don't stop the fit" {
  expect worst_error(in_step(4, 4, _ => 0.0)) == 0
}

type Wild = first | soon | last

fn wild_strikes(bell_count: Int, times: [Wild]) -> List<Strike> {
  List.filled_by(bell_count * 24, at => Strike {
    row: at / bell_count + 1,
    bell: at % bell_count + 1,
    time: [0, 200, longest_touch_ms][Int(times[at % times.size])],
  })
}

// Each row starts at its first wild time, and the rest give gaps as wild as a judged row can have.
fn wild_rows(bell_count: Int, times: [Wild]) -> List<Strike> {
  var strikes = wild_strikes(bell_count, times), clock = 0
  for edit strike in strikes {
    clock = if strike.bell == 1 {
      min(strike.time, longest_touch_ms - bell_count * longest_silence_ms)
    } else {
      clock + min(strike.time, longest_silence_ms)
    }

    strike.time = clock
  }

  strikes
}

test "wild times don't stop the fit, even when they recur as if they were habits" (
  bell_count: BellCount,
  times: List<Wild>,
) {
  if times.is_empty() { return }
  expect errors(wild_rows(bell_count, times)).size == bell_count * 24

  strikes = wild_strikes(bell_count, times)
  unbroken = strikes.chunks(bell_count).list().count(row => {
    row.count(strike => strike.time == longest_touch_ms) % bell_count == 0
  })

  expect errors(strikes).size == bell_count * unbroken
}

test "wild times that give a vast pause and a vast lilt don't stop the fit" {
  times: List<Wild> = [
    :last, :last, :soon, :last, :last, :last, :soon, :soon, :last, :soon,
    :first, :first, :first, :first, :first, :first, :last, :soon, :last, :soon,
  ]
  expect errors(wild_rows(5, times)).size == 120
  expect errors(wild_strikes(5, times)).size == 30
}
