import ./helpers { judged }
import ./leans
import ./made_up_ringing { Ringing, late }
import ./rows { Strike, TouchRows }

// The beat of a Ringing with nothing changed, whose clock starts with a pause.
fn default_beat(bell_count: BellCount) -> SteadyBeat {
  SteadyBeat { bell_count, start: 560, pace: 280, pause: 100, pause_ms: 280 }
}

// A claim about a steady beat would say nothing if no real touch counted as keeping one.
test "a band with habits, strays and broken rows keeps a steady beat, if most of its bells do" {
  var strikes = Ringing { working: each(0, 6), faults: late([6], 60) }.ring()
  strikes[each(120..132)].time -= 70
  strikes.retain(strike => strike.bell != 1 or not 30 <= strike.row <= 32)
  complete = TouchRows(strikes).complete
  claim default_beat(6).is_kept(complete, leans.measure(complete))
}

test "a bare majority isn't enough to keep a steady beat" {
  complete = TouchRows(Ringing { bell_count: 5, faults: late([4, 5], 60) }.ring()).complete
  claim not default_beat(5).is_kept(complete, leans.measure(complete))
}

type Bells = Int where 4 <= it <= 16
type Pick = Int where 0 <= it < 16
type Miss = Int where -130 <= it <= 130
type InnerRow = Int where 2 <= it <= 23
data Stray { row: InnerRow, pick: Pick, ms: Miss }

// The proof takes it as given that no steady bell is thought to lean, and this doesn't.
test "bells that stray take all of the blame, while the steady ones outnumber them by two" (
  bell_count: Bells,
  is_in_changes: Bool,
  first_straying: Pick,
  strays: List<Stray>,
) {
  working = if is_in_changes { bell_count } else { 0 }
  rung = Ringing { bell_count, working, row_count: 24 }.ring()
  var truth = List.filled(rung.size, 0)
  for stray in strays {
    bell = (first_straying + stray.pick % (bell_count / 2 - 1)) % bell_count + 1
    at = rung.find_where(strike => strike.row == stray.row and strike.bell == bell)
      else panic("it was rung")
    truth[at] = stray.ms
  }

  heard = List.filled_by(rung.size, at => Strike { ..rung[at], time: rung[at].time + truth[at] })
  expect judged(heard).blows.map(blow => blow.error()) == truth
}

test "one uneven gap makes no error larger than itself, and none in another row" {
  (bell_count, ms) = (each(4..=16), each(-60, 60))
  (row, index, is_made_up) = (each(11, 12), each(1..bell_count), each(false, true))
  var strikes = Ringing { bell_count, row_count: 24 }.ring()
  for edit strike in strikes[(row - 1) * bell_count + index..] {
    if strike.row == row or not is_made_up { strike.time += ms }
  }

  for blow in judged(strikes).blows {
    expect blow.error().abs() <= (if blow.row == row { 60 } else { 0 })
  }
}
