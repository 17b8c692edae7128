// Made-up ringing whose true beat and errors are known, for the tests of the fit.
import random
import ./analysis { Blow }
import ./filters { Filter }
import ./rows { Bell, Strike, most_rows }

// A bell strikes `ms` late in one situation.
pub data Fault { bell: Bell, ms: Int, situation: Filter = Filter {} }

// The first `working` bells ring Plain Bob, and the rest stay behind, so with none it's rounds. The
// pace changes evenly at every strike, and each gap at backstroke is `hurry` ms shorter than that.
// `scatter` is a standard deviation. The faults last from the first row of `spell` to its last.
// The method starts after `opening_rounds` rows, and the last `closing_rounds` are rounds again.
// Each of its rows is rung `repeats` times, as in call changes. Each backstroke row begins
// `backstroke_gap` ms late, and the ringing goes on from there.
pub data Ringing {
  bell_count: Int = 6,
  working: Int = 0,
  row_count: Int = 60,
  opening_rounds: Int = 1,
  closing_rounds: Int = 0,
  repeats: Int = 1,
  first_pace: Int = 280,
  last_pace: Int = 280,
  hurry: Int = 0,
  pause: Int = 100,
  backstroke_gap: Int = 0,
  scatter: F64 = 0.0,
  faults: List<Fault> = [],
  spell: (Int, Int) = (1, most_rows),
}

// Twenty rows of rounds, two plain courses in rows 21 to 140, and four more of rounds.
pub const bob_minor = Ringing {
  working: 6,
  row_count: 144,
  opening_rounds: 20,
  closing_rounds: 4,
  first_pace: 250,
  last_pace: 250,
}

pub fn Ringing.is_in_spell(self, row: Int) -> Bool { @spell.0 <= row <= @spell.1 }

pub fn late(bells: [Bell], ms: Int) -> List<Fault> { bells.map(bell => Fault { bell, ms }) }

pub fn Ringing.blameless(self) -> List<Bell> {
  @rows()[0].filter(bell => @faults.all(fault => fault.bell != bell))
}

fn Ringing.rows(self) -> List<List<Bell>> {
  var rows = List<List<Bell>>(), row: List<Bell> = List.filled_by(@bell_count, at => at + 1)
  for number in 1..=@row_count {
    done = number - 1 - @opening_rounds
    if number > @row_count - @closing_rounds {
      row.sort()
    } else if @working > 0 and done >= 0 and done % @repeats == 0 {
      change = done / @repeats + 1
      staying = if change % (2 * @working) == 0 { 2 } else { 1 - change % 2 }
      for at in staying..@working - 1 by 2 { row.swap(at, at + 1) }
    }

    rows.push(row)
  }

  rows
}

pub fn Ringing.pace_at(self, strike: Int) -> F64 {
  is_backstroke = strike / @bell_count % 2 == 1
  F64(if is_backstroke { @first_pace - @hurry } else { @first_pace })
    + F64((@last_pace - @first_pace) * strike) / F64(@row_count * @bell_count)
}

// The error with which each strike is rung, row by row, before any scatter.
pub fn Ringing.true_errors(self) -> List<List<Int>> {
  var errors = List<List<Int>>(), after: Bell? = none
  for at, bells in @rows() {
    errors.push([])
    for index, bell in bells {
      blow = Blow { row: at + 1, bell, place: index + 1, after, time: 0, due: 0 }
      fault = @faults.first_where(fault => fault.bell == bell and fault.situation.matches(blow))
      errors[at].push(if @is_in_spell(at + 1) { fault?.ms else 0 } else { 0 })
      after = bell
    }
  }

  errors
}

// Whether, at some stroke, the bells that are out always line up with a true one to make a second
// majority. The times can't then tell which of the two kept the beat.
pub fn Ringing.has_rival_beat(self) -> Bool {
  errors = @true_errors()
  [0, 1].any(first => {
    at_stroke = errors[first..].chunks(2).list().map(pull => pull[0])
    at_stroke.all(row => has_slanting_majority(row))
  })
}

fn has_slanting_majority(errors: [Int]) -> Bool {
  any to in 1..errors.size {
    any from in 0..to {
      (rise, run) = (errors[to] - errors[from], to - from)
      misses =
        List.filled_by(errors.size, at => (errors[at] - errors[from]) * run - rise * (at - from))
      rise != 0 and 2 * misses.count(miss => miss.abs() <= 4 * run) > errors.size
    }
  }
}

pub fn Ringing.ring(self, seed: Int = 0) -> List<Strike> {
  errors = @true_errors()
  var rng = random.new(seed), strikes = List<Strike>(), clock = 0.0
  for at, bells in @rows() {
    for index, bell in bells {
      beats = if index == 0 and at % 2 == 0 { 1.0 + F64(@pause) / 100.0 } else { 1.0 }
      clock += @pace_at(strikes.size) * beats
      if index == 0 and at % 2 == 1 { clock += F64(@backstroke_gap) }
      time = (clock + rng.normal() * @scatter).round().to_int_clamped() + errors[at][index]
      strikes.push(Strike { row: at + 1, bell, time })
    }
  }

  strikes
}

// Rounds at 250 ms from bell to bell, with a pause of one beat. The first strike is at time 0.
pub fn rounds(row_count: Int, bell_count: Int = 6, faults: List<Fault> = []) -> List<Strike> {
  strikes = Ringing { bell_count, row_count, first_pace: 250, last_pace: 250, faults }.ring()
  strikes.map(strike => Strike { ..strike, time: strike.time - strikes[0].time })
}

// Rounds in perfect step, in which `pace` gives the milliseconds that lead up to each strike.
pub fn in_step(
  bell_count: Int,
  row_count: Int,
  pace: fn(Int) -> F64,
  pause: Int = 100,
) -> List<Strike> {
  var strikes = List<Strike>(), time = 1000.0
  for row in 1..=row_count {
    for bell in 1..=bell_count {
      beats = if bell == 1 and row % 2 == 1 { 1.0 + F64(pause) / 100.0 } else { 1.0 }
      time += pace(strikes.size) * beats
      strikes.push(Strike { row, bell, time: time.round().to_int_clamped() })
    }
  }

  strikes
}

// Moves each strike by a random amount, which is the same for the same strike on every call.
pub fn roughened(strikes: [Strike], spread: F64, seed: Int = 7) -> List<Strike> {
  var rng = random.new(seed)
  strikes.map(strike => {
    Strike { ..strike, time: strike.time + (rng.normal() * spread).round().to_int_clamped() }
  })
}

// Each of the first rows begins early or late by its own amount, and the ringing goes on from
// there.
pub fn shifted(strikes: [Strike], shifts: [Int]) -> List<Strike> {
  strikes.map(strike => Strike {
    ..strike,
    time: strike.time + shifts.first_items(strike.row).sum(),
  })
}

test "made-up ringing comes at the times, and in the order, that a ringer would expect" {
  strikes = Ringing { faults: late([5, 6], 60) }.ring()
  expect strikes[..13].map(strike => strike.time - strikes[0].time)
    == [0, 280, 560, 840, 1180, 1460, 1680, 1960, 2240, 2520, 2860, 3140, 3640]
  expect Ringing { working: 5 }.rows()[10] == [1, 3, 5, 2, 4, 6]
  expect Ringing { working: 6 }.rows()[12] == [1, 3, 5, 2, 6, 4]
  expect Ringing { bell_count: 4, working: 4, row_count: 5, repeats: 2, closing_rounds: 1 }.rows()
    == [[1, 2, 3, 4], [2, 1, 4, 3], [2, 1, 4, 3], [2, 4, 1, 3], [1, 2, 3, 4]]
}

test "made-up ringing that hurries its backstrokes has a handstroke's pause" {
  strikes = Ringing { bell_count: 8, hurry: 10 }.ring()
  expect [1, 7, 8, 9, 15, 16].map(at => strikes[at].time - strikes[0].time)
    == [280, 1960, 2230, 2500, 4120, 4680]
}
