import ./bands { Band, Ringer }
import ./helpers { judged, plain_hunt, rung_with }
import ./measures { habits_of }
import ./quartiles { Quartiles }
import ./samples { Sample }

// Rings plain hunt this many times over, and moves only the 4, by its row and its place.
fn habit_of_the_four(repeats: Int, error: fn(Int, Int) -> Int) -> Habit? {
  strikes = rung_with(plain_hunt.repeat(repeats), (row, place, bell) => if bell == 4 {
    error(row, place)
  } else {
    0
  })

  strongest_habit(judged(strikes), 4, :every_row)
}

test "every habit that was planted in a sample is found, and no other" {
  sample = each(Sample.all)
  var planted = List<Filter>()
  for at, ringer in sample.band().ringers {
    if ringer.lean != 0.0 { planted.push(ringer.situation.narrowed(:bell(at + 1))) }
  }

  expect habits_of(judged(sample.strikes())).map(habit => habit.0) == planted
}

test "ringers who only scatter are very seldom given a habit" {
  band = Sample.tuesday.band()
  var accused = 0
  for seed in 0..25 {
    ringers = List.filled_by(8, at => Ringer { name: "", scatter: 10.0 + 5.0 * F64(at) })
    accused += habits_of(judged(Band { ..band, ringers }.ring(seed))).size
  }

  // That's 200 ringers.
  expect accused <= 1
}

test "a habit needs ten strikes, and a lean of 15 ms" {
  expect habit_of_the_four(4, (_, place) => if place == 1 { 40 } else { 0 }) is none
  expect habit_of_the_four(5, (_, place) => if place == 1 { 40 } else { 0 })?.situation
    == Filter { bell: 4, place: 1 }
  expect habit_of_the_four(5, (_, _) => -14) is none
  expect habit_of_the_four(5, (_, _) => -15)?.situation == Filter { bell: 4 }
}

test "a habit is counted on the side that it leans to" {
  habit =
    habit_of_the_four(5, (row, _) => if row % 20 == 0 { 10 } else { -30 }) else panic("it has one")
  expect (habit.summary.lean(), habit.summary.agreeing(), habit.summary.count) == (-30, 57, 60)
}

test "big errors that go both ways are no habit" {
  expect habit_of_the_four(10, (row, _) => if (row - 1) / 12 % 3 == 0 { -60 } else { 60 }) is none
}

test "a bell that's late at one stroke and early at the other has a habit" {
  habit = habit_of_the_four(5, (row, _) => if row % 2 == 1 { 70 } else { -60 })
  expect habit?.situation == Filter { bell: 4, stroke: :hand }
}

test "a bell that's early at the front and late at the back has a habit" {
  habit = habit_of_the_four(10, (_, place) => [-60, -60, 0, 0, 60, 70][place - 1])
  expect habit?.situation == Filter { bell: 4, place: 6 }
}

test "a steady small habit beats a larger one that comes and goes" {
  habit = habit_of_the_four(8, (row, place) => {
    if place == 6 { 40 } else if place != 1 { 0 } else if row <= 24 { 20 } else { -60 }
  })

  expect habit?.situation == Filter { bell: 4, place: 6 }
}

test "of two habits that are equally steady, the larger is named" {
  ((larger, smaller), side) = (each((1, 6), (6, 1)), each(-1, 1))
  habit = habit_of_the_four(8, (_, place) => {
    if place == larger { side * 41 } else if place == smaller { side * -40 } else { 0 }
  })

  expect habit?.situation == Filter { bell: 4, place: larger }
}

test "of two situations that hold the same strikes, the simpler is named" {
  strikes = rung_with(List.filled(40, "123456"[..]), (_, _, bell) => if bell == 3 { 30 } else { 0 })
  expect strongest_habit(judged(strikes), 3, :every_row)?.situation == Filter { bell: 3 }
}

// It's 16 ms late in this place, and no strike is far from that.
fn late_in(place: Int, late: Int, count: Int) -> Habit {
  errors = Quartiles { low: 16, median: 16, high: 16 }
  summary = Summary { count, early: 0, late, stumbles: 0, errors, typical_miss: 16 }
  Habit { situation: Filter { place }, summary }
}

test "a habit's weight is rounded, which can settle a near tie" {
  // Unrounded, the first would weigh 1638.4.
  (first, second) = (late_in(1, 9, 10), late_in(2, 13, 16))
  expect (first.weight(), second.weight()) == (1536, 1600)
  expect strongest([first, second], first.summary) == second
}
