import ./habits { strongest_habit }
import ./made_up_nights { band, ben_moves, eight, habits_in, lines, night_of, six, swapped, three }
import ./made_up_ringing { late, rounds }
import ./samples { Sample }

fn turns_of(name: Str, night: Night, situation: Filter) -> List<(Int, Int, Int?, Int?)> {
  turns(name, night, :every_row, situation)
    .map(turn => (turn.touch, Int(turn.bell), turn.summary?.lean(), turn.summary?.count))
}

test "nobody has a habit on a faultless night" {
  night = night_of(six() + eight())
  expect names(night) == band
    and habits_in(night).is_empty()
    and unnamed_strikes(night, :every_row) == 0
}

test "a habit that's too brief in each touch shows over the night, on any bell" {
  night = night_of(ben_moves())
  for touch in night.touches {
    :judged(analysis) = touch.outcome else panic("both can be judged")
    expect touch.bells().all(bell => strongest_habit(analysis, bell, :every_row) is none)
  }

  expect habits_in(night) == [("Ben", Filter { stroke: :hand }, 60, 12, 12)]
  expect turns_of("Ben", night, Filter { stroke: :hand }) == [(0, 2, 60, 6), (1, 5, 60, 6)]
}

test "strikes with no name count for nobody, not even whoever rang that bell before" {
  night = night_of(ben_moves(in_second: []))
  expect habits_in(night).is_empty() and unnamed_strikes(night, :every_row) == 72
}

test "a habit isn't passed on to whoever takes that rope, and a place wins a tie" {
  slow = made_up_ringing.Ringing { first_pace: 300, last_pace: 300, faults: late([5, 6], 60) }
  quick = made_up_ringing.Ringing { first_pace: 200, last_pace: 200, pause: 0 }
  night = night_of(lines("A", slow.ring()) + lines("B", quick.ring(), band[..6].reversed()))
  expect habits_in(night)
    == [("Eve", Filter { place: 5 }, 60, 60, 60), ("Fay", Filter { place: 6 }, 60, 60, 60)]
}

test "a place counts from the lead, on any number of bells" {
  night = night_of(
    lines("A", rounds(6, faults: late([6], 40)))
      + lines("B", rounds(6, bell_count: 8, faults: late([6], 40)))
      + lines("C", rounds(12, bell_count: 8), swapped(6, 8))
  )
  expect habits_in(night) == [("Fay", Filter { place: 6 }, 40, 12, 12)]
}

test "a ringer who keeps to one bell has the habit that the bell has" {
  night = Night([each(Sample.all).recording()])
  :judged(analysis) = night.touches[0].outcome else panic("every sample can be judged")
  for bell, name in night.touches[0].recording.ringers {
    expect Ringer { name, blows: blows_of(name, night, :every_row) }.habit()
      == strongest_habit(analysis, bell, :every_row).map(habit => {
        Habit { ..habit, situation: Filter { ..habit.situation, bell: none } }
      })
  }
}

test "a ringer may have two bells, or only a touch that wasn't judged" {
  night = night_of(lines("A", rounds(4), ["al ", " al", "Zoë", "Al", "Émile"]) + three())
  expect names(night) == ["Al", "al", "Ann", "Ben", "Cat", "Émile", "Zoë"]
  expect turns_of("al", night, Filter {}) == [(0, 1, 0, 4), (0, 2, 0, 4)]
  expect turns_of("Ann", night, Filter {}) == [(1, 1, none, none)]
  expect blows_of("al", night, :every_row).size == 8 and unnamed_strikes(night, :every_row) == 4
}
