import ./filters { Filter }
import ./made_up_nights { band, dragging, habits_in, lines, night_of, odd_four, swapped }
import ./made_up_ringing { Fault, Ringing, rounds }
import ./quartiles { median }
import ./recording { Recording }
import ./rows { Bell, Strike }

fn suspects_in(night: Night) -> List<Text> {
  Findings(night, :every_row).suspects.map(suspect => {
    witnesses = suspect.witnesses.map(witness => "{witness.name} {witness.summary.lean()}")
    "{suspect.bell} {suspect.side.name} at {suspect.stroke.name}: {witnesses.join(", ")}"
  })
}

fn marked_in(night: Night) -> List<Text> {
  Findings(night, :every_row).ringers
    .filter(finding => finding.may_be_the_bell)
    .map(finding => finding.name)
}

fn is_clear(night: Night) -> Bool {
  suspects_in(night).is_empty() and marked_in(night).is_empty()
}

const fourth_at_back = Filter { stroke: :back, place: 4 }

test "a bell that drags for both of its ringers is suspect, and their habits are marked" {
  night = night_of(odd_four())
  expect suspects_in(night) == ["4 late at back: Cat 40, Dan 40"]
    and marked_in(night) == ["Cat", "Dan"]
  expect habits_in(night)
    == [("Cat", fourth_at_back, 40, 20, 20), ("Dan", fourth_at_back, 40, 20, 20)]
}

test "a fault that follows its ringer makes no bell suspect" {
  night = night_of(lines("A", dragging(4)) + lines("B", dragging(3), swapped(3, 4)))
  expect is_clear(night) and habits_in(night) == [("Dan", Filter { stroke: :back }, 40, 40, 40)]
}

test "a ringer needs ten strikes at that stroke to count against a bell" {
  night = night_of(odd_four(second_rows: 18))
  expect is_clear(night) and habits_in(night) == [("Dan", fourth_at_back, 40, 20, 20)]
  expect suspects_in(night_of(odd_four(second_rows: 20))).size == 1

  // They needn't be in one touch.
  expect suspects_in(
    night_of(odd_four(second_rows: 10) + lines("C", dragging(4, row_count: 10), swapped(3, 4)))
  ).size == 1
}

test "one ringer who strikes it truly clears a bell, if they're named and have ten strikes" {
  night = night_of(odd_four() + lines("C", rounds(20), swapped(4, 5)))
  expect is_clear(night) and habits_in(night) == habits_in(night_of(odd_four()))
  expect suspects_in(night_of(odd_four() + lines("C", rounds(18), swapped(4, 5)))).size == 1
  expect suspects_in(night_of(odd_four() + lines("C", rounds(20), []))).size == 1
}

test "one ringer can't make a bell suspect, in however many touches" {
  expect is_clear(
    night_of(lines("A", dragging(4)) + lines("B", dragging(4)) + lines("C", dragging(4), []))
  )
}

// Rounds in which the 4 is out by each of these in turn at handstroke.
fn out_by(errors: [Int]) -> List<Strike> {
  rounds(2 * errors.size).map(strike => {
    error = if strike.bell == 4 and strike.row % 2 == 1 { errors[strike.row / 2] } else { 0 }
    Strike { ..strike, time: strike.time + error }
  })
}

test "every ringer has to be 15 ms out on the same side, three times in four" {
  (sign, side) = each((1, "late"), (-1, "early"))
  cases: List<(List<Int>, Bool)> = [
    ([15, 15, 15, 0], true),
    ([14, 14, 14, 14], false),
    ([40, 40, 0], false),
    ([-40, -40, -40], false),
  ]
  (errors, is_suspect) = each(cases)
  night = night_of(
    lines("A", out_by(List.filled(12, sign * 30)))
      + lines("B", out_by(errors.repeat(4).map(error => sign * error)), swapped(3, 4))
  )
  expected: List<Text> = if is_suspect {
    ["4 {side} at hand: Cat {sign * 15}, Dan {sign * 30}"]
  } else {
    []
  }

  expect suspects_in(night) == expected
}

test "a habit is marked if half of its strikes were on a suspect bell and stroke, and no fewer" {
  (row_count, marked) = each<(Int, List<Text>)>((40, ["Cat", "Dan"]), (42, ["Cat"]))

  // Dan sits B out, so he's late at every backstroke that he rings: 20 on the 4, and the rest on
  // the 2.
  night = night_of(
    lines("A", dragging(4))
      + lines("B", dragging(4), ["", "", "", "Cat"])
      + lines("C", dragging(2, row_count), ["", "Dan"])
  )
  expect habits_in(night)[1]
    == ("Dan", Filter { stroke: :back }, 40, 20 + row_count / 2, 20 + row_count / 2)
  expect marked_in(night) == marked
}

test "a bell that's suspect on the other side doesn't excuse a habit" {
  suspect = Findings(night_of(odd_four()), :every_row).suspects[0]
  dan = ringers.named_ringers(night_of(odd_four()), :every_row)[3]
  habit = dan.habit() else panic("Dan has a habit")
  expect may_be_the_bell(habit, dan.blows, [suspect])
  expect not may_be_the_bell(habit, dan.blows, [Suspect { ..suspect, side: :early }])
}

// Six touches of Plain Bob Minor. The ringers move round one rope after each, and Ben is 60 ms
// early whenever he leads.
fn moving_round(seed: Int) -> Night {
  Night(List.filled_by(6, at => {
    bell = (1 + at) % 6 + 1
    faults: List<Fault> = [Fault { bell, ms: -60, situation: Filter { place: 1 } }]
    ringing = Ringing {
      working: 6,
      row_count: 48,
      first_pace: 250,
      last_pace: 250,
      scatter: 15.0,
      faults,
    }

    Recording {
      name: "{at}",
      times: :usable(ringing.ring(6 * seed + at)),
      ringers: Map.of([0, 1, 2, 3, 4, 5], nth => (Bell((nth + at) % 6 + 1), copy band[nth])),
    }
  }))
}

test "a habit that shows eight times in a touch is found over six, and nobody else is blamed" {
  set_time_limit(120s)
  nights = List.filled_by(100, seed => Findings(moving_round(seed), :every_row))
  sizes = nights.filter_map(night => {
    habit = try night.ringers[1].habit
    if habit.situation == Filter { place: 1 } and habit.summary.count == 48 {
      -habit.summary.lean()
    } else {
      none
    }
  })

  wrong = nights.count(night => {
    not night.suspects.is_empty()
      or night.ringers.any(finding => finding.name != "Ben" and finding.habit is not none)
  })

  expect sizes.size >= 95 and 45 <= median(sizes) <= 65 and wrong <= 5

  // README.md gives this size as a limit.
  expect (sizes.size, median(sizes), wrong) == (100, 49, 0)
}

type RowCount = Int where 1 <= it <= 14

// Each rope has one of four ringers, or nobody. A bell may be heard twice in the first row.
data Drawn { row_count: RowCount, ropes: List<u8>, is_on_eight: Bool, is_spoiled: Bool }

fn Drawn.ringers(self) -> List<Text> {
  @ropes.first_items(if @is_on_eight { 8 } else { 6 })
    .map(rope => if rope % 5 == 4 { "" } else { copy band[rope % 5] })
}

fn Drawn.rows_judged(self) -> Int { @row_count + 2 - Int(@is_spoiled) }

test "every judged strike is counted once, for its ringer or as having no name" (
  first: Drawn,
  others: List<Drawn>,
) {
  drawn = [first] + others.first_items(4)
  night = night_of(
    List
      .filled_by(drawn.size, at => {
        strikes =
          rounds(drawn[at].row_count + 2, bell_count: if drawn[at].is_on_eight { 8 } else { 6 })
        lines(
          "T{at}",
          strikes + (if drawn[at].is_spoiled { strikes[..1] } else { [] }),
          drawn[at].ringers(),
        )
      })
      .flat_map(touch => touch)
  )

  found = Findings(night, :every_row)
  expect found.ringers.map(finding => finding.name)
    == band.filter(name => drawn.any(touch => touch.ringers().has(name)))
  for finding in found.ringers {
    ropes = drawn.map(touch => touch.ringers().count(name => name == finding.name))
    expect finding.overall?.count
      == List.filled_by(drawn.size, at => ropes[at] * drawn[at].rows_judged()).sum()
    expect ringers.turns(finding.name, night, :every_row, Filter {}).size == ropes.sum()
  }

  expect found.unnamed_strikes + found.ringers.sum(finding => finding.overall?.count else 0)
    == drawn.sum(touch => touch.rows_judged() * (if touch.is_on_eight { 8 } else { 6 }))
}
