// A fault that goes with a place is shown in that place, while most places keep the beat.
import test_tabs { css }
import ./analysis { Analysis }
import ./drawn_ringing { DrawnRinging }
import ./filters { Filter }
import ./helpers { habits_shown, judged, open_with }
import ./made_up_nights { lines, open_night }
import ./made_up_ringing { Fault, Ringing, late }
import ./measures { habits_of, usual_error, worst_misreading }
import ./rows { Stroke }

// Whoever is in one of these places is `ms` late.
fn sharing(ringing: Ringing, places: [Int], ms: Int, stroke: Stroke? = none) -> Ringing {
  faults = places.flat_map(place => {
    List.filled_by(ringing.bell_count, at => Fault {
      bell: at + 1,
      ms,
      situation: Filter { place, stroke },
    })
  })

  Ringing { ..ringing, faults: ringing.faults + faults }
}

// Plain Bob from its first change, at 250 ms from bell to bell.
fn plain_bob(bell_count: Int) -> Ringing {
  Ringing {
    bell_count,
    working: bell_count,
    row_count: 120,
    opening_rounds: 0,
    first_pace: 250,
    last_pace: 250,
  }
}

fn bars(analysis: Analysis) -> List<Int> {
  List.filled_by(analysis.touch_rows.bells.size, at => usual_error(analysis, Filter {
    place: at + 1,
  }))
}

fn stumbles(analysis: Analysis) -> Int { analysis.blows.count(blow => blow.is_stumble()) }

test "when whoever leads in Doubles is early, the page says so of each ringer" with test_tabs {
  set_time_limit(120s)
  strikes = sharing(plain_bob(5), [1], -60).ring()
  expect strikes[..5].map(strike => strike.bell) == [2, 1, 4, 3, 5]
  tab = open_with(strikes)
  expect tab.texts(css(".story")) == ["Ann", "Bob", "Cy", "Dot", "Eve"].map(name => {
    "{name} Early when leading Usually by 60 ms · 24 times in 24"
  })

  expect tab.texts(css(".overview .value")) == ["80%", "0 ms", "250 → 250 ms", "1.0 beats", "120"]
  expect tab.is_visible("120 stumbles over 50 ms")
  expect tab.attribute("when leading", "data-tip")
    == "120 strikes, usually 60 ms early, 120 stumbles"
  for place in ["2nd", "3rd", "4th", "5th"] {
    expect tab.attribute("in {place} place", "data-tip")
      == "120 strikes, usually on the beat, 0 stumbles"
  }
}

test "a fault that's shared all night is each ringer's, and makes no bell suspect" with test_tabs {
  set_time_limit(120s)
  strikes = sharing(plain_bob(5), [1], -60).ring()
  names: List<Text> = ["Ann", "Ben", "Cat", "Dan", "Eve"]
  tab = open_night(lines("A", strikes, names) + lines("B", strikes, names.reversed()))
  story = "Early when leading Usually by 60 ms"
  expect habits_shown(tab) == names.map(name => "{name} {story} · 48 times in 48")
  expect tab.is_visible("No bell is suspect.")

  // Each touch ends with the 1 leading rounds.
  tab.click("Changes only")
  expect tab.texts(css(".left-out")) == ["2 rows left out."]
  expect habits_shown(tab) == [
    "Ann {story} · 47 times in 47",
    "Ben {story} · 48 times in 48",
    "Cat {story} · 48 times in 48",
    "Dan {story} · 48 times in 48",
    "Eve {story} · 47 times in 47",
  ]
  expect tab.is_visible("No bell is suspect.")
}

const late_at_the_back = sharing(plain_bob(6), [5, 6], 60)

fn is_at_the_back(situation: Filter) -> Bool { situation.place is some(5 | 6) }

test "when the last two places in Minor are late, each ringer is late in one of them" {
  analysis = judged(late_at_the_back.ring())
  expect habits_of(analysis).map(habit => (is_at_the_back(habit.0), habit.1, habit.2, habit.3))
    == List.filled(6, (true, 60, 20, 20))
  expect bars(analysis) == [0, 0, 0, 0, 60, 60] and stumbles(analysis) == 240
}

test "in a band that scatters, they're nearly always named there, and seldom anywhere else" {
  set_time_limit(120s)
  ringing = Ringing { ..late_at_the_back, scatter: 10.0 }
  named = List.filled_by(100, seed => habits_of(judged(ringing.ring(seed: seed))))
  expect named.count(all => all.count(habit => is_at_the_back(habit.0) and habit.1 > 0) == 6) >= 90
  expect named.count(all => all.any(habit => not is_at_the_back(habit.0))) <= 5
}

test "the first two places in Major read early, in the rounds and in the changes" {
  major = Ringing { ..plain_bob(8), row_count: 136, opening_rounds: 20, closing_rounds: 4 }
  analysis = judged(sharing(major, [1, 2], -60).ring())
  expect bars(analysis) == [-60, -60, 0, 0, 0, 0, 0, 0] and stumbles(analysis) == 272
  expect habits_of(analysis).map(habit => (habit.0.place is some(1 | 2), habit.1))
    == List.filled(8, (true, -60))
}

test "a cover isn't taken for a shared fault when half of the working bells are late" {
  ringing = Ringing {
    bell_count: 5,
    working: 4,
    row_count: 240,
    repeats: 3,
    first_pace: 240,
    last_pace: 240,
    hurry: 2,
    pause: 0,
    scatter: 10.0,
    faults: late([1, 2], 20),
  }

  expect worst_misreading(judged(ringing.ring(seed: each(0..20))), ringing) <= 5
}

test "a late lead reads close to its size while the band slows and the treble is always late" {
  band = Ringing {
    bell_count: 5,
    working: 4,
    row_count: 120,
    repeats: each(1..=4),
    first_pace: 240,
    last_pace: 300,
    pause: 1,
    faults: late([1], 20),
  }

  // The treble is out by just 20 ms at the lead too, which draws the others' 58 toward that.
  ringing = sharing(band, [1], 58, stroke: :back)
  expect worst_misreading(judged(ringing.ring()), ringing) <= 10
}

test "when just three of five share a fault, the other two aren't blamed" {
  everyone = sharing(plain_bob(5), [4, 5], each([-60, 60]), stroke: each([none, :hand, :back]))
  ringing = Ringing { ..everyone, faults: everyone.faults.filter(fault => fault.bell % 2 == 1) }
  analysis = judged(ringing.ring())
  expect worst_misreading(analysis, ringing) <= 3 and habits_of(analysis).size == 3
}

test "two late places that rise evenly at the end of five are taken for a change of speed" {
  expect bars(judged(sharing(sharing(plain_bob(5), [4], 30), [5], 60).ring()))
    == [15, 0, -15, 0, 15]
}

type Pick = Int where 0 <= it < 16
type Miss = Int where 20 <= it <= 100
type Repeats = Int where 1 <= it <= 4
data DrawnPlace { pick: Pick, is_early: Bool, size: Miss, stroke: Stroke? }

// A band in changes, with some places out and perhaps some bells too, but under half in all.
data DrawnSharing { band: DrawnRinging, places: List<DrawnPlace>, repeats: Repeats }

fn DrawnSharing.ringing(self) -> Ringing {
  band = @band.ringing()
  most = (band.bell_count - 1) / 2
  places = @places.first_items(most)
  var ringing = Ringing {
    ..band,
    working: max(band.working, band.bell_count - 1),
    repeats: @repeats,
    row_count: 120,
    faults: band.faults.first_items(most - places.size),
  }

  for drawn in places {
    ms = if drawn.is_early { -drawn.size } else { drawn.size }
    ringing = sharing(ringing, [drawn.pick % band.bell_count + 1], ms, stroke: drawn.stroke)
  }

  ringing
}

// Two gaps running that are both long, or both short, may be a change of speed. So may a gap at the
// end of a row that's on the way to the other stroke's pace.
fn could_be_speed(drawn: DrawnSharing) -> Bool {
  shared = DrawnSharing { ..drawn, band: DrawnRinging { ..drawn.band, faults: [] } }.ringing()
  shared.has_rival_beat() or [0, 1].any(stroke => {
    row = shared.true_errors()[stroke]
    gaps = List.filled_by(row.size - 1, at => row[at + 1] - row[at])
    other_pace = if stroke == 0 { -shared.hurry } else { shared.hurry }
    (any at in 1..gaps.size { gaps[at] * gaps[at - 1] > 0 })
      or [gaps[0], gaps[gaps.size - 1]].any(gap => {
        gap * other_pace > 0 and gap.abs() <= other_pace.abs() + 10
      })
  })
}

test "whichever few places are out, each reads as it was rung, and no true strike is blamed" (
  drawn: DrawnSharing,
) {
  set_time_limit(120s)
  if could_be_speed(drawn) { return }
  ringing = drawn.ringing()
  (analysis, truth) = (judged(ringing.ring()), ringing.true_errors())

  // A bell with a habit of its own is out by just that much in a shared place, and two sizes that
  // are close together there can read as one.
  most_ms = if drawn.band.faults.is_empty() { 3 } else { 10 }
  expect worst_misreading(analysis, ringing, per: :place) <= most_ms
    and worst_misreading(analysis, ringing) <= most_ms

  struck_truly = analysis.blows.filter(blow => truth[blow.row - 1][blow.place - 1] == 0)
  expect not struck_truly.any(blow => blow.is_stumble())
  for (situation, _, _, count) in habits_of(analysis) {
    expect 2 * situation.select(struck_truly).size <= count
  }
}

test "whichever few places are out in a band that scatters, each reads close to its size" (
  drawn: DrawnSharing,
  seed: u16,
) {
  set_time_limit(120s)
  if could_be_speed(drawn) { return }
  ringing = Ringing { ..drawn.ringing(), row_count: 240, scatter: 10.0 }

  // In this much scatter, two sizes in one place have to be further apart to read as two.
  expect worst_misreading(judged(ringing.ring(seed: seed)), ringing, per: :place) <= 15
}
