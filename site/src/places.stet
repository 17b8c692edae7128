// Tells the leans that go with a place in the row from those that go with the bell that's in it.
//
// When every bell takes its turn at a fault in one place, no majority of them is steady. But most
// of the places are. So those are measured first, as if each were a bell in rounds.
import ./bell_leans { leans_of_bells }
import ./gait
import ./heard { HeardRow, middle_of }
import ./leveling { Leveled, level }
import ./own_leans { OwnLeans }
import ./quartiles { mean }
import ./readings { errors, fewest_readings, least_evidence }
import ./rough_beat { Gait }
import ./swings { spacing_of }

// A place that's out by no more than this isn't worth measuring apart.
const least_shared_us = 5000

// For each strike of each row, the lean of its place and that of its bell together.
pub fn leans_of_places_and_bells(rows: [HeardRow]) -> List<List<Int>> {
  leveled = level(rows, gait.measure(rows))
  is_any_out = is_out_in_a_place(leveled.hand) or is_out_in_a_place(leveled.back)
  shared = (if is_any_out { leans_of_places(rows) } else { none })
    else return leans_of_bells(rows, leveled)

  rest = List.filled_by(rows.size, at => rows[at].less(shared[at]))
  var leans = leans_of_bells(rest, level(rest, gait.measure(rest)))
  for at, row in shared {
    for index, ms in row { leans[at][index] += ms }
  }

  // If just some of the bells share a fault, their own leans may explain it with fewer strikes.
  alone = leans_of_bells(rows, level(rows, Gait {}))
  if is_simpler(rows, alone, leans) { alone } else { leans }
}

// Whether even the steady bells, taken together, are out in some place. This goes by means, so that
// a fault which lasts for just a spell shows too.
fn is_out_in_a_place(leveled: Leveled) -> Bool {
  by_place = leveled.readings.group_by(reading => reading.index)
  is_one_order = by_place.all((_, here) => here.all(reading => reading.bell == here[0].bell))
  not is_one_order and by_place.any((_, here) => {
    errors_us = errors(here.filter(reading => leveled.steady.has(reading.bell)))
    if errors_us.size < fewest_readings { return false }
    usual_us = mean(errors_us)

    // Normal scatter has a standard deviation of √(π/2), or about 5/4, times its mean deviation.
    scatter_us = mean(errors_us.map(error_us => (error_us - usual_us).abs())) * 5 / 4
    luck_us = F64(scatter_us) / F64(errors_us.size).sqrt()
    usual_us.abs() > least_shared_us and F64(usual_us.abs()) > least_evidence * luck_us
  })
}

// It's none unless most places keep the beat, and the rest aren't just a change of speed. One
// that's out has to be shared, too. A bell that never moves, such as a cover, answers for its own
// place.
fn leans_of_places(rows: [HeardRow]) -> List<List<Int>>? {
  own = OwnLeans(rough_beat.read(middle_of(rows), Gait {}))
  as_rounds = own.taken_off(rows).map(row => row.as_rounds())
  if spacing_of(as_rounds) != :faulty { return none }

  leans = leans_of_bells(as_rounds, level(as_rounds, gait.measure(as_rounds)))
    .map(row => row.map(ms => if is_slight(ms) { 0 } else { ms }))
  keeping = leans.count(row => 2 * count_slight(row) > row.size)
  is_any_shared = any index in 0..rows[0].strikes.size {
    leans.any(row => row[index] != 0)
      and rows.any(row => row.strikes[index].bell != rows[0].strikes[index].bell)
  }

  if 2 * keeping > leans.size and is_any_shared { leans } else { none }
}

// Whether these leans make the rows as even as the others do, and leave one more strike on the beat
// in every five rows. Scatter alone seldom gives that.
fn is_simpler(rows: [HeardRow], leans: [List<Int>], others: [List<Int>]) -> Bool {
  var spared = 0, rougher = 0
  for at, row in rows {
    spared += count_slight(leans[at]) - count_slight(others[at])
    rougher += row.less(leans[at]).roughness() - row.less(others[at]).roughness()
  }

  5 * spared > rows.size and rougher <= 0
}

fn is_slight(lean_ms: Int) -> Bool { lean_ms.abs() * 1000 <= least_shared_us }

fn count_slight(leans: [Int]) -> Int { leans.count(ms => is_slight(ms)) }
