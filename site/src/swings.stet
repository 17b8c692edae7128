// Tells a fault from a change of speed that comes at the same point in every whole pull.
//
// A fault makes a gap stand out, longer or shorter than those beside it in its row. A change of
// speed lasts from one gap into the next, or comes a little at a time.
import ./heard { HeardRow }
import ./quartiles { median, quartiles }
import ./rows { stroke_of }

// Every gap is tried, so a difference has to be this many times what luck usually gives.
const least_evidence = 3.0

// Times are rounded to the millisecond, so equal gaps can seem to differ by nearly this much.
const least_difference_us = 4000

// A fault's jump is at least half of the range of the gaps. This leaves a little room for scatter.
const least_jump_percent = 45

// Whether the usual gaps within a row clearly differ, and none stands out as a fault's would.
pub fn does_pace_swing(rows: [HeardRow]) -> Bool {
  var range_us = 0, jump_us = 0
  for _, at_stroke in rows.group_by(row => stroke_of(row.number)) {
    by_gap = offsets_by_gap(at_stroke)
    (usual_us, least_us) = (by_gap.map(offsets_us => median(offsets_us)), least_difference(by_gap))
    range_us = max(range_us, clear_range(usual_us, least_us))
    jump_us = max(jump_us, sharpest_jump(usual_us, least_us))
  }

  jump_us * 100 < range_us * least_jump_percent
}

// For each gap, how far it was from its row's own pace in each of these rows.
fn offsets_by_gap(rows: [HeardRow]) -> List<List<Int>> {
  by_row = rows.map(row => {
    gaps_us = row.gaps().map(ms => ms * 1000)
    pace_us = median(gaps_us)
    gaps_us.map(gap_us => gap_us - pace_us)
  })

  List.filled_by(by_row[0].size, at => by_row.map(row => row[at]))
}

fn least_difference(by_gap: [List<Int>]) -> Int {
  spread_us = median(by_gap.map(offsets_us => quartiles(offsets_us).spread()))
  luck_us = F64(spread_us) / F64(by_gap[0].size).sqrt()
  max((least_evidence * luck_us).to_int_clamped(), least_difference_us)
}

// From the shortest gap to the longest, or 0 if that could be luck.
fn clear_range(gaps_us: [Int], least_us: Int) -> Int {
  sorted = gaps_us.sorted()
  range_us = sorted[sorted.size - 1] - sorted[0]
  if range_us > least_us { range_us } else { 0 }
}

// The most that a gap which stands out differs from one beside it.
fn sharpest_jump(gaps_us: [Int], least_us: Int) -> Int {
  var sharpest_us = 0
  for at, gap_us in gaps_us {
    jumps_us = [at - 1, at + 1].filter_map(beside => gap_us - try gaps_us.get(beside))
    if jumps_us.all(us => us > least_us) or jumps_us.all(us => us < -least_us) {
      for jump_us in jumps_us { sharpest_us = max(sharpest_us, jump_us.abs()) }
    }
  }

  sharpest_us
}
