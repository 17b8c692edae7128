// Tells a fault from a change of speed that comes at the same point in every whole pull.
//
// A fault makes a gap stand out, longer or shorter than those beside it in its row. A change of
// speed lasts from one gap into the next, or comes a little at a time.
import ./heard { HeardRow }
import ./quartiles { mean, median, quartiles }
import ./rows { stroke_of }

// Every gap is tried, so a difference has to be this many times what luck usually gives.
const least_evidence = 3.0

// Times are rounded to the millisecond, so equal gaps can seem to differ by nearly this much.
const least_difference_us = 4000

// A fault's jump is at least half of the range of the gaps. This leaves a little room for scatter.
const least_jump_percent = 45

// The usual gaps within a row are `faulty` if one stands out, and `swinging` if they clearly differ
// and none does. It's `unclear` if they're even, or if the only odd gap is at the end of a row and
// may be the start of the next row's pace.
pub type Spacing = faulty | swinging | unclear

pub fn spacing_of(rows: [HeardRow]) -> Spacing {
  gaps_us = rows.map(row => row.gaps().map(ms => ms * 1000))
  paces_us = gaps_us.map(row => median(row))
  inner = List.filled_by(rows.size, at => at).filter(at => 0 < at < rows.size - 1)
  var range_us = 0, within_us = 0, across_us = 0
  for _, at_stroke in inner.group_by(at => stroke_of(rows[at].number)) {
    // Everything is measured from its own row's pace.
    by_gap =
      List.filled_by(gaps_us[0].size, nth => at_stroke.map(at => gaps_us[at][nth] - paces_us[at]))
    beyond_us = [-1, 1].map(step => mean(at_stroke.map(at => paces_us[at + step] - paces_us[at])))
    (usual_us, least_us) = (by_gap.map(offsets_us => mean(offsets_us)), least_difference(by_gap))
    range_us = max(range_us, clear_range(usual_us, least_us))
    within_us = max(within_us, sharpest_jump(usual_us, [], least_us))
    across_us = max(across_us, sharpest_jump(usual_us, beyond_us, least_us))
  }

  if within_us * 100 < range_us * least_jump_percent { return :swinging }
  if range_us > 0 and across_us * 100 >= range_us * least_jump_percent { :faulty } else { :unclear }
}

fn least_difference(by_gap: [List<Int>]) -> Int {
  spread_us = median(by_gap.map(offsets_us => quartiles(offsets_us).spread()))
  luck_us = F64(spread_us) / F64(by_gap[0].size).sqrt()
  max((least_evidence * luck_us).to_int_clamped(), least_difference_us)
}

// From the shortest gap to the longest, or 0 if that could be luck.
fn clear_range(gaps_us: [Int], least_us: Int) -> Int {
  sorted = gaps_us.sorted()
  range_us = sorted[sorted.size - 1] - sorted[0]
  if range_us > least_us { range_us } else { 0 }
}

// The most that a gap which stands out differs from one beside it. If `beyond_us` has the paces of
// the rows before and after, the gaps at each end have to stand out from those too.
fn sharpest_jump(gaps_us: [Int], beyond_us: [Int], least_us: Int) -> Int {
  var sharpest_us = 0
  for at, gap_us in gaps_us {
    sides = [gaps_us.get(at - 1) else beyond_us.first(), gaps_us.get(at + 1) else beyond_us.last()]
    over_us = sides.filter_map(side_us => gap_us - try side_us)
    if not (over_us.all(us => us > least_us) or over_us.all(us => us < -least_us)) { continue }
    for beside_us in gaps_us[max(at - 1, 0)..min(at + 2, gaps_us.size)] {
      sharpest_us = max(sharpest_us, (gap_us - beside_us).abs())
    }
  }

  sharpest_us
}
