// The page summarizes by medians and quartiles, so that one wild strike can't sway a figure.

// Half of the values lie from `low` to `high`.
pub data Quartiles { low: Int, median: Int, high: Int } where low <= median <= high

pub fn Quartiles.spread(self) -> Int { @high - @low }

// Whether the value would be at this index if the values were put in order.
spec fn has_rank(value: Int, rank: Int, values: [Int]) -> Bool {
  values.count(other => other < value) <= rank < values.count(other => other <= value)
}

// The middle value, or the mean of the middle two, rounded toward zero.
pub spec fn is_median(middle: Int, values: [Int]) -> Bool {
  any below in values {
    any above in values {
      has_rank(below, (values.size - 1) / 2, values)
        and has_rank(above, values.size / 2, values)
        and middle == (below + above) / 2
    }
  }
}

pub spec fn are_quartiles(found: Quartiles, values: [Int]) -> Bool {
  has_rank(found.low, values.size / 4, values)
    and is_median(found.median, values)
    and has_rank(found.high, values.size - 1 - values.size / 4, values)
}

pub fn quartiles(values: [Int]) -> Quartiles {
  require not values.is_empty()
  claim values.has(result.low) and values.has(result.high)
  claim are_quartiles(result, values)

  // At least half of the values reach the median, from either side.
  claim 2 * values.count(value => value >= result.median) >= values.size
  claim 2 * values.count(value => value <= result.median) >= values.size

  sorted = values.sorted()
  last = sorted.size - 1
  (below, above) = (sorted[last / 2], sorted[sorted.size / 2])
  prove every rank, value in sorted { has_rank(value, rank, values) } by {
    index_is_rank(sorted, rank)
  }

  Quartiles {
    low: sorted[sorted.size / 4],
    median: (below + above) / 2,
    high: sorted[last - sorted.size / 4],
  }
}

pub proof fn common_is_between_quartiles(values: [Int], found: Quartiles, common: Int) {
  require are_quartiles(found, values) and 4 * values.count(value => value == common) > values.size
  claim found.low <= common <= found.high

  // There are too many of it to lie wholly below the low quartile, or above the high one.
  counts_overlap(values, value => value == common, value => value >= found.low)
  counts_overlap(values, value => value == common, value => value <= found.high)
}

proof fn index_is_rank(sorted: [Int], rank: Int) {
  require 0 <= rank < sorted.size
  require every later in 0..sorted.size {
    every earlier in 0..later { sorted[earlier] <= sorted[later] }
  }

  claim has_rank(sorted[rank], rank, sorted)
}

pub fn median(values: [Int]) -> Int {
  require not values.is_empty()
  claim is_median(result, values)

  // A value that more than half of them have is the median, whatever the rest are.
  claim every common: Int {
    if 2 * values.count(value => value == common) > values.size { result == common }
  } by {
    // A majority overlaps each half.
    counts_overlap(values, value => value == common, value => value >= result)
    counts_overlap(values, value => value == common, value => value <= result)
  }

  quartiles(values).median
}

pub fn mean(values: [Int]) -> Int {
  require not values.is_empty()

  Int(values.sum(value => i128(value)) / values.size)
}

// How far each value is from the next.
pub fn steps(values: [Int]) -> List<Int> {
  List.filled_by(values.size - 1, at => (values[at + 1] - values[at]).abs())
}

// The bare majority of the values that lie closest together.
pub fn closest_majority(values: [Int]) -> List<Int> {
  sorted = values.sorted()
  half = sorted.size / 2
  widths = List.filled_by(sorted.size - half, at => sorted[at + half] - sorted[at])
  first = widths.find_min_by(width => width) else panic("there are values")
  sorted[first..=first + half]
}

// The slope of the line that most of the points lie on. Each point has a vote, which is the median
// of the slopes from it to the others. No two points may have the same x.
pub fn median_slope(points: [(Int, Int)]) -> Int {
  require points.size >= 2

  // It's exact if the points on a line outnumber the rest by two. That's claimed just for points
  // that are numbered from 0.
  claim every start: Int {
    every slope: Int {
      if (every at, point in points { point.0 == at })
          and 2 * points.count(point => is_on_line(point, start, slope)) >= points.size + 2 {
        result == slope
      }
    }
  }

  votes = points.map(point => median(slopes_from(point, points)))
  prove every start: Int {
    every slope: Int {
      if (every at, point in points { point.0 == at })
          and 2 * points.count(point => is_on_line(point, start, slope)) >= points.size + 2 {
        votes.count(vote => vote == slope) >= points.count(point => is_on_line(point, start, slope))
      }
    }
  } by {
    prove every at, point in points { points.count(other => other.0 == point.0) == 1 }
    prove every at, point in points {
      if is_on_line(point, start, slope) { votes[at] == slope }
    }
  }

  median(votes)
}

pub spec fn is_on_line(point: (Int, Int), start: Int, slope: Int) -> Bool {
  point.1 == start + point.0 * slope
}

fn slopes_from(point: (Int, Int), points: [(Int, Int)]) -> List<Int> {
  spec level = points.count(other => other.0 == point.0)
  claim result.size == points.size - level
  claim every start: Int {
    every slope: Int {
      if is_on_line(point, start, slope) {
        result.count(found => found == slope)
          >= points.count(other => is_on_line(other, start, slope)) - level
      }
    }
  }

  (x, y) = point
  var slopes = List<Int>()
  for at, (other_x, other_y) in points {
    invariant slopes.size == at - points[..at].count(other => other.0 == x)

    if other_x != x { slopes.push((other_y - y) / (other_x - x)) }
  }

  slopes
}

expect quartiles([7]) == Quartiles { low: 7, median: 7, high: 7 }
expect quartiles([10, 2]) == Quartiles { low: 2, median: 6, high: 10 }
expect quartiles([9, 1, 900, 3, 5]) == Quartiles { low: 3, median: 5, high: 9 }
expect quartiles([80, 70, 60, 50, 40, 30, 20, 10]) == Quartiles { low: 30, median: 45, high: 60 }

// Rounding favors neither early nor late.
expect median([1, 2]) == 1 and median([-1, -2]) == -1

expect mean([0, 0, 30]) == 10 and mean([Int.max_value(); 2]) == Int.max_value()
expect closest_majority([60, 0, 61, 2, -1]) == [-1, 0, 2]

// Two late points at the end don't tilt the other four.
expect median_slope([(0, 0), (1, 280), (2, 560), (3, 840), (4, 1180), (5, 1460)]) == 280
