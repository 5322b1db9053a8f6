// The overlapping Allan deviation of a recording that may have gaps.
//
// A pair is two neighboring averages of `length` readings each. The Allan variance is half the mean
// of their squared difference, over every place where a pair fits inside one run.
part proofs/allan

import parallel
import ./pair_rules {
  difference_at, difference_of, disjoint_pairs_in, pair_fits, pairs_in, squares_in,
}
import ./runs { Run }

// How many readings one average covers.
pub type Length = Int where 1 <= it
pub type MinPairs = Int where 1 <= it

pub data Point {
  length: Length,
  deviation: F64,
  pairs: Int,           // Every pair that went into the deviation. They overlap.
  disjoint_pairs: Int,  // How many of those fit side by side, without sharing a reading.
}

// Returns a point for each of `lengths` that has enough pairs.
pub fn curve(
  readings: [F64],
  follows_gap: [Bool],
  lengths: [Length],
  min_pairs: MinPairs,
) -> List<Point> {
  require readings.size == follows_gap.size

  claim every point in result { is_true_of(point, readings, follows_gap) }
  claim every point in result { point.pairs >= point.disjoint_pairs >= min_pairs }
  claim result.map(point => point.length) == lengths.filter(
    length => disjoint_pairs_in(readings, follows_gap, length, readings.size) >= min_pairs
  )

  all_runs = runs.find(readings, follows_gap)
  parallel
    .map(lengths, length => measure(readings, follows_gap, all_runs, length, min_pairs))
    .filter_map(point => point)
}

pub spec fn is_true_of(point: Point, readings: [F64], follows_gap: [Bool]) -> Bool {
  identical(point.deviation, pair_rules.deviation_of(readings, follows_gap, point.length))
    and point.pairs == pairs_in(readings, follows_gap, point.length, readings.size)
    and point.disjoint_pairs
      == disjoint_pairs_in(readings, follows_gap, point.length, readings.size)
}

fn measure(
  readings: [F64],
  follows_gap: [Bool],
  all_runs: [Run],
  length: Length,
  min_pairs: MinPairs,
) -> Point? {
  proved require runs.are_runs_of(all_runs, readings, follows_gap)

  claim (result is none)
    == (disjoint_pairs_in(readings, follows_gap, length, readings.size) < min_pairs)
  claim if result is some(point) {
    point.length == length and is_true_of(point, readings, follows_gap)
  }

  claim if result is some(point) { point.pairs >= point.disjoint_pairs >= min_pairs }

  proof runs_have_every_pair(readings, follows_gap, length, all_runs)

  disjoint_pairs = all_runs.sum(run => run.size() / (2 * length))
  if disjoint_pairs < min_pairs { return none }

  var sum = PairSum { squares: 0.0, pairs: 0 }
  for i, run in all_runs {
    invariant sum.pairs == pairs_in(readings, follows_gap, length, runs.end_of(all_runs, i))
    invariant identical(
      sum.squares,
      squares_in(readings, follows_gap, length, runs.end_of(all_runs, i)),
    )

    proof past_missing(readings, follows_gap, length, runs.end_of(all_runs, i), run.start)
    proof along_run(readings, follows_gap, length, run, run.end)
    proof slides_along_run(readings, follows_gap, length, run, run.end)
    sum = add_pairs(sum, readings[run.start..run.end], length)
  }

  proof past_missing(
    readings,
    follows_gap,
    length,
    runs.end_of(all_runs, all_runs.size),
    readings.size,
  )
  deviation = (sum.squares / (2.0 * F64(sum.pairs))).sqrt() / F64(length)
  Point { length, deviation, pairs: sum.pairs, disjoint_pairs }
}

// `squares` adds up the squared difference between the totals of each pair's two halves.
data PairSum { squares: F64, pairs: Int }

// Slides a pair along one run. Readings are subtracted from each other before anything is added up,
// so that a large constant bias costs no precision.
fn add_pairs(sum: PairSum, run: [F64], length: Length) -> PairSum {
  spec count = max(0, run.size - 2 * length + 1)
  claim result.pairs == sum.pairs + count
  claim identical(result.squares, with_squares(sum.squares, run, length, count))

  if run.size / 2 < length { return sum }

  var difference = 0.0
  for i in 0..length {
    invariant identical(difference, difference_of(run, length, 0, i))

    difference += run[i + length] - run[i]
  }

  var squares = sum.squares + difference * difference, pairs = 1
  for i in 0..run.size - 2 * length {
    invariant identical(difference, slid(run, length, i))
    invariant identical(squares, with_squares(sum.squares, run, length, i + 1))

    middle = run[i + length]
    difference += (run[i + 2 * length] - middle) - (middle - run[i])
    squares += difference * difference
    pairs += 1
  }

  PairSum { squares, pairs: sum.pairs + pairs }
}

// Ten to a decade, in hundredths. These are round numbers that are nearly even on a log axis.
const decade_steps = [100, 125, 160, 200, 250, 320, 400, 500, 640, 800]

// The averaging lengths to try on a recording of this many rows, shortest first.
pub fn lengths_for(rows: Size) -> List<Length> {
  var lengths = List<Length>(), decade = 1
  loop {
    for step in decade_steps {
      length = decade * step / 100
      if length > rows / 2 { return lengths }
      lengths.push_unique(length)
    }

    decade *= 10
  }
}
