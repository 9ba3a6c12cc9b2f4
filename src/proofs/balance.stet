// Why each alternative gets its due of the points.

part of balance

// How many of the points are less than running / total.
spec fn count_below(points: Points, running: Int, total: Int) -> Int {
  require total > 0

  scaled = running * points.count
  has_one_more = points.offset.value() * total < scaled % total * points.span.value()
  scaled / total + if has_one_more { 1 } else { 0 }
}

proof fn cut_parts(points: Points, at: Int, running: Int, total: Int) {
  require total > 0 and running >= 0
  claim points.is_below(at, running, total) == (at < count_below(points, running, total))
}

// How many points take an alternative before the one at `position`.
spec fn cut(points: Points, weights: Weights, position: Int) -> Int {
  require 0 <= position <= weights.fractions.size

  count_below(points, shares_before(weights, position), weights.total.value())
}

spec fn due(points: Points, weights: Weights, position: Int) -> Int {
  require 0 <= position < weights.fractions.size

  cut(points, weights, position + 1) - cut(points, weights, position)
}

spec fn is_run_of(run: Run, points: Points, weights: Weights) -> Bool {
  run.position < weights.fractions.size
    and run.start == cut(points, weights, run.position)
    and run.end == cut(points, weights, run.position + 1)
}

proof fn is_between_cuts(points: Points, at: Int, weights: Weights, position: Int) {
  require 0 <= position < weights.fractions.size
  claim points.takes(at, weights, position)
    == (cut(points, weights, position) <= at < cut(points, weights, position + 1))

  // The point is compared with the running total on each side.
  cut_parts(points, at, shares_before(weights, position), weights.total.value())

  // This is the far side.
  cut_parts(points, at, shares_before(weights, position + 1), weights.total.value())
}

// A running total is a whole number of shares, so rounding a point down to one loses nothing.
spec fn in_shares(points: Points, at: Int, total: Int) -> Int {
  (span, offset) = (points.span.value(), points.offset.value())
  if span * points.count <= 0 { return 0 }
  (span * at + offset) * total / (span * points.count)
}

proof fn cuts_rise(points: Points, weights: Weights, low: Int, high: Int) {
  require 0 <= low <= high <= weights.fractions.size
  claim cut(points, weights, low) <= cut(points, weights, high)
}

// The search passes over only those alternatives that are due no point.
proof fn none_between(points: Points, weights: Weights, done: Int, run: Run) {
  require 0 <= done <= weights.fractions.size and run.position < weights.fractions.size
  require cut(points, weights, run.position) <= run.start < cut(points, weights, run.position + 1)
  require run.start == cut(points, weights, done)
  claim done <= run.position and run.start == cut(points, weights, run.position)
  claim every position in done..run.position { due(points, weights, position) == 0 }

  if done > run.position { cuts_rise(points, weights, run.position + 1, done) }
  prove every position in done..=run.position { cut(points, weights, position) == run.start } by {
    cuts_rise(points, weights, done, position)
    cuts_rise(points, weights, position, run.position)
  }
}

proof fn none_left(points: Points, weights: Weights, done: Int) {
  require 0 <= done <= weights.fractions.size and cut(points, weights, done) >= points.count
  claim cut(points, weights, done) == points.count
  claim every position in done..weights.fractions.size { due(points, weights, position) == 0 }

  prove cut(points, weights, weights.fractions.size) == points.count
  prove every position in done..=weights.fractions.size {
    cut(points, weights, position) == points.count
  } by {
    cuts_rise(points, weights, done, position)
    cuts_rise(points, weights, position, weights.fractions.size)
  }
}

proof fn dues_are_rounded(points: Points, weights: Weights) {
  claim every position, share in weights.shares() {
    is_rounding(due(points, weights, position), share * points.count, weights.total.value())
  } by {
    prove shares_before(weights, position + 1) == shares_before(weights, position) + share

    // An alternative's points lie between two cuts that are one share apart.
    gap_is_rounded(points, shares_before(weights, position), share, weights.total.value())
  }
}

// Both ends are moved by the same offset, so their errors can't add up.
proof fn gap_is_rounded(points: Points, running: Int, share: Int, total: Int) {
  require total > 0 and running >= 0 and share >= 0
  claim is_rounding(
    count_below(points, running + share, total) - count_below(points, running, total),
    share * points.count,
    total,
  )

  // Each cut lies between two neighboring points.
  (low, high) = (count_below(points, running, total), count_below(points, running + share, total))
  cut_parts(points, low - 1, running, total)
  cut_parts(points, low, running, total)
  cut_parts(points, high - 1, running + share, total)
  cut_parts(points, high, running + share, total)
}
