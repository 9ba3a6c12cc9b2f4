// Shares out one choice's draws among its alternatives, in proportion to their weights.

part proofs/balance

import big { Nat }
import ./weights { Weights }

// Evenly spaced points between 0 and 1. The one at J is (J + offset / span) / count.
pub data Points { count: Size, offset: Nat, span: Nat } where offset.compare(span) < 0

// The points from `start` up to `end` take the alternative at `position`.
pub data Run { position: Size, start: Size, end: Size }

// `totals` has the shares before each alternative, and then all of them. A choice in a subtree may
// be drawn in many branches, so this is worked out once and then searched.
pub type Scale { weights: read Weights, totals: List<Nat> }
  claim @totals.size == @weights.fractions.size + 1
  claim every at, running in @totals { running.value() == shares_before(@weights, at) }

spec fn shares_before(weights: Weights, position: Int) -> Int {
  require 0 <= position <= weights.fractions.size

  weights.shares()[..position].sum()
}

// Whether the point at `at` is less than running / total.
spec fn Points.is_below(self, at: Int, running: Int, total: Int) -> Bool {
  (at * @span.value() + @offset.value()) * total < running * @count * @span.value()
}

// The alternative at `position` is the first whose running total is greater than the point.
spec fn Points.takes(self, at: Int, weights: Weights, position: Int) -> Bool {
  0 <= position < weights.fractions.size
    and not @is_below(at, shares_before(weights, position), weights.total.value())
    and @is_below(at, shares_before(weights, position + 1), weights.total.value())
}

// Whether the runs cover the points from 0 up to `end`, with no gap or overlap.
spec fn are_end_to_end(runs: [Run], end: Int) -> Bool {
  last = runs.last() else return end == 0
  last.start < last.end == end and are_end_to_end(runs[..runs.size - 1], last.start)
}

spec fn points_taking(runs: [Run], position: Int) -> Int {
  runs.sum(run => if run.position == position { run.end - run.start } else { 0 })
}

// Whether `whole` is top / bottom, rounded up or down.
spec fn is_rounding(whole: Int, top: Int, bottom: Int) -> Bool {
  (whole - 1) * bottom < top < (whole + 1) * bottom
}

pub fn Scale.new(weights: Weights) -> Scale {
  claim identical(result.weights, weights)

  var totals: List<Nat> = [Nat.zero()]
  for at in 0..weights.fractions.size { totals.push(totals[at].add(weights.share(at))) }

  Scale { weights, totals }
}

// Returns a run for each alternative that some point takes, in order.
pub fn Scale.runs(self, points: Points) -> List<Run> {
  // Each point is in one run, which is that of the alternative that the rule gives it.
  claim are_end_to_end(result, points.count)
  claim every run in result {
    every at in run.start..run.end { points.takes(at, @weights, run.position) }
  }

  // The harm to rule out: a lumpy sample, in which an alternative is off by a whole draw or more.
  claim every position, share in @weights.shares() {
    is_rounding(points_taking(result, position), share * points.count, @weights.total.value())
  }

  var runs = List<Run>(), start = 0
  spec var done = 0
  while start < points.count {
    // The alternatives before `done` have had just the points before `start`.
    invariant 0 <= done <= @weights.fractions.size and start == cut(points, @weights, done)
    invariant every run in runs { is_run_of(run, points, @weights) }
    invariant every position in 0..@weights.fractions.size {
      points_taking(runs, position)
        == if position < done { due(points, @weights, position) } else { 0 }
    }

    run = @run_from(points, start)
    proof none_between(points, @weights, done, run)
    runs.push(run)
    start = run.end
    spec done = run.position + 1
  }

  proof none_left(points, @weights, done)
  proof dues_are_rounded(points, @weights)
  prove every run in runs {
    every at in run.start..run.end { points.takes(at, @weights, run.position) }
  } by {
    is_between_cuts(points, at, @weights, run.position)
  }

  runs
}

fn Scale.run_from(self, points: Points, start: Size) -> Run {
  claim result.position < @weights.fractions.size and result.start == start
  claim cut(points, @weights, result.position) <= start < result.end
  claim result.end == cut(points, @weights, result.position + 1)

  position = @position_at(points.shares_up_to(start, @weights.total))
  Run { position, start, end: points.below(@totals[position + 1], @weights.total) }
}

// Returns the first alternative whose running total is greater than `shares`.
fn Scale.position_at(self, shares: Nat) -> Size {
  claim result < @weights.fractions.size
  claim shares_before(@weights, result) <= shares.value() < shares_before(@weights, result + 1)

  next = @totals.partition_point(running => running.compare(shares) <= 0)
  if next == @totals.size { panic("a point is less than 1") }
  next - 1
}

// Returns the point at `at` as a number of shares out of `total`, rounded down.
fn Points.shares_up_to(self, at: Size, total: Nat) -> Nat {
  claim @count > 0 and result.value() == in_shares(self, at, total.value())

  top = @span.mul(Nat.from_u64(u64(at))).add(@offset).mul(total)
  division = top.div_rem(@span.mul(Nat.from_u64(u64(@count)))) else panic("there's a point")
  division.quotient
}

// Returns how many of the points are less than running / total.
fn Points.below(self, running: Nat, total: Nat) -> Size {
  claim total.value() > 0 and result == count_below(self, running.value(), total.value())

  scaled = running.mul(Nat.from_u64(u64(@count))).div_rem(total) else panic("a total isn't 0")
  whole = scaled.quotient.to_u64() else panic("a running total is at most the total")
  has_one_more = @offset.mul(total).compare(scaled.remainder.mul(@span)) < 0
  Int(whole) + if has_one_more { 1 } else { 0 }
}
