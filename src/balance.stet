// Shares out one choice's draws among its alternatives, in proportion to their weights.

import big { Nat }
import ./weights { Weights }

// Evenly spaced points between 0 and 1. The one at J is (J + offset / span) / count.
pub data Points { count: Size, offset: Nat, span: Nat } where offset.compare(span) < 0

// The points from `start` up to `end` take the alternative at `position`.
pub data Run { position: Size, start: Size, end: Size }

// `totals` has the shares before each alternative, and then all of them. A choice in a subtree may
// be drawn in many branches, so this is worked out once and then searched.
pub type Scale { weights: read Weights, totals: List<Nat> }

pub fn Scale.new(weights: Weights) -> Scale {
  var totals: List<Nat> = [Nat.zero()]
  for at, share in weights.shares { totals.push(totals[at].add(share)) }
  Scale { weights, totals }
}

// Returns a run for each alternative that some point takes, in order.
pub fn Scale.runs(self, points: Points) -> List<Run> {
  var runs = List<Run>(), start = 0
  while start < points.count {
    run = @run_from(points, start)
    runs.push(run)
    start = run.end
  }

  runs
}

fn Scale.run_from(self, points: Points, start: Size) -> Run {
  next = @totals.partition_point(running => points.below(running, @weights.total) <= start)
  Run { position: next - 1, start, end: points.below(@totals[next], @weights.total) }
}

// Returns how many of the points are less than running / total.
fn Points.below(self, running: Nat, total: Nat) -> Size {
  scaled = running.mul(Nat.from_u64(u64(@count))).div_rem(total) else panic("a total isn't 0")
  whole = scaled.quotient.to_u64() else panic("a running total is at most the total")
  has_one_more = @offset.mul(total).compare(scaled.remainder.mul(@span)) < 0
  Int(whole) + if has_one_more { 1 } else { 0 }
}
