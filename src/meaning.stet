// How many models a tree has, by following every path. Only proofs use this.

part proofs/meaning

import ./condition { Condition, Pick, agrees }
import ./expansion { Expansion, Site, SiteId }

// A choice, with all that's nested under each of its alternatives written out.
pub spec data Shape { condition: Condition, arms: List<Arm> }
pub spec data Arm { pick: Pick, body: List<Shape> }

pub spec fn tree_count(expansion: Expansion) -> Int {
  model_count(row_of(written_out(expansion.sites), expansion.top), SpecSet<Pick>())
}

// The number of ways to finish a path that has `taken` some alternatives, and has `row` left.
pub spec fn model_count(row: [Shape], taken: SpecSet<Pick>) -> Int {
  decreases (choices_in(row), 0)

  first = row.first() else return 1
  steps_are_smaller(row)

  // A choice that doesn't apply doesn't multiply the count.
  if not first.condition.holds(taken) { return model_count(row[1..], taken) }

  count_through(first.arms, row[1..], taken)
}

// The number of those that take one of `arms` next.
spec fn count_through(arms: [Arm], rest: [Shape], taken: SpecSet<Pick>) -> Int {
  decreases (choices_under(arms) + choices_in(rest), arms.size)

  last = arms.last() else return 0
  count_through(arms[..arms.size - 1], rest, taken)
    + model_count(last.body + rest, taken.with_key(last.pick))
}

// Returns each site's shape. A site comes after those that are nested in it.
pub spec fn written_out(sites: [Site]) -> [Shape] {
  claim result.size == sites.size

  last = sites.last() else return []
  before = written_out(sites[..sites.size - 1])
  before + [shape_of(last, last.condition, last.bodies.map(body => row_of(before, body)))]
}

pub spec fn shape_of(site: Site, condition: Condition, bodies: [List<Shape>]) -> Shape {
  arms = range_list(0, bodies.size)
    .map(at => Arm { pick: pick_of(site, at), body: bodies.get(at) else [] })
  Shape { condition, arms }
}

pub spec fn pick_of(site: Site, position: Int) -> Pick {
  Pick { choice: site.name, alternative: site.alternatives.get(position) else "" }
}

pub spec fn row_of(shapes: [Shape], ids: [SiteId]) -> [Shape] {
  ids.map(id => shape_at(shapes, Int(id)))
}

// A spec needs a value even for an id that's out of range, where the program would panic.
pub spec fn shape_at(shapes: [Shape], at: Int) -> Shape {
  shapes.get(at) else Shape { condition: :any_of([]), arms: [] }
}

pub spec fn product(factors: [Int]) -> Int {
  claim if (every factor in factors { factor >= 0 }) { result >= 0 }

  last = factors.last() else return 1
  product(factors[..factors.size - 1]) * last
}
