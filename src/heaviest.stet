// Finds the heaviest models without listing the rest (Lawler's method).
//
// Every model that hasn't been found yet turns off from one that has, at some choice. So each
// turning is a candidate, ranked by the heaviest model that lies beyond it, and that weight is
// known exactly.

import big { Nat }
import ./diagram { Diagram, NodeId }
import ./fraction { Fraction }
import ./models { Model, Walk }

// The models that share their first `depth` decisions with the one numbered `first`. `ratio` is the
// weight of their heaviest over that of the tree's, which is far shorter than the weight itself.
data Candidate { ratio: Fraction, first: Nat, depth: Size }

// Candidates hold separate ranges of numbers, so a tie goes to the model with the lower number.
fn ranks_before(a: Candidate, b: Candidate) -> Bool {
  claim if b.ratio.is_below(a.ratio) { result }
  claim if a.ratio.is_below(b.ratio) { not result }
  claim if a.ratio == b.ratio { result == (a.first.value() < b.first.value()) }

  order = a.ratio.compare(b.ratio)
  order > 0 or (order == 0 and a.first.compare(b.first) < 0)
}

// Passes the `limit` heaviest models to `visit`, with the heaviest first.
pub fn each_heaviest<E>(diagram: Diagram, limit: Int, visit: fn(Model) fails E) {
  ratios = branch_ratios(diagram)
  var candidates = Heap<Candidate>()
  candidates.push(
    Candidate { ratio: Fraction.one(), first: Nat.from_u64(1), depth: 0 },
    ranks_before,
  )
  for found in 0..limit {
    candidate = candidates.pop(ranks_before) else return
    var walk = Walk(diagram)
    while walk.next_fork() is some(fork) {
      if fork.depth < candidate.depth {
        walk.turn(fork, walk.toward(fork, candidate.first))
        continue
      }

      best = ratios[fork.node].find(Fraction.one()) else panic("some branch is the heaviest")
      for position, ratio in ratios[fork.node] {
        if position == best { continue }
        turning = Candidate {
          ratio: candidate.ratio.times(ratio),
          first: walk.first_by(fork, position),
          depth: fork.depth + 1,
        }

        candidates.push(turning, ranks_before)
      }

      trim(edit candidates, limit - found - 1)
      walk.turn(fork, best)
    }

    visit(walk.finish())
  }
}

// Saves memory by dropping candidates that rank too low to be reached.
fn trim(edit candidates: Heap<Candidate>, wanted: Int) {
  if candidates.size / 2 <= wanted { return }

  var kept = Heap<Candidate>()
  while kept.size < wanted and candidates.pop(ranks_before) is some(candidate) {
    kept.push(candidate, ranks_before)
  }

  candidates = kept
}

// Returns the weight of each branch's heaviest model, over that of its node's.
fn branch_ratios(diagram: Diagram) -> SideTable<NodeId, List<Fraction>> {
  var heaviest = SideTable<NodeId, Fraction>.filled(diagram.nodes, Fraction.one())
  var ratios = SideTable<NodeId, List<Fraction>>.filled(diagram.nodes, [])
  for id in diagram.bottom_up {
    node = diagram.nodes[id]
    var by_branch = List<Fraction>()
    for position, branch in node.branches {
      var weight = diagram.expansion.sites[node.site].weights.at(position)
      for next in branch { weight = weight.times(heaviest[next]) }
      if position == 0 or weight.compare(heaviest[id]) > 0 { heaviest[id] = weight }
      by_branch.push(weight)
    }

    ratios[id] = by_branch.map(weight => weight.over(heaviest[id]))
  }

  ratios
}
