// Finds the heaviest models without listing the rest (Lawler's method).
//
// Every model that hasn't been found yet turns off from one that has, at some choice. So each
// turning is a candidate, ranked by the heaviest model that lies beyond it, and that weight is
// known exactly. Of the turnings at one choice, each waits until the one before it has been found.
// So does each of the turnings off one model, which leaves one candidate at most for each model.

import big { Nat }
import sorted
import ./budget { TooLarge, candidate_price }
import ./diagram { Diagram, NodeId }
import ./fraction { Fraction }
import ./models { Fork, Model, Walk }
import ./orders { Orders }

// The models that share their first `depth` decisions with the one numbered `first`. `ratio` is the
// weight of their heaviest over that of the tree's, which is often far shorter than the weight.
data Candidate { ratio: Fraction, first: Nat, depth: Size, parent: Parent? = none }

// The model that a candidate turns off from, which took the branch at `position` of `node` instead.
// `depth` is that of the candidate that it was found as. The last of its turnings does without it.
data Parent { node: NodeId, position: Size, depth: Size }

// Candidates hold separate ranges of numbers, so a tie goes to the model with the lower number.
fn ranks_before(a: Candidate, b: Candidate) -> Bool {
  claim if b.ratio.is_below(a.ratio) { result }
  claim if a.ratio.is_below(b.ratio) { not result }
  claim if a.ratio == b.ratio { result == (a.first.value() < b.first.value()) }

  order = a.ratio.compare(b.ratio)
  order > 0 or (order == 0 and a.first.compare(b.first) < 0)
}

// Passes the `limit` heaviest models to `visit`, with the heaviest first. It fails between two of
// them if it would need more than `bytes` to go on, which is by default all that the tree leaves.
pub fn each_heaviest<E>(
  diagram: Diagram,
  limit: Int,
  bytes: Int? = none,
  visit: fn(Model) fails E,
) {
  orders = Orders(diagram)
  room = bytes else budget.ranking_room(diagram.expansion.sites, orders.room)
  var queue = Queue {}
  queue.push(Candidate { ratio: Fraction.one(), first: Nat.from_u64(1), depth: 0 })
  for found in 1..=limit {
    candidate = queue.pop() else return
    var walk = Walk(diagram)
    child = best_turning(orders, edit walk, candidate.depth, none, (so_far, fork) => {
      if fork.depth < candidate.depth { so_far.toward(fork, candidate.first) } else { none }
    })

    model = walk.finish()
    visit(model)
    if found == limit { return }

    if child is some(turning) { queue.push(turning.scaled(candidate.ratio)) }
    if sibling_after(orders, candidate, model) is some(next) { queue.push(next) }
    queue.trim(limit - found)
    if queue.price > room {
      fail TooLarge { message: "more rows wouldn't fit in 2 GB: there was room for {found} rows" }
    }
  }
}

// Returns the next best turning off a candidate's parent. `model` is the candidate's heaviest.
fn sibling_after(orders: Orders, candidate: Candidate, model: Model) -> Candidate? {
  parent = try candidate.parent
  step = orders.step_after(parent.node, parent.position) else panic("the candidate took that step")
  taken = Candidate { ratio: step.ratio, first: candidate.first, depth: candidate.depth }
  var walk = Walk(orders.diagram)
  next = try best_turning(orders, edit walk, parent.depth, taken, (_, fork) => {
    if fork.depth + 1 == candidate.depth { return parent.position }
    if fork.depth < candidate.depth { model.decisions[fork.depth].position } else { none }
  })

  next.scaled(candidate.ratio.over(step.ratio))
}

// Walks to the end of a model, by the branch that `forced` gives or else by the best. Returns the
// best turning off it that ranks below `after`, and both have ratios to that model's own weight.
fn best_turning(
  orders: Orders,
  edit walk: Walk,
  depth: Size,
  after: Candidate?,
  forced: fn(Walk, Fork) -> Size?,
) -> Candidate? {
  var best: Candidate? = none, left = 0
  while walk.next_fork() is some(fork) {
    position = forced(walk, fork) else orders.best_at(fork.node)

    // The turnings above the model's own, at `depth`, are already taken care of.
    if fork.depth + 1 >= depth and orders.step_after(fork.node, position) is some(step) {
      turning = Candidate {
        ratio: step.ratio,
        first: walk.first_by(fork, step.position),
        depth: fork.depth + 1,
        parent: Parent { node: fork.node, position, depth },
      }

      if after.map(other => ranks_before(other, turning)) else true {
        left += 1
        if best.map(other => ranks_before(turning, other)) else true { best = turning }
      }
    }

    walk.turn(fork, position)
  }

  if left == 1 and edit best is some(last) { last.parent = none }
  best
}

fn Candidate.scaled(self, factor: Fraction) -> Candidate {
  Candidate { ..self, ratio: @ratio.times(factor) }
}

fn Candidate.price(self) -> Int { candidate_price(@ratio, @first) }

// `price` is the total of the candidates'.
type Queue { candidates: Heap<Candidate> = Heap(), price: Int = 0 }

fn Queue.push(edit self, take candidate: Candidate) {
  @price += candidate.price()
  @candidates.push(candidate, ranks_before)
}

fn Queue.pop(edit self) -> Candidate? {
  candidate = try @candidates.pop(ranks_before)
  @price -= candidate.price()
  candidate
}

// Saves memory by dropping candidates that rank too low to be reached.
fn Queue.trim(edit self, wanted: Int) {
  if @candidates.size / 2 <= wanted { return }

  // This is done in place, as there may be no room for a second heap.
  var kept = replace(edit @candidates, Heap()).into_list()
  sorted.select_nth(edit kept, wanted, ranks_before)
  kept.truncate(wanted)
  @price = kept.sum(candidate => candidate.price())
  @candidates = Heap.of(kept, ranks_before)
}
