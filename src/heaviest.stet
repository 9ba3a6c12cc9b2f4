// Finds the heaviest models without listing the rest (Lawler's method).
//
// Every model that hasn't been found yet turns off from one that has, at some choice. So each
// turning is a candidate, ranked by the heaviest model that lies beyond it, and that weight is
// known exactly. Of the turnings at one choice, each waits until the one before it has been found.
// So does each of the turnings off one model, which leaves one candidate at most for each model.

import big { Nat }
import sorted
import ./budget { TooLarge, candidate_price, fraction_price }
import ./diagram { Diagram, NodeId }
import ./fraction { Fraction }
import ./models { Fork, Model, Walk }

// The models that share their first `depth` decisions with the one numbered `first`. `ratio` is the
// weight of their heaviest over that of the tree's, which is often far shorter than the weight.
data Candidate { ratio: Fraction, first: Nat, depth: Size, parent: Parent? = none }

// The model that a candidate turns off from, which took the branch at `position` of `node` instead.
// `depth` is that of the candidate that it was found as. The last of its turnings does without it.
data Parent { node: NodeId, position: Size, depth: Size }

// A node's branches, in the order of their heaviest models. `next` has the one after each position.
data Order { best: Size, heaviest: Fraction, next: List<Step?> }

// `ratio` is the weight of this branch's heaviest model, over that of the one before it.
data Step { position: Size, ratio: Fraction }

// Candidates hold separate ranges of numbers, so a tie goes to the model with the lower number.
fn ranks_before(a: Candidate, b: Candidate) -> Bool {
  claim if b.ratio.is_below(a.ratio) { result }
  claim if a.ratio.is_below(b.ratio) { not result }
  claim if a.ratio == b.ratio { result == (a.first.value() < b.first.value()) }

  order = a.ratio.compare(b.ratio)
  order > 0 or (order == 0 and a.first.compare(b.first) < 0)
}

// Passes the `limit` heaviest models to `visit`, with the heaviest first. It fails between two of
// them if it would need more than `bytes` to go on, which is by default all that the tree leaves.
pub fn each_heaviest<E>(
  diagram: Diagram,
  limit: Int,
  bytes: Int? = none,
  visit: fn(Model) fails E,
) {
  orders = Orders(diagram)
  room = bytes else budget.ranking_room(diagram.expansion.sites, orders.room)
  var queue = Queue {}
  queue.push(Candidate { ratio: Fraction.one(), first: Nat.from_u64(1), depth: 0 })
  for found in 1..=limit {
    candidate = queue.pop() else return
    var walk = Walk(diagram)
    child = orders.best_turning(edit walk, candidate.depth, none, (so_far, fork) => {
      if fork.depth < candidate.depth { so_far.toward(fork, candidate.first) } else { none }
    })

    model = walk.finish()
    visit(model)
    if found == limit { return }

    if child is some(turning) { queue.push(turning.scaled(candidate.ratio)) }
    if orders.sibling_after(candidate, model) is some(next) { queue.push(next) }
    queue.trim(limit - found)
    if queue.price > room {
      fail TooLarge { message: "more rows wouldn't fit in 2 GB: there was room for {found} rows" }
    }
  }
}

// Returns the next best turning off a candidate's parent. `model` is the candidate's heaviest.
fn Orders.sibling_after(self, candidate: Candidate, model: Model) -> Candidate? {
  parent = try candidate.parent
  step = @step_after(parent.node, parent.position) else panic("the candidate took that step")
  taken = Candidate { ratio: step.ratio, first: candidate.first, depth: candidate.depth }
  var walk = Walk(@diagram)
  next = try @best_turning(edit walk, parent.depth, taken, (_, fork) => {
    if fork.depth + 1 == candidate.depth { return parent.position }
    if fork.depth < candidate.depth { model.decisions[fork.depth].position } else { none }
  })

  next.scaled(candidate.ratio.over(step.ratio))
}

// Walks to the end of a model, by the branch that `forced` gives or else by the best. Returns the
// best turning off it that ranks below `after`, and both have ratios to that model's own weight.
fn Orders.best_turning(
  self,
  edit walk: Walk,
  depth: Size,
  after: Candidate?,
  forced: fn(Walk, Fork) -> Size?,
) -> Candidate? {
  var best: Candidate? = none, left = 0
  while walk.next_fork() is some(fork) {
    position = forced(walk, fork) else @best[fork.node]

    // The turnings above the model's own, at `depth`, are already taken care of.
    if fork.depth + 1 >= depth and @step_after(fork.node, position) is some(step) {
      turning = Candidate {
        ratio: step.ratio,
        first: walk.first_by(fork, step.position),
        depth: fork.depth + 1,
        parent: Parent { node: fork.node, position, depth },
      }

      if after.map(other => ranks_before(other, turning)) else true {
        left += 1
        if best.map(other => ranks_before(turning, other)) else true { best = turning }
      }
    }

    walk.turn(fork, position)
  }

  if left == 1 and edit best is some(last) { last.parent = none }
  best
}

fn Candidate.scaled(self, factor: Fraction) -> Candidate {
  Candidate { ..self, ratio: @ratio.times(factor) }
}

fn Candidate.price(self) -> Int { candidate_price(@ratio, @first) }

// `price` is the total of the candidates'.
type Queue { candidates: Heap<Candidate> = Heap(), price: Int = 0 }

fn Queue.push(edit self, take candidate: Candidate) {
  @price += candidate.price()
  @candidates.push(candidate, ranks_before)
}

fn Queue.pop(edit self) -> Candidate? {
  candidate = try @candidates.pop(ranks_before)
  @price -= candidate.price()
  candidate
}

// Saves memory by dropping candidates that rank too low to be reached.
fn Queue.trim(edit self, wanted: Int) {
  if @candidates.size / 2 <= wanted { return }

  // This is done in place, as there may be no room for a second heap.
  var kept = replace(edit @candidates, Heap()).into_list()
  sorted.select_nth(edit kept, wanted, ranks_before)
  kept.truncate(wanted)
  @price = kept.sum(candidate => candidate.price())
  @candidates = Heap.of(kept, ranks_before)
}

// Exact weights can take far more memory than the diagram does. So a node's order is only kept
// while the diagram's budget has room, and the others are worked out again when they're needed.
type Orders {
  diagram: read Diagram,
  best: SideTable<NodeId, Size>,
  kept: SideTable<NodeId, Order?>,
  room: Int,
}

fn Orders.new(diagram: Diagram) -> Orders {
  var orders = Orders {
    diagram,
    best: SideTable<NodeId, Size>.filled(diagram.nodes, 0),
    kept: SideTable<NodeId, Order?>.filled(diagram.nodes, none),
    room: diagram.room,
  }

  for id in diagram.bottom_up {
    order = orders.work_out(id)
    orders.best[id] = order.best
    price = order.price()
    if price <= orders.room {
      orders.room -= price
      orders.kept[id] = order
    }
  }

  orders
}

fn Orders.step_after(self, id: NodeId, position: Size) -> Step? {
  if @kept[id] is some(order) { order.next[position] } else { @work_out(id).next[position] }
}

// Every branch of a wide choice may have a long weight, so only so many of those are held too.
fn Orders.work_out(self, id: NodeId) -> Order {
  width = @diagram.nodes[id].branches.size
  var held = List<Fraction>(), room = budget.sorting_limit
  while held.size < width and room > 0 {
    weight = @heaviest_by(id, held.size)
    room -= fraction_price(weight)
    held.push(weight)
  }

  Order(width, position => held.get(position) else @heaviest_by(id, position))
}

// Returns the weight of the heaviest of a node's models that take the branch at `position`.
fn Orders.heaviest_by(self, id: NodeId, position: Size) -> Fraction {
  var weight = @own_weight(id, position), left = @diagram.nodes[id].branches[position].reversed()
  while left.pop() is some(next) {
    if @kept[next] is some(order) {
      weight = weight.times(order.heaviest)
    } else {
      weight = weight.times(@own_weight(next, @best[next]))
      left.extend(@diagram.nodes[next].branches[@best[next]])
    }
  }

  weight
}

fn Orders.own_weight(self, id: NodeId, position: Size) -> Fraction {
  @diagram.expansion.sites[@diagram.nodes[id].site].weights.at(position)
}

fn Order.price(self) -> Int {
  fraction_price(@heaviest)
    + @next.sum(step => step.map(taken => fraction_price(taken.ratio)) else 0)
}

// The sort is stable, so a tie goes to the branch that's written first.
fn Order.new(width: Size, weight: fn(Size) -> Fraction) -> Order {
  var positions: List<Size> = List.filled_by(width, position => position)
  positions.sort_with((a, b) => weight(a).compare(weight(b)) > 0)

  var next = List<Step?>.filled(width, none)
  for rank in 1..positions.size {
    (before, position) = (positions[rank - 1], positions[rank])
    next[before] = Step { position, ratio: weight(position).over(weight(before)) }
  }

  Order { best: positions[0], heaviest: weight(positions[0]), next }
}
