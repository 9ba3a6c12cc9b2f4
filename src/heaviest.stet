// Finds the heaviest models without listing the rest (Lawler's method).
//
// Every model that hasn't been found yet turns off from one that has, at some choice. The weight of
// the heaviest model beyond a turning is known exactly, so the turnings are queued as candidates,
// and the next model is the heaviest of the best candidate.
//
// Of the turnings at one choice, each waits until the one before it has been found. So does each of
// the turnings off one model, which leaves one candidate at most for each model. A candidate that's
// found therefore queues two at most: its child, the best turning off its own model, and its
// sibling, the next best off its parent.

import big { Nat }
import sorted
import ./budget { TooLarge, candidate_price }
import ./diagram { Diagram, NodeId }
import ./fraction { Fraction }
import ./models { Fork, Model, Walk }
import ./orders { Orders }

// How the models beyond a turning rank. `first` is the lowest of their numbers. `ratio` is the
// weight of their heaviest over that of a base model, which is often far shorter than the weight.
// So only ranks with the same base can be compared.
data Rank { ratio: Fraction, first: Nat }

// The ranks are of separate ranges of numbers, so a tie goes to the model with the lower number.
fn ranks_before(a: Rank, b: Rank) -> Bool {
  claim if b.ratio.is_below(a.ratio) { result }
  claim if a.ratio.is_below(b.ratio) { not result }
  claim if a.ratio == b.ratio { result == (a.first.value() < b.first.value()) }

  order = a.ratio.compare(b.ratio)
  order > 0 or (order == 0 and a.first.compare(b.first) < 0)
}

// A way to leave a model, which is the base of `rank`. After `turns_at` other choices, the model
// takes the branch at `position` of `node`, and the turning takes the next best instead.
data Turning { rank: Rank, turns_at: Size, node: NodeId, position: Size }

// A turning in the queue, where the base of every rank is the tree's heaviest model. `parent` is
// none if it has no sibling to come, which saves walking the parent again to find that out.
data Candidate { rank: Rank, turns_at: Size, parent: Parent? }

// The model that a candidate turns off from, which took the branch at `position` of `node`. Its
// turnings start after `turnings_from` choices.
data Parent { node: NodeId, position: Size, turnings_from: Size }

// Passes so many `rows` of the heaviest models to `visit`, with the heaviest first. It fails
// between two of them if it would need more than `queue_bytes` to go on, which is by default all
// that the tree leaves.
pub fn each_heaviest<E>(
  diagram: Diagram,
  rows: Int,
  queue_bytes: Int? = none,
  visit: fn(Model) fails E,
) {
  orders = Orders(diagram)
  room = queue_bytes else budget.ranking_room(diagram.expansion.sites, orders.room)
  var queue = Queue {}
  queue.push(first_candidate(orders))
  for found in 1..=rows {
    candidate = queue.pop() else return
    (model, turnings) = heaviest_beyond(orders, candidate)
    visit(model)
    if found == rows { return }

    if turnings.into_candidate(candidate.rank.ratio) is some(child) { queue.push(child) }
    if sibling_after(orders, candidate, model) is some(sibling) { queue.push(sibling) }
    queue.trim(rows - found)
    if queue.price > room {
      fail TooLarge { message: "more rows wouldn't fit in 2 GB: there was room for {found} rows" }
    }
  }
}

// The first choice's best branch leads to the tree's heaviest model.
fn first_candidate(orders: Orders) -> Candidate {
  var walk = Walk(orders.diagram)
  fork = walk.next_fork() else panic("a tree has a choice")
  rank = Rank { ratio: Fraction.one(), first: walk.first_by(fork, orders.best_at(fork.node)) }
  Candidate { rank, turns_at: 0, parent: none }
}

// Returns a candidate's heaviest model, and the turnings off it.
fn heaviest_beyond(orders: Orders, candidate: Candidate) -> (Model, Turnings) {
  var walk = Walk(orders.diagram), turnings = Turnings { from: candidate.turns_at }
  while walk.next_fork() is some(fork) {
    position = if fork.depth <= candidate.turns_at {
      walk.toward(fork, candidate.rank.first)
    } else {
      orders.best_at(fork.node)
    }

    turnings.add(orders, walk, fork, position)
    walk.turn(fork, position)
  }

  (walk.finish(), turnings)
}

// Returns the next best turning off a candidate's parent. There's no room to keep the parent, so
// it's walked again. Until the turning, it goes the same way as `model`, the candidate's heaviest.
fn sibling_after(orders: Orders, candidate: Candidate, model: Model) -> Candidate? {
  parent = try candidate.parent
  step = orders.step_after(parent.node, parent.position) else panic("the candidate took that step")
  found = Rank { ratio: step.ratio, first: candidate.rank.first }
  var walk = Walk(orders.diagram)
  var turnings = Turnings { from: parent.turnings_from, last_found: found }
  while walk.next_fork() is some(fork) {
    position = if fork.depth < candidate.turns_at {
      model.decisions[fork.depth].position
    } else if fork.depth == candidate.turns_at {
      parent.position
    } else {
      orders.best_at(fork.node)
    }

    turnings.add(orders, walk, fork, position)
    walk.turn(fork, position)
  }

  turnings.into_candidate(candidate.rank.ratio.over(step.ratio))
}

// The turnings off one model that are still to be found. They start `from` the choice where the
// model itself turned off, as those before that belong to its ancestors. They're found in order, so
// they all rank after `last_found`. Each has a long number, so only the best is kept.
type Turnings { from: Size, last_found: Rank? = none, best: Turning? = none, count: Size = 0 }

// Adds the turning at a fork where the model takes the branch at `position`, if there's one left.
fn Turnings.add(edit self, orders: Orders, walk: Walk, fork: Fork, position: Size) {
  if fork.depth < @from { return }

  step = orders.step_after(fork.node, position) else return
  rank = Rank { ratio: step.ratio, first: walk.first_by(fork, step.position) }
  if @last_found is some(found) and not ranks_before(found, rank) { return }

  @count += 1
  if @best is some(best) and not ranks_before(rank, best.rank) { return }
  @best = Turning { rank, turns_at: fork.depth, node: fork.node, position }
}

// Returns the best of them. `model_ratio` is their model's weight over that of the tree's heaviest.
fn Turnings.into_candidate(take self, model_ratio: Fraction) -> Candidate? {
  Turning { rank, turns_at, node, position } = try take @best
  parent = Parent { node, position, turnings_from: @from }
  Candidate {
    rank: Rank { ratio: rank.ratio.times(model_ratio), first: take rank.first },
    turns_at,
    parent: if @count > 1 { parent } else { none },
  }
}

fn Candidate.price(self) -> Int { candidate_price(@rank.ratio, @rank.first) }

// `price` is the total of the candidates'.
type Queue { candidates: Heap<Candidate> = Heap(), price: Int = 0 }

fn comes_before(a: Candidate, b: Candidate) -> Bool { ranks_before(a.rank, b.rank) }

fn Queue.push(edit self, take candidate: Candidate) {
  @price += candidate.price()
  @candidates.push(candidate, comes_before)
}

fn Queue.pop(edit self) -> Candidate? {
  candidate = try @candidates.pop(comes_before)
  @price -= candidate.price()
  candidate
}

// Saves memory by dropping candidates that rank too low to be reached.
fn Queue.trim(edit self, wanted: Int) {
  if @candidates.size / 2 <= wanted { return }

  // This is done in place, as there may be no room for a second heap.
  var kept = replace(edit @candidates, Heap()).into_list()
  sorted.select_nth(edit kept, wanted, comes_before)
  kept.truncate(wanted)
  @price = kept.sum(candidate => candidate.price())
  @candidates = Heap.of(kept, comes_before)
}
