// Complete models, numbered from 1 in the order that the tree is written: the first choice changes
// most slowly.

import big { Nat }
import ./condition { Pick }
import ./diagram { Diagram, NodeId }
import ./factors { divide_exactly }
import ./fraction { Fraction }

// `decisions` has only the choices that apply.
pub data Model { number: Nat, decisions: List<Decision> }
pub data Decision { pick: Pick, weight: Fraction }

pub fn Model.weight(self) -> Fraction {
  var weight = Fraction.one()
  for decision in @decisions { weight = weight.times(decision.weight) }
  weight
}

// A choice that a path has reached, after `depth` others. `starts` has the first number of the
// models that go on by each alternative.
pub data Fork { node: NodeId, depth: Size, starts: List<Nat> }

// Returns the alternative that leads to the model with this number.
pub fn Fork.toward(self, number: Nat) -> Size {
  @starts.find_last_where(start => start.compare(number) <= 0)
    else panic("the path so far leads to that model")
}

// Returns none if no model has this number.
pub fn numbered(diagram: Diagram, number: Nat) -> Model? {
  if number.is_zero() or number.compare(diagram.count()) > 0 { return none }
  follow(diagram, fork => fork.toward(number))
}

// Follows one path to its end, and asks `choose` for the position of the alternative at each
// choice.
pub fn follow(diagram: Diagram, choose: fn(Fork) -> Size) -> Model {
  var model = Model { number: Nat.from_u64(1), decisions: [] }
  var reachable = diagram.count()  // how many models begin with the decisions so far

  // The sites give the order of the choices, and the nodes say which of them apply.
  var upcoming = diagram.expansion.top.reversed()
  var ready = Map.of(diagram.roots, id => (diagram.nodes[id].site, id))
  while upcoming.pop() is some(site_id) {
    id = ready.swap_remove(site_id) else continue
    site = diagram.expansion.sites[site_id]
    branches = diagram.nodes[id].branches

    // Each model of this node goes with every combination of the other nodes that are ready.
    others = divide_exactly(reachable, diagram.count_of([id]))
    sizes = branches.map(branch => others.mul(diagram.count_of(branch)))
    fork = Fork { node: id, depth: model.decisions.size, starts: starts(model.number, sizes) }
    position = choose(fork)

    model.number = fork.starts[position]
    model.decisions.push(Decision { pick: site.pick(position), weight: site.weights.at(position) })
    reachable = sizes[position]
    upcoming.append(site.bodies[position].reversed())
    for next in branches[position] { ready[diagram.nodes[next].site] = next }
  }

  model
}

// Lays ranges of these sizes end to end from `first`, and returns where each one starts.
fn starts(first: Nat, sizes: [Nat]) -> List<Nat> {
  var starts = List<Nat>(), next = copy first
  for size in sizes {
    starts.push(next)
    next = next.add(size)
  }

  starts
}
