// Puts each node's branches in the order of their heaviest models.

import ./budget { ordered_weight_price }
import ./diagram { Diagram, NodeId }
import ./fraction { Fraction }

// A node's branches, in the order of their heaviest models. `next` has the one after each position.
data Order { best: Size, heaviest: Fraction, next: List<Step?> }

// `ratio` is the weight of this branch's heaviest model, over that of the one before it.
pub data Step { position: Size, ratio: Fraction }

// Exact weights can take far more memory than the diagram does. So a node's order is only kept
// while the diagram's budget has room, and the others are worked out again when they're needed.
pub type Orders {
  pub readonly diagram: read Diagram,
  best: SideTable<NodeId, Size>,
  kept: SideTable<NodeId, Order?>,
  pub readonly room: Int,  // the bytes that are still left in the diagram's table
}

pub fn Orders.new(diagram: Diagram) -> Orders {
  var orders = Orders {
    diagram,
    best: SideTable<NodeId, Size>.filled(diagram.nodes, 0),
    kept: SideTable<NodeId, Order?>.filled(diagram.nodes, none),
    room: diagram.room,
  }

  for id in diagram.bottom_up {
    order = orders.work_out(id)
    orders.best[id] = order.best
    price = order.price()
    if price <= orders.room {
      orders.room -= price
      orders.kept[id] = order
    }
  }

  orders
}

// Returns the position of the branch that has the node's heaviest model.
pub fn Orders.best_at(self, id: NodeId) -> Size { @best[id] }

// Returns the next best branch after the one at `position`, or none if that's the last.
pub fn Orders.step_after(self, id: NodeId, position: Size) -> Step? {
  if @kept[id] is some(order) { order.next[position] } else { @work_out(id).next[position] }
}

// Every branch of a wide choice may have a long weight, so only so many of those are held too.
fn Orders.work_out(self, id: NodeId) -> Order {
  width = @diagram.nodes[id].branches.size
  var held = List<Fraction>(), room = budget.sorting_limit
  while held.size < width and room > 0 {
    weight = @heaviest_by(id, held.size)
    room -= ordered_weight_price(weight)
    held.push(weight)
  }

  Order(width, position => held.get(position) else @heaviest_by(id, position))
}

// Returns the weight of the heaviest of a node's models that take the branch at `position`.
fn Orders.heaviest_by(self, id: NodeId, position: Size) -> Fraction {
  var weight = @own_weight(id, position), left = @diagram.nodes[id].branches[position].reversed()
  while left.pop() is some(next) {
    if @kept[next] is some(order) {
      weight = weight.times(order.heaviest)
    } else {
      weight = weight.times(@own_weight(next, @best[next]))
      left.extend(@diagram.nodes[next].branches[@best[next]])
    }
  }

  weight
}

fn Orders.own_weight(self, id: NodeId, position: Size) -> Fraction {
  @diagram.expansion.sites[@diagram.nodes[id].site].weights.at(position)
}

fn Order.price(self) -> Int {
  ordered_weight_price(@heaviest)
    + @next.sum(step => step.map(taken => ordered_weight_price(taken.ratio)) else 0)
}

// The sort is stable, so a tie goes to the branch that's written first.
fn Order.new(width: Size, weight: fn(Size) -> Fraction) -> Order {
  var positions: List<Size> = List.filled_by(width, position => position)
  positions.sort_with((a, b) => weight(a).compare(weight(b)) > 0)

  var next = List<Step?>.filled(width, none)
  for rank in 1..positions.size {
    (before, position) = (positions[rank - 1], positions[rank])
    next[before] = Step { position, ratio: weight(position).over(weight(before)) }
  }

  Order { best: positions[0], heaviest: weight(positions[0]), next }
}
