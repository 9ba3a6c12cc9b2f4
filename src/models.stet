// Complete models, numbered from 1 in the order that the tree is written: the first choice changes
// most slowly.
//
// A Trail follows a path, and there are two ways to number it as it goes. A Walk has the exact
// numbers at every choice, which it takes to steer toward a number or to rank the turnings on the
// way. But those are about as long as the path, so its time grows with the square of that. A Replay
// is for a sample's many paths, whose turns are already known. It only needs the number at the end,
// so it does most of its work in short numbers.

part proofs/models

import big { Nat }
import ./condition { Pick, is_same_set }
import ./diagram { Diagram, NodeId }
import ./expansion { Expansion, Site, SiteId }
import ./factors { divide_exactly }
import ./fraction { Fraction }
import ./meaning { pick_of, product, tree_count }
import ./ranges { Range }
import ./totals

// `decisions` has only the choices that apply. Other modules can't make or change a model, so
// what's proved of `Trail.finish` holds of every one that's printed.
pub type Model { pub readonly number: Nat, pub readonly decisions: List<Decision> }

// The alternative at `position` of a site was taken.
pub data Decision { site: SiteId, position: Size, pick: Pick, weight: Fraction }

pub spec fn is_model(expansion: Expansion, decisions: [Decision]) -> Bool {
  is_rest_of_model(expansion.sites, expansion.top, SpecSet<Pick>(), decisions)
}

// Whether `decisions` finish a path that has `taken` some alternatives, and has `row` left.
spec fn is_rest_of_model(
  sites: [Site],
  row: [SiteId],
  taken: SpecSet<Pick>,
  decisions: [Decision],
) -> Bool {
  decreases (decisions.size, row.size)

  id = row.first() else return decisions.size == 0
  site = sites.get(Int(id)) else return false

  // A choice that doesn't apply has no decision, and so no part in the weight.
  if not site.condition.holds(taken) { return is_rest_of_model(sites, row[1..], taken, decisions) }

  decision = decisions.first() else return false
  decision.site == id
    and decision.is_offered_by(site)
    and is_rest_of_model(
      sites,
      site.bodies[decision.position] + row[1..],
      taken.with_key(decision.pick),
      decisions[1..],
    )
}

spec fn Decision.is_offered_by(self, site: Site) -> Bool {
  @position < site.bodies.size
    and @position < site.weights.fractions.size
    and @pick == pick_of(site, @position)
    and @weight.is_ratio(site.weights.shares()[@position], site.weights.total.value())
}

pub fn Model.weight(self) -> Fraction {
  claim result.is_ratio(product(numerators(@decisions)), product(denominators(@decisions)))

  var weight = Fraction.one()
  for at, decision in @decisions {
    next = weight.times(decision.weight)
    proof one_more_weight(@decisions[..at + 1], weight, next)
    weight = next
  }

  weight
}

// The harm to rule out: that a model is listed twice, or that two of them answer to one number.
pub proof fn each_model_has_its_own_number(diagram: Diagram, a: [Decision], b: [Decision]) {
  require is_model(diagram.expansion, a) and is_model(diagram.expansion, b)
  require number_of(diagram, a) is not none and number_of(diagram, b) is not none
  claim (number_of(diagram, a) == number_of(diagram, b)) == are_same_turns(a, b)
  claim if number_of(diagram, a) is some(left) and number_of(diagram, b) is some(right) {
    (left < right) == turns_off_earlier(a, b)
  }

  offsets_differ(
    diagram,
    diagram.expansion.top,
    SpecSet<Pick>(),
    diagram.roots,
    diagram.value_of(diagram.roots),
    a,
    b,
  )
}

spec fn are_same_turns(a: [Decision], b: [Decision]) -> Bool {
  a.size == b.size and every at, decision in a {
    decision.site == b[at].site and decision.position == b[at].position
  }
}

// Where they first differ, `a` takes an alternative that's written before `b`'s.
spec fn turns_off_earlier(a: [Decision], b: [Decision]) -> Bool {
  if a.size == 0 or b.size == 0 { return false }
  if a[0].position == b[0].position {
    turns_off_earlier(a[1..], b[1..])
  } else {
    a[0].position < b[0].position
  }
}

// One path, partway down. The sites give the order of the choices, and the nodes say which of them
// apply.
type Trail {
  diagram: read Diagram,
  decisions: List<Decision> = [],
  taken: Set<Pick> = Set(),
  upcoming: List<SiteId>,  // with the next one last
  ready: Map<SiteId, NodeId>,
  offered: ProofOnly<List<NodeId>>,  // every node that has been ready
  picks: ProofOnly<SpecSet<Pick>> = proof_only(SpecSet<Pick>()),
}
  claim is_same_set(@taken, @picks)
  claim is_on_a_model(@diagram.expansion, @decisions, @upcoming.reversed(), @picks)
  claim is_latest(@diagram, @ready, @offered)

fn Trail.new(diagram: Diagram) -> Trail {
  claim identical(result.diagram, diagram) and result.decisions.size == 0
  claim result.is_numbered(1, diagram.value_of(diagram.roots))

  var ready = Map<SiteId, NodeId>()
  make_ready(diagram, edit ready, diagram.roots, proof_only([]))
  Trail {
    diagram,
    upcoming: diagram.expansion.top.reversed(),
    ready,
    offered: proof_only(diagram.roots),
  }
}

// Passes over the choices that don't apply. Returns none at the end of the path.
fn Trail.next_node(edit self) -> NodeId? {
  claim identical(@diagram, old @diagram)
    and @decisions == old @decisions
    and @offered == old @offered
  claim if result is some(node) { @is_at(node) } else { @upcoming.size == 0 }

  while @upcoming.last() is some(site) {
    if @diagram.expansion.sites[site].condition.is_met(@taken) {
      return @ready.get(site) else panic("a choice that applies has a node")
    }

    proof passed_over(@diagram.expansion, @decisions, @upcoming, @picks)
    _ = @upcoming.pop()
  }

  none
}

// Takes the alternative at `position`.
fn Trail.turn(edit self, node: NodeId, position: Size) {
  proved require @is_at(node)
  claim identical(@diagram, old @diagram) and @has_turned(old self, node, position)

  id = @upcoming.pop() else panic("a node is at a choice")
  site = @diagram.expansion.sites[id]
  branch = @diagram.nodes[node].branches[position]
  decision = Decision {
    site: id,
    position,
    pick: site.pick(position),
    weight: site.weights.at(position),
  }

  proof turned(@diagram.expansion, @decisions, old @upcoming, @picks, decision)
  @taken.add(decision.pick)
  @picks = proof_only(@picks.with_key(decision.pick))
  @decisions.push(decision)
  @upcoming.append(site.bodies[position].reversed())
  _ = @ready.swap_remove(id)
  make_ready(@diagram, edit @ready, branch, @offered)
  @offered = proof_only(@offered + branch)
}

fn Trail.finish(take self, take number: Nat, reachable: Nat) -> Model {
  proved require @upcoming.size == 0 and @is_numbered(number.value(), reachable.value())
  claim is_model(@diagram.expansion, result.decisions)
  claim number_of(@diagram, result.decisions) == result.number.value()
  claim result.number == number and result.decisions == @decisions and reachable.value() == 1

  if reachable.to_u64() != 1 { panic("a whole path is one model") }
  proof finished(@diagram, @decisions, @picks, @offered, number.value())
  Model { number, decisions: take @decisions }
}

fn make_ready(
  diagram: Diagram,
  edit ready: Map<SiteId, NodeId>,
  nodes: [NodeId],
  offered: ProofOnly<List<NodeId>>,
) {
  proved require is_latest(diagram, ready, offered)
  claim is_latest(diagram, ready, offered + nodes)

  for at, node in nodes {
    invariant is_latest(diagram, ready, offered + nodes[..at])

    ready[diagram.nodes[node].site] = node
  }
}

// A trail, with the numbers of the models that it can still lead to.
pub type Walk {
  trail: Trail,
  first: Nat,      // the lowest of them
  reachable: Nat,  // how many there are
}
  claim @trail.is_numbered(@first.value(), @reachable.value())

// A choice that a path has reached, after `depth` others. Each model of its node goes with every
// combination of the other nodes that are ready, and `others` is the number of those.
pub data Fork { node: NodeId, depth: Size, others: Nat }

pub fn Walk.new(diagram: Diagram) -> Walk {
  claim identical(result.trail.diagram, diagram)
  claim result.first.value() == 1 and result.reachable.value() == tree_count(diagram.expansion)

  Walk { trail: Trail(diagram), first: Nat.from_u64(1), reachable: diagram.count() }
}

// Passes over the choices that don't apply. Returns none at the end of the path.
pub fn Walk.next_fork(edit self) -> Fork? {
  claim identical(@trail.diagram, old @trail.diagram)
    and @first == old @first
    and @reachable == old @reachable
  claim if result is some(fork) { @is_at(fork) } else { @trail.upcoming.size == 0 }

  node = try @trail.next_node()
  @fork(node)
}

fn Walk.fork(self, node: NodeId) -> Fork {
  claim result.node == node and divides(result, @trail.diagram, @reachable.value())

  Fork {
    node,
    depth: @trail.decisions.size,
    others: divide_exactly(@reachable, @trail.diagram.count_of([node])),
  }
}

// Returns the lowest number of a model that goes on by the alternative at `position`.
pub fn Walk.first_by(self, fork: Fork, position: Size) -> Nat {
  claim result.value() == @first.value() + fork.skips(@trail.diagram, position)

  @first.add(fork.others.mul(@trail.diagram.counts_before(fork.node)[position].whole()))
}

// Returns the alternative that leads to the model with this number.
pub fn Walk.toward(self, fork: Fork, number: Nat) -> Size {
  proved require @is_at(fork)
  claim result < fork.width(@trail.diagram)
  claim @first.value() + fork.skips(@trail.diagram, result) <= number.value()
  claim result + 1 == fork.width(@trail.diagram)
    or number.value() < @first.value() + fork.skips(@trail.diagram, result + 1)

  skipped = number.checked_sub(@first) else panic("the trail so far leads to that model")
  within_node = skipped.div_rem(fork.others) else panic("every node has a model")
  totals.count_up_to(@trail.diagram.counts_before(fork.node), within_node.quotient) - 1
}

// Takes the alternative at `position`.
pub fn Walk.turn(edit self, fork: Fork, position: Size) {
  proved require @is_at(fork)
  claim identical(@trail.diagram, old @trail.diagram)
  claim position < fork.width(@trail.diagram)
    and @first.value() == (old @first).value() + fork.skips(@trail.diagram, position)
    and @reachable.value() == fork.keeps(@trail.diagram, position)

  first = @first_by(fork, position)
  reachable =
    fork.others.mul(@trail.diagram.count_of(@trail.diagram.nodes[fork.node].branches[position]))
  @trail.turn(fork.node, position)
  proof renumbered(
    @trail.diagram,
    (old @trail).decisions,
    (old @trail).offered,
    @first.value(),
    @reachable.value(),
    fork.node,
    @trail.decisions[@trail.decisions.size - 1],
  )

  @first = first
  @reachable = reachable
}

pub fn Walk.finish(take self) -> Model {
  proved require @trail.upcoming.size == 0
  claim is_model(@trail.diagram.expansion, result.decisions)
  claim number_of(@trail.diagram, result.decisions) == result.number.value()
  claim result.number == @first and @reachable.value() == 1

  Walk { trail, first, reachable } = take self
  trail.finish(first, reachable)
}

// Returns none if no model has this number.
pub fn numbered(diagram: Diagram, number: Nat) -> Model? {
  claim (result is not none) == (1 <= number.value() <= tree_count(diagram.expansion))
  claim if result is some(model) {
    is_model(diagram.expansion, model.decisions)
      and model.number.value() == number.value()
      and number_of(diagram, model.decisions) == number.value()
  }

  if number.is_zero() or number.compare(diagram.count()) > 0 { return none }

  var walk = Walk(diagram)
  while walk.next_fork() is some(fork) {
    invariant identical(walk.trail.diagram, diagram) and walk.leads_to(number.value())

    position = walk.toward(fork, number)
    proof ranges_meet(fork, diagram, walk.reachable.value(), position)
    walk.turn(fork, position)
  }

  walk.finish()
}

// A trail whose numbers are only worked out now and then. `recent` has the nodes that were made
// ready since `range` was new, so it's already cut finely enough for those.
type Replay { trail: Trail, range: Range, recent: Set<NodeId> = Set() }
  claim if @range.is_even() { @trail.is_numbered(@range.start(), @range.count()) }

fn Replay.new(diagram: Diagram) -> Replay {
  claim identical(result.trail.diagram, diagram) and result.trail.decisions.size == 0

  Replay { trail: Trail(diagram), range: Range(Nat.from_u64(1), diagram.count()) }
}

// Takes the alternative at `position` of the next choice that applies.
fn Replay.turn(edit self, position: Size) {
  claim identical(@trail.diagram, old @trail.diagram)
  claim @trail.decisions.last() is some(last)
    and last.position == position
    and @trail.decisions == (old @trail).decisions + [last]

  node = @trail.next_node() else panic("each position is for a choice that applies")
  branch = @trail.diagram.nodes[node].branches[position]
  count = @trail.diagram.count_of([node])
  if not @recent.has(node) { @range.cut(count) }
  spec before = @range
  @range.narrow(
    count,
    @trail.diagram.counts_before(node)[position].whole(),
    @trail.diagram.count_of(branch),
  )
  if @range.is_due() {
    (first, reachable) = @range.bounds()
    @range = Range(first, reachable)
    @recent = Set()
  } else {
    @recent.extend(branch)
  }

  spec earlier = @trail
  @trail.turn(node, position)
  prove if @range.is_even() { @trail.is_numbered(@range.start(), @range.count()) } by {
    renumbered(
      @trail.diagram,
      earlier.decisions,
      earlier.offered,
      before.start(),
      before.count(),
      node,
      @trail.decisions[@trail.decisions.size - 1],
    )
  }
}

fn Replay.finish(take self) -> Model {
  claim is_model(@trail.diagram.expansion, result.decisions)
  claim number_of(@trail.diagram, result.decisions) == result.number.value()
  claim result.decisions == @trail.decisions

  var trail = take @trail
  if trail.next_node() is not none { panic("each choice that applies has a position") }
  (number, reachable) = @range.bounds()
  trail.finish(number, reachable)
}

// Returns the model that takes the alternative at each of `positions` in turn.
pub fn taking(diagram: Diagram, positions: [u32]) -> Model {
  claim is_model(diagram.expansion, result.decisions)
  claim number_of(diagram, result.decisions) == result.number.value()
  claim result.decisions.size == positions.size
  claim every at, decision in result.decisions { decision.position == positions[at] }

  var replay = Replay(diagram)
  for at, position in positions {
    invariant identical(replay.trail.diagram, diagram) and replay.trail.decisions.size == at

    // A turn adds one decision, and leaves the earlier ones alone.
    invariant every k, decision in replay.trail.decisions { decision.position == positions[k] }

    replay.turn(position)
  }

  replay.finish()
}
