// Why a walk follows a model of the tree, and gives it a number of its own.

part of models

spec fn numerators(decisions: [Decision]) -> [Int] {
  decisions.map(decision => decision.weight.numerator.value())
}

spec fn denominators(decisions: [Decision]) -> [Int] {
  decisions.map(decision => decision.weight.denominator.value())
}

proof fn one_more_weight(decisions: [Decision], before: Fraction, after: Fraction) {
  require decisions.size > 0
  require before.is_ratio(
    product(numerators(decisions[..decisions.size - 1])),
    product(denominators(decisions[..decisions.size - 1])),
  )
  require after.is_ratio(
    before.numerator.value() * decisions[decisions.size - 1].weight.numerator.value(),
    before.denominator.value() * decisions[decisions.size - 1].weight.denominator.value(),
  )
  claim after.is_ratio(product(numerators(decisions)), product(denominators(decisions)))

  last = decisions.size - 1
  prove numerators(decisions)[..last] == numerators(decisions[..last])
  prove denominators(decisions)[..last] == denominators(decisions[..last])
  prove before.denominator.value() * (after.numerator.value() * product(denominators(decisions)))
    == before.denominator.value() * (product(numerators(decisions)) * after.denominator.value())
}

// The decisions that a path has yet to make.
spec data Ending { decisions: List<Decision> }

// Whatever finishes the path from `row` on makes a model of `decisions`.
spec fn is_on_a_model(
  expansion: Expansion,
  decisions: [Decision],
  row: [SiteId],
  taken: SpecSet<Pick>,
) -> Bool {
  every ending: Ending {
    if is_rest_of_model(expansion.sites, row, taken, ending.decisions) {
      is_model(expansion, decisions + ending.decisions)
    }
  }
}

proof fn passed_over(
  expansion: Expansion,
  decisions: [Decision],
  upcoming: [SiteId],
  taken: SpecSet<Pick>,
) {
  require upcoming.size > 0 and Int(upcoming[upcoming.size - 1]) < expansion.sites.size
  require not expansion.sites[upcoming[upcoming.size - 1]].condition.holds(taken)
  require is_on_a_model(expansion, decisions, upcoming.reversed(), taken)
  claim is_on_a_model(expansion, decisions, upcoming[..upcoming.size - 1].reversed(), taken)
}

proof fn turned(
  expansion: Expansion,
  decisions: [Decision],
  upcoming: [SiteId],
  taken: SpecSet<Pick>,
  decision: Decision,
) {
  require upcoming.last() == decision.site and Int(decision.site) < expansion.sites.size
  require expansion.sites[decision.site].condition.holds(taken)
  require decision.is_offered_by(expansion.sites[decision.site])
  require is_on_a_model(expansion, decisions, upcoming.reversed(), taken)
  claim is_on_a_model(
    expansion,
    decisions + [decision],
    (
      upcoming[..upcoming.size - 1]
        + expansion.sites[decision.site].bodies[decision.position].reversed()
    ).reversed(),
    taken.with_key(decision.pick),
  )

  body = expansion.sites[decision.site].bodies[decision.position]
  row = body + upcoming.reversed()[1..]
  prove (upcoming[..upcoming.size - 1] + body.reversed()).reversed() == row
  prove every ending: Ending {
    if is_rest_of_model(expansion.sites, row, taken.with_key(decision.pick), ending.decisions) {
      is_model(expansion, decisions + [decision] + ending.decisions)
    }
  } by {
    longer = Ending { decisions: [decision] + ending.decisions }
    prove longer.decisions[1..] == ending.decisions
    prove is_rest_of_model(expansion.sites, upcoming.reversed(), taken, longer.decisions)
    prove decisions + longer.decisions == decisions + [decision] + ending.decisions
  }
}

// The node that was last made ready for a site.
spec fn node_for(diagram: Diagram, offered: [NodeId], site: SiteId) -> NodeId? {
  last = offered.last() else return none
  if diagram.nodes.get(Int(last)) is some(node) and node.site == site { return last }
  node_for(diagram, offered[..offered.size - 1], site)
}

spec fn is_latest(diagram: Diagram, ready: Map<SiteId, NodeId>, offered: [NodeId]) -> Bool {
  every site, node in ready { node_for(diagram, offered, site) == node }
}

spec fn models_before(diagram: Diagram, branches: [List<NodeId>], position: Int) -> Int {
  require 0 <= position <= branches.size
  claim result >= 0

  branches[..position].sum(branch => diagram.value_of(branch))
}

// A branch's numbers end before those of a later one start.
proof fn branch_ends_before(
  diagram: Diagram,
  branches: [List<NodeId>],
  at: Int,
  later: Int,
  others: Int,
) {
  require 0 <= at < later <= branches.size and others >= 0
  claim others * models_before(diagram, branches, at) + others * diagram.value_of(branches[at])
    <= others * models_before(diagram, branches, later)
}

// The number that a walk gives a model, which depends only on the alternatives that it takes.
pub spec fn number_of(diagram: Diagram, decisions: [Decision]) -> Int? {
  before =
    offset(diagram, diagram.roots, diagram.value_of(diagram.roots), decisions) else return none
  1 + before
}

// How many of `reachable` models come before the one that ends with `decisions`.
spec fn offset(diagram: Diagram, offered: [NodeId], reachable: Int, decisions: [Decision]) -> Int? {
  claim if result is some(before) { 0 <= before < reachable }
  decreases decisions.size

  decision = decisions.first() else return if reachable == 1 { 0 } else { none }
  id = node_for(diagram, offered, decision.site) else return none
  node = diagram.nodes.get(Int(id)) else return none
  branch = node.branches.get(decision.position) else return none
  if diagram.value_of([id]) <= 0 or reachable < 0 { return none }

  others = reachable / diagram.value_of([id])
  within = offset(diagram, offered + branch, others * diagram.value_of(branch), decisions[1..])
    else return none
  diagram.branches_add_up(id)
  branch_ends_before(diagram, node.branches, decision.position, node.branches.size, others)
  prove models_before(diagram, node.branches, node.branches.size) == diagram.value_of([id])
  others * models_before(diagram, node.branches, decision.position) + within
}

proof fn offsets_differ(
  diagram: Diagram,
  row: [SiteId],
  taken: SpecSet<Pick>,
  offered: [NodeId],
  reachable: Int,
  a: [Decision],
  b: [Decision],
) {
  require is_rest_of_model(diagram.expansion.sites, row, taken, a)
  require is_rest_of_model(diagram.expansion.sites, row, taken, b)
  require offset(diagram, offered, reachable, a) is not none
  require offset(diagram, offered, reachable, b) is not none
  claim (offset(diagram, offered, reachable, a) == offset(diagram, offered, reachable, b))
    == are_same_turns(a, b)
  claim if offset(diagram, offered, reachable, a) is some(left)
      and offset(diagram, offered, reachable, b) is some(right) {
    (left < right) == turns_off_earlier(a, b)
  }

  decreases (a.size, row.size)

  next = row.first() else return
  site = diagram.expansion.sites[next]
  if not site.condition.holds(taken) {
    offsets_differ(diagram, row[1..], taken, offered, reachable, a, b)
    return
  }

  id = node_for(diagram, offered, row[0]) else return
  branches = diagram.nodes[id].branches
  others = reachable / diagram.value_of([id])
  (left, right) = (a[0].position, b[0].position)
  if left == right {
    offsets_differ(
      diagram,
      site.bodies[left] + row[1..],
      taken.with_key(a[0].pick),
      offered + branches[left],
      others * diagram.value_of(branches[left]),
      a[1..],
      b[1..],
    )
    prove are_same_turns(a, b) == are_same_turns(a[1..], b[1..])
  } else {
    branch_ends_before(diagram, branches, min(left, right), max(left, right), others)
  }
}

// Whatever finishes the path is numbered from `first` on.
spec fn is_numbered_from(
  diagram: Diagram,
  decisions: [Decision],
  offered: [NodeId],
  first: Int,
  reachable: Int,
) -> Bool {
  every ending: Ending {
    if offset(diagram, offered, reachable, ending.decisions) is some(before) {
      number_of(diagram, decisions + ending.decisions) == first + before
    }
  }
}

pub spec fn Fork.width(self, diagram: Diagram) -> Int { @branches(diagram).size }

spec fn Fork.branches(self, diagram: Diagram) -> [List<NodeId>] {
  node = diagram.nodes.get(Int(@node)) else return []
  node.branches
}

// How many of the reachable models go on by an alternative before the one at `position`.
pub spec fn Fork.skips(self, diagram: Diagram, position: Int) -> Int {
  if not (0 <= position <= @width(diagram)) { return 0 }
  @others.value() * models_before(diagram, @branches(diagram), position)
}

// And how many go on by that one.
pub spec fn Fork.keeps(self, diagram: Diagram, position: Int) -> Int {
  branch = @branches(diagram).get(position) else return 0
  @others.value() * diagram.value_of(branch)
}

// The fork shares out the `reachable` models among its node's.
spec fn divides(fork: Fork, diagram: Diagram, reachable: Int) -> Bool {
  count = diagram.value_of([fork.node])
  Int(fork.node) < diagram.nodes.size
    and count > 0
    and fork.others.value() == reachable / count
    and fork.others.value() * count == reachable
}

spec fn Trail.is_at(self, node: NodeId) -> Bool {
  id = @upcoming.last() else return false
  site = @diagram.expansion.sites.get(Int(id)) else return false
  site.condition.holds(@picks) and @ready.get(id) == node
}

spec fn Trail.has_turned(self, before: Trail, node: NodeId, position: Int) -> Bool {
  last = @decisions.last() else return false
  made = @diagram.nodes.get(Int(node)) else return false
  branch = made.branches.get(position) else return false
  @decisions == before.decisions + [last]
    and last.position == position
    and node_for(@diagram, before.offered, last.site) == node
    and @offered == before.offered + branch
}

spec fn Trail.is_numbered(self, first: Int, reachable: Int) -> Bool {
  is_numbered_from(@diagram, @decisions, @offered, first, reachable)
}

pub spec fn Walk.is_at(self, fork: Fork) -> Bool {
  @trail.is_at(fork.node) and divides(fork, @trail.diagram, @reachable.value())
}

spec fn Walk.leads_to(self, number: Int) -> Bool {
  @first.value() <= number < @first.value() + @reachable.value()
}

// The ranges leave no number out.
proof fn ranges_meet(fork: Fork, diagram: Diagram, reachable: Int, at: Int) {
  require divides(fork, diagram, reachable) and 0 <= at < fork.width(diagram)
  claim fork.skips(diagram, at) + fork.keeps(diagram, at)
    == if at + 1 < fork.width(diagram) { fork.skips(diagram, at + 1) } else { reachable }

  diagram.branches_add_up(fork.node)
}

proof fn renumbered(
  diagram: Diagram,
  decisions: [Decision],
  offered: [NodeId],
  first: Int,
  reachable: Int,
  node: NodeId,
  decision: Decision,
) {
  require is_numbered_from(diagram, decisions, offered, first, reachable) and reachable >= 0
  require Int(node) < diagram.nodes.size and diagram.value_of([node]) > 0

  spec branches = diagram.nodes[node].branches

  require decision.position < branches.size and node_for(diagram, offered, decision.site) == node

  spec branch = branches[decision.position]
  spec others = reachable / diagram.value_of([node])
  spec start = first + others * models_before(diagram, branches, decision.position)
  spec size = others * diagram.value_of(branch)
  claim is_numbered_from(diagram, decisions + [decision], offered + branch, start, size)

  prove every ending: Ending {
    if offset(diagram, offered + branch, size, ending.decisions) is some(before) {
      number_of(diagram, decisions + [decision] + ending.decisions) == start + before
    }
  } by {
    longer = Ending { decisions: [decision] + ending.decisions }
    prove if offset(diagram, offered + branch, size, ending.decisions) is some(within) {
      offset(diagram, offered, reachable, longer.decisions) == start - first + within
    }
  }
}

proof fn finished(
  diagram: Diagram,
  decisions: [Decision],
  taken: SpecSet<Pick>,
  offered: [NodeId],
  first: Int,
) {
  require is_on_a_model(diagram.expansion, decisions, [], taken)
  require is_numbered_from(diagram, decisions, offered, first, 1)
  claim is_model(diagram.expansion, decisions) and number_of(diagram, decisions) == first

  ending = Ending { decisions: [] }
  prove is_rest_of_model(diagram.expansion.sites, [], taken, ending.decisions)
  prove offset(diagram, offered, 1, ending.decisions) == 0
  prove decisions + ending.decisions == decisions
}
