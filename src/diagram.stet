// All the models of a tree, as a graph with one node for each group of choices that a path can
// leave pending. It's usually about as large as the tree, however many models there are.

part proofs/diagram

import big { Nat }
import graph
import ./branches { check_tests }
import ./budget { Budget, branch_price, count_price, group_price, node_price }
import ./expansion { Expansion, SiteId, expand }
import ./meaning { tree_count }
import ./pending { Group, Pool, Scope }
import ./totals { Total }
import ./tree { Mistake, Tree }

pub type Diagram {
  pub readonly expansion: Expansion,
  pub readonly nodes: List<Node>,
  pub readonly roots: List<NodeId>,
  pub readonly bottom_up: List<NodeId>,    // every node, after all those that it leads to
  pub readonly room: Int,                  // the bytes that its table has left in the budget
  counts: SideTable<NodeId, Nat>,          // of each node's models
  before: SideTable<NodeId, List<Total>>,  // how many of those come before each of its branches
}
  claim @counts.items.size == @nodes.size
  claim every at, node in @nodes { adds_up(node, values(@counts.items), at) }
  claim value_of(@roots, values(@counts.items)) == tree_count(@expansion)
  claim @before.items.size == @nodes.size
  claim every at, node in @nodes {
    are_running_totals(@before.items[at], node.branches, values(@counts.items))
  }

pub type NodeId = index of Diagram.nodes

// The choice at `site` is made, and each alternative leads to some independent nodes. A node
// that isn't tied would be there without any condition, so it costs the budget nothing.
pub data Node { site: SiteId, branches: List<List<NodeId>>, is_tied: Bool }

pub fn Diagram.new(tree: Tree, table_bytes: Int = budget.table_limit) -> Diagram {
  var left = Budget(table_bytes)
  expansion = expand(tree, edit left)
  check_tests(expansion)
  var frontier = Frontier { pool: Pool(expansion) }, nodes = List<Node>()
  roots = frontier.roots(edit left)
  while nodes.size < frontier.ids.size {
    // A group's count is the sum of its branches', so the graph can be counted without the groups.
    invariant every at, node in nodes { adds_up(node, frontier.counts(), at) }

    spec known = frontier.counts()
    node = frontier.node(nodes.size, edit left)
    proof sums_are_kept(known, frontier.counts(), nodes)
    proof value_is_kept(known, frontier.counts(), roots)
    nodes.push(node)
  }

  check_choices_apply(expansion, nodes)
  bottom_up = sort_bottom_up(nodes)
  counts = count_nodes(
    expansion,
    nodes,
    bottom_up,
    edit left,
    proof_only(Expected { counts: frontier.counts() }),
  )
  before =
    SideTable<NodeId, List<Total>>.filled_by(nodes, node => running_totals(counts, node.branches))
  Diagram { expansion, nodes, roots, bottom_up, room: left.left_in(:diagram), counts, before }
}

// Numbers each group when it's first seen. The nodes are built in that order.
type Frontier { pool: Pool, ids: Map<Group, NodeId> = Map() }
  claim every group, id in @ids { @pool.has(group) and @ids.keys().get(Int(id)) == group }

fn Frontier.roots(edit self, edit budget: Budget) -> List<NodeId> {
  proved require @ids.size == 0
  claim if succeeds { identical(@pool.tree(), (old @pool).tree()) }
  claim if succeeds { stands_for(result, @counts(), tree_count(@pool.tree())) }

  groups = @pool.start(edit budget)
  @ids_of(groups, edit budget)
}

// Builds the node of the group with this number.
fn Frontier.node(edit self, number: Size, edit budget: Budget) -> Node {
  claim if succeeds { @grew_from(old self) and adds_up(result, @counts(), number) }

  group = copy @ids.key_at(number)
  site = @pool.first_site(group)
  leaders = @pool.leaders(group)
  var branches = List<List<NodeId>>(), later = Map<Size, List<NodeId>>()
  for position in 0..@pool.alternatives_at(site) {
    invariant @grew_from(old self) and branches.size == position
    invariant every at, branch in branches {
      stands_for(branch, @counts(), (old @pool).count_after(group, at, :whole))
    }

    proof pending.scopes_are_kept(old @pool, @pool, group)
    branch = @branch(group, position, leaders[position], edit later, edit budget)
    if @pool.tied_site(group) is some(tied) {
      budget.spend(:diagram, branch_price(branch.size), tied)
    }

    branches.push(branch)
  }

  Node { site, branches, is_tied: @pool.tied_site(group) is not none }
}

// `later` has the nodes that follow each leader so far, leaving out those that are nested under it.
fn Frontier.branch(
  edit self,
  group: Group,
  position: Size,
  leader: Size?,
  edit later: Map<Size, List<NodeId>>,
  edit budget: Budget,
) -> List<NodeId> {
  proved require @pool.has(group) and @are_later(later, group)
  proved require if leader is some(first) { @pool.follows(group, position, first) }
  claim if succeeds { @grew_from(old self) and @are_later(later, group) }
  claim if succeeds {
    stands_for(result, @counts(), (old @pool).count_after(group, position, :whole))
  }

  scope: Scope = if leader is none { :whole } else { :nested }
  own = @after(group, position, scope, edit budget)
  proof later_are_kept(old self, self, later, group)
  first = leader else return own
  if not later.has(first) {
    spec before = self
    nodes = @after(group, first, :later, edit budget)
    proof later_are_kept(before, self, later, group)
    proof value_is_kept(before.counts(), @counts(), own)
    later[first] = nodes
  }

  proof values_multiply(own, later[first], @counts())
  own + later[first]
}

fn Frontier.after(
  edit self,
  group: Group,
  position: Size,
  scope: Scope,
  edit budget: Budget,
) -> List<NodeId> {
  proved require @pool.has(group)
  claim if succeeds {
    @grew_from(old self)
      and stands_for(result, @counts(), (old @pool).count_after(group, position, scope))
  }

  rest = @pool.after(group, position, scope, edit budget)
  proof pending.counts_are_kept(old @pool, @pool, @ids.keys())
  @ids_of(rest, edit budget)
}

fn Frontier.ids_of(edit self, groups: [Group], edit budget: Budget) -> List<NodeId> {
  proved require every group in groups { @pool.has(group) }
  claim identical(@pool, old @pool) and (old @ids).keys().is_prefix_of(@ids.keys())
  claim (old self).counts().is_prefix_of(@counts())
  claim if succeeds { stands_for(result, @counts(), @pool.joint_count(groups)) }

  var ids = List<NodeId>()
  for at, group in groups {
    invariant identical(@pool, old @pool)
      and (old @ids).keys().is_prefix_of(@ids.keys())
      and ids.size == at
    invariant every k, id in ids { @ids.keys().get(Int(id)) == groups[k] }

    ids.push(@id_of(group, edit budget))
  }

  prove ids.map(id => @counts().get(Int(id)) else 0) == groups.map(group => @pool.count(group))
  ids
}

fn Frontier.id_of(edit self, group: Group, edit budget: Budget) -> NodeId {
  proved require @pool.has(group)
  claim identical(@pool, old @pool) and (old @ids).keys().is_prefix_of(@ids.keys())
  claim if succeeds { @ids.keys().get(Int(result)) == group }

  if @ids.get(group) is some(id) { return id }

  if @pool.tied_site(group) is some(tied) {
    budget.spend(:pending, group_price(group.size), tied)
    budget.spend(:diagram, node_price, tied)
  }

  id = NodeId(@ids.size)
  @ids[group] = id
  id
}

// A choice in a subtree only has to apply in one of the places where that's used.
fn check_choices_apply(expansion: Expansion, nodes: [Node]) {
  applied = Set.of(nodes.map(node => expansion.sites[node.site].origin.offset))
  idle = expansion.sites.filter(site => not applied.has(site.origin.offset))
  if idle.min_by(site => site.origin.offset) is some(site) {
    message = "{site.name} never applies, since no path to it meets its condition"
    fail Mistake { offset: site.origin.offset, message }
  }
}

fn sort_bottom_up(nodes: [Node]) -> List<NodeId> {
  edges = nodes.map(node => node.branches.flat_map(branch => branch.map(id => Int(id))))
  order = graph.Graph.of_lists(edges).reverse_toposort() catch _ {
    panic("each step leaves fewer choices, so there's no cycle")
  }

  order.map(id => NodeId(id))
}

// `expected` is what following every path would give for each node.
fn count_nodes(
  expansion: Expansion,
  nodes: [Node],
  bottom_up: [NodeId],
  edit budget: Budget,
  expected: ProofOnly<Expected>,
) -> SideTable<NodeId, Nat> {
  proved require expected.counts.size == nodes.size
    and every at, node in nodes { adds_up(node, expected.counts, at) }
  claim if succeeds { values(result.items) == expected.counts }

  // Every node has a model, so 0 means that it hasn't been counted yet.
  var counts = SideTable<NodeId, Nat>.filled(nodes, Nat.zero())
  for id in bottom_up {
    // Each count is either still 0, or the expected one.
    invariant are_right_so_far(counts.items, expected.counts)

    Node { site, branches, is_tied } = nodes[Int(id)]
    var count = Nat.zero()
    for at, branch in branches {
      invariant count.value() == branches[..at].sum(done => value_of(done, expected.counts))

      models = product(counts, branch)
      if models.is_zero() { panic("a node comes after those that it leads to") }
      proof nonzero_is_right(counts.items, expected.counts, branch)
      count = count.add(models)

      // Each of these is kept, as the node's count or as one of its running totals.
      if is_tied {
        budget.spend(:diagram, count_price(count), expansion.sites[site])
      }
    }

    counts[id] = count
  }

  if counts.items.any(count => count.is_zero()) { panic("the order has every node") }
  counts
}

// Returns how many models come before each branch.
fn running_totals(counts: SideTable<NodeId, Nat>, branches: [List<NodeId>]) -> List<Total> {
  claim are_running_totals(result, branches, values(counts.items))

  var totals = List.filled(branches.size, Total.zero())
  for at in 1..branches.size {
    totals[at] = totals[at - 1].plus(product(counts, branches[at - 1]))
  }

  totals
}

// Multiplying each half first keeps most of the numbers short.
fn product(counts: SideTable<NodeId, Nat>, independent: [NodeId]) -> Nat {
  claim result.value() == value_of(independent, values(counts.items))

  if independent.is_empty() { return Nat.from_u64(1) }
  if independent is [only] { return counts[only] }

  (left, right) = (independent[..independent.size / 2], independent[independent.size / 2..])
  proof values_multiply(left, right, values(counts.items))
  product(counts, left).mul(product(counts, right))
}

// Returns the number of complete models.
pub fn Diagram.count(self) -> Nat {
  claim result.value() == tree_count(@expansion)
  claim result.value() == @value_of(@roots)

  @count_of(@roots)
}

pub fn Diagram.count_of(self, independent: [NodeId]) -> Nat {
  claim result.value() == @value_of(independent)

  product(@counts, independent)
}

// Returns how many of a node's models come before each of its branches.
pub fn Diagram.counts_before(self, id: NodeId) -> [Total] {
  claim Int(id) < @nodes.size and result.size == @nodes[id].branches.size
  claim every at, count in result {
    count.value() == @nodes[id].branches[..at].sum(branch => @value_of(branch))
  }

  @before[id]
}

// A node's models are those of its branches.
pub proof fn Diagram.branches_add_up(self, id: NodeId) {
  require Int(id) < @nodes.size
  claim @value_of([id]) == @nodes[id].branches.sum(branch => @value_of(branch))
}

pub spec fn Diagram.value_of(self, independent: [NodeId]) -> Int {
  claim result >= 0

  value_of(independent, values(@counts.items))
}
