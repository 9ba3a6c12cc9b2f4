// How the nodes' counts follow from their groups'.

part of diagram

spec fn values(counts: [Nat]) -> [Int] { counts.map(count => count.value()) }

// The count of some independent nodes, given that of every node.
spec fn value_of(ids: [NodeId], counts: [Int]) -> Int {
  meaning.product(ids.map(id => counts.get(Int(id)) else 0))
}

spec fn are_within(ids: [NodeId], counts: [Int]) -> Bool {
  every id in ids { Int(id) < counts.size }
}

spec fn stands_for(ids: [NodeId], counts: [Int], count: Int) -> Bool {
  are_within(ids, counts) and value_of(ids, counts) == count
}

// The count at `at` is the sum of the node's branches'.
spec fn adds_up(node: Node, counts: [Int], at: Int) -> Bool {
  0 <= at < counts.size
    and counts[at] == node.branches.sum(branch => value_of(branch, counts))
    and every branch in node.branches { are_within(branch, counts) }
}

spec fn are_running_totals(totals: [Total], branches: [List<NodeId>], counts: [Int]) -> Bool {
  totals.size == branches.size and every at, total in totals {
    total.value() == branches[..at].sum(branch => value_of(branch, counts))
  }
}

spec fn Frontier.counts(self) -> [Int] { @ids.keys().map(group => @pool.count(group)) }

spec fn Frontier.grew_from(self, before: Frontier) -> Bool {
  @pool.grew_from(before.pool) and before.counts().is_prefix_of(@counts())
}

proof fn value_is_kept(before: [Int], after: [Int], ids: [NodeId]) {
  require before.is_prefix_of(after) and are_within(ids, before)
  claim stands_for(ids, after, value_of(ids, before))
}

proof fn sums_are_kept(before: [Int], after: [Int], nodes: [Node]) {
  require before.is_prefix_of(after) and every at, node in nodes { adds_up(node, before, at) }
  claim every at, node in nodes { adds_up(node, after, at) }
}

proof fn one_more_factor(ids: [NodeId], counts: [Int]) {
  require ids.size > 0
  claim value_of(ids, counts)
    == value_of(ids[..ids.size - 1], counts) * (counts.get(Int(ids[ids.size - 1])) else 0)
}

proof fn values_multiply(a: [NodeId], b: [NodeId], counts: [Int]) {
  claim value_of(a + b, counts) == value_of(a, counts) * value_of(b, counts)

  if b.size > 0 {
    values_multiply(a, b[..b.size - 1], counts)
    one_more_factor(b, counts)
  }
}

spec fn Frontier.are_later(self, later: Map<Size, List<NodeId>>, group: Group) -> Bool {
  every leader, ids in later {
    stands_for(ids, @counts(), @pool.count_after(group, leader, :later))
  }
}

proof fn later_are_kept(
  before: Frontier,
  after: Frontier,
  later: Map<Size, List<NodeId>>,
  group: Group,
) {
  require after.grew_from(before) and before.pool.has(group) and before.are_later(later, group)
  claim after.pool.has(group) and after.are_later(later, group)
  claim every leader: Int {
    after.pool.count_after(group, leader, :later) == before.pool.count_after(group, leader, :later)
  }

  pending.scopes_are_kept(before.pool, after.pool, group)
}

spec data Expected { counts: List<Int> }

spec fn are_right_so_far(counts: [Nat], expected: [Int]) -> Bool {
  counts.size == expected.size
    and every at, count in counts { count.value() == 0 or count.value() == expected[at] }
}

proof fn nonzero_is_right(counts: [Nat], expected: [Int], ids: [NodeId]) {
  require are_right_so_far(counts, expected) and value_of(ids, values(counts)) != 0
  claim value_of(ids, values(counts)) == value_of(ids, expected)

  if ids.size > 0 {
    one_more_factor(ids, values(counts))
    nonzero_is_right(counts, expected, ids[..ids.size - 1])
  }
}
