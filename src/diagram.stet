// All the models of a tree, as a graph with one node for each group of choices that a path can
// leave pending. It's usually about as large as the tree, however many models there are.

import big { Nat }
import graph
import ./expansion { Expansion, SiteId, expand }
import ./pending { Group, Pool }
import ./tree { Mistake, Tree }

pub type Diagram {
  pub readonly expansion: Expansion,
  pub readonly nodes: List<Node>,
  pub readonly roots: List<NodeId>,
  pub readonly bottom_up: List<NodeId>,  // every node, after all those that it leads to
  counts: SideTable<NodeId, Nat>,        // of each node's models
}

pub type NodeId = index of Diagram.nodes

// The choice at `site` is made, and each alternative leads to some independent nodes.
pub data Node { site: SiteId, branches: List<List<NodeId>> }

// Numbers each group when it's first seen, and keeps it until its node has been built.
type Frontier { ids: Map<Group, NodeId> = Map(), waiting: Deque<Group> = Deque() }

fn Frontier.id_of(edit self, group: Group) -> NodeId {
  if @ids.get(group) is some(id) { return id }

  id = NodeId(@ids.size)
  @ids[group] = id
  @waiting.push_back(group)
  id
}

pub fn Diagram.new(tree: Tree) -> Diagram {
  expansion = expand(tree)
  var pool = Pool(expansion), frontier = Frontier {}, nodes = List<Node>()
  roots = pool.start().map(group => frontier.id_of(group))
  while frontier.waiting.pop_front() is some(group) {
    site = pool.first_site(group)
    branches = List.filled_by(expansion.sites[site].alternatives.size, position => {
      pool.after(group, position).map(rest => frontier.id_of(rest))
    })

    nodes.push(Node { site, branches })
  }

  check_choices_apply(expansion, nodes)
  bottom_up = sort_bottom_up(nodes)
  var counts = SideTable<NodeId, Nat>.filled(nodes, Nat.zero())
  for id in bottom_up {
    for branch in nodes[Int(id)].branches { counts[id] = counts[id].add(product(counts, branch)) }
  }

  Diagram { expansion, nodes, roots, bottom_up, counts }
}

// A choice in a subtree only has to apply in one of the places where that's used.
fn check_choices_apply(expansion: Expansion, nodes: [Node]) {
  applied = Set.of(nodes.map(node => expansion.sites[node.site].origin.offset))
  idle = expansion.sites.filter(site => not applied.has(site.origin.offset))
  if idle.min_by(site => site.origin.offset) is some(site) {
    message = "{site.name} never applies, since no path to it meets its condition"
    fail Mistake { offset: site.origin.offset, message }
  }
}

fn sort_bottom_up(nodes: [Node]) -> List<NodeId> {
  edges = nodes.map(node => node.branches.flat_map(branch => branch.map(id => Int(id))))
  order = graph.Graph.of_lists(edges).reverse_toposort() catch _ {
    panic("each step leaves fewer choices, so there's no cycle")
  }

  order.map(id => NodeId(id))
}

fn product(counts: SideTable<NodeId, Nat>, independent: [NodeId]) -> Nat {
  var product = Nat.from_u64(1)
  for id in independent { product = product.mul(counts[id]) }
  product
}

// Returns the number of complete models.
pub fn Diagram.count(self) -> Nat { @count_of(@roots) }

pub fn Diagram.count_of(self, independent: [NodeId]) -> Nat { product(@counts, independent) }
