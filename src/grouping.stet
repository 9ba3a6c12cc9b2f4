// Splits a row of pending choices into groups that no condition ties together.

part proofs/grouping

import graph
import ./condition { Pick }
import ./meaning { Member, Shape, in_groups, model_count, product, shape_at }
import ./pending { Entry, Group, PendingId, are_within, row_of }

// The choices of a row so far, and which of them depend on each other.
pub type Grouping {
  pub readonly ids: List<PendingId> = [],
  links: graph.UnionFind = graph.UnionFind.new(),
  open: Map<Text, Size> = Map(),  // where in `ids` each choice may yet be made
  pub readonly shapes: ProofOnly<List<Shape>> = proof_only([]),
  pub readonly asked: ProofOnly<Set<Text>>,
}
  claim @shapes.size == @ids.size
  claim are_indexed(@shapes, @open, @asked)
  claim are_linked(@shapes, @links)

pub fn Grouping.new(asked: ProofOnly<Set<Text>>) -> Grouping {
  claim result.ids.size == 0 and identical(result.asked, asked)

  Grouping { asked }
}

// Returns the answers to those of `asks` that the choices so far can't change. A choice that none
// of them can make was either just made, or skipped.
pub fn Grouping.known(self, asks: [Pick], taken: Pick?) -> Map<Pick, Bool> {
  claim every pick, is_taken in result {
    asks.has(pick) and not @open.has(pick.choice) and is_taken == (taken == pick)
  }

  var known = Map<Pick, Bool>()
  for pick in asks {
    if not @open.has(pick.choice) { known[pick] = taken == pick }
  }

  known
}

// Adds the row's next choice, which `entry` describes.
pub fn Grouping.add(edit self, id: PendingId, entry: Entry, shape: ProofOnly<Shape>) {
  proved require entry.describes(shape, @asked)
  claim @ids == old @ids + [id]
    and @shapes == old @shapes + [shape]
    and identical(@asked, old @asked)

  position = @ids.size
  link_to_earlier(edit @links, position, entry.asks, @open)
  add_open(edit @open, entry.answers, position)
  @ids.push(id)
  @shapes = proof_only(@shapes + [shape])
}

fn link_to_earlier(
  edit links: graph.UnionFind,
  position: Size,
  asks: [Pick],
  open: Map<Text, Size>,
) {
  claim only_merged(old links, links)
  claim every pick in asks { is_linked(links, open, pick, position) }

  for pick in asks {
    if open.get(pick.choice) is some(earlier) { _ = links.union(earlier, position) }
  }
}

fn add_open(edit open: Map<Text, Size>, names: [Text], position: Size) {
  claim every name in names { not (old open).has(name) and open.get(name) == position }
  claim every name, earlier in old open { open.get(name) == earlier }

  for name in names {
    if open.has(name) { panic("no name is chosen twice") }
    open[name] = position
  }
}

// Returns the groups in the order of their first choices.
pub fn Grouping.groups(take self, pool: ProofOnly<List<Shape>>) -> List<Group> {
  proved require are_within(@ids, pool) and @shapes == row_of(pool, @ids)
  claim every group in result { are_within(group, pool) }
  claim product(counts_of(pool, result)) == model_count(@shapes, SpecSet<Pick>())

  labels = @links.labels(@ids.size)
  spec members = members_of(@shapes, labels)
  var groups = List.filled(@ids.size, Group())
  for at, id in @ids {
    invariant groups.size == @ids.size
    invariant every label, group in groups {
      are_within(group, pool) and row_of(pool, group) == in_groups(members[..at], label, label + 1)
    }

    proof one_more_member(members, at)
    groups[labels[at]].push(id)
  }

  proof groups_multiply(pool, groups, members, groups.size)
  proof all_are_in_groups(members, groups.size)
  prove members[..members.size] == members and members.map(member => member.shape) == @shapes
  prove groups[..groups.size] == groups
  proof empty_groups_count_once(pool, groups)
  groups.retain(group => not group.is_empty())
  groups
}
