// Why the counts of a row's groups multiply.

part of grouping

spec fn are_indexed(shapes: [Shape], open: Map<Text, Size>, asked: Set<Text>) -> Bool {
  every at, shape in shapes {
    every pick: Pick {
      if shape.offers(pick) and asked.has(pick.choice) {
        open.get(pick.choice) is some(found) and found == at
      }
    }
  }
}

spec fn are_linked(shapes: [Shape], links: graph.UnionFind) -> Bool {
  every j in 0..shapes.size {
    every i in 0..j {
      if meaning.feeds(shapes[i], shapes[j]) {
        links.smallest_in_set(i) == links.smallest_in_set(j)
      }
    }
  }
}

spec fn only_merged(before: graph.UnionFind, after: graph.UnionFind) -> Bool {
  every i: Size {
    every j: Size {
      if before.smallest_in_set(i) == before.smallest_in_set(j) {
        after.smallest_in_set(i) == after.smallest_in_set(j)
      }
    }
  }
}

spec fn is_linked(
  links: graph.UnionFind,
  open: Map<Text, Size>,
  pick: Pick,
  position: Int,
) -> Bool {
  if open.get(pick.choice) is some(earlier) {
    links.smallest_in_set(earlier) == links.smallest_in_set(position)
  }
}

spec fn members_of(shapes: [Shape], labels: [Size]) -> [Member] {
  range_list(0, shapes.size)
    .map(at => Member { shape: shape_at(shapes, at), group: labels.get(at) else 0 })
}

spec fn counts_of(shapes: [Shape], groups: [Group]) -> [Int] {
  groups.map(group => model_count(row_of(shapes, group), SpecSet<Pick>()))
}

proof fn one_more_member(members: [Member], at: Int) {
  require 0 <= at < members.size
  claim every label in 0..members.size {
    in_groups(members[..at + 1], label, label + 1)
      == if members[at].group == label {
        in_groups(members[..at], label, label + 1) + [members[at].shape]
      } else {
        in_groups(members[..at], label, label + 1)
      }
  }
}

proof fn all_are_in_groups(members: [Member], count: Int) {
  require every member in members { 0 <= member.group < count }
  claim in_groups(members, 0, count) == members.map(member => member.shape)
}

proof fn groups_multiply(shapes: [Shape], groups: [Group], members: [Member], count: Int) {
  require 0 <= count <= groups.size and meaning.are_independent(members)
  require every label, group in groups {
    row_of(shapes, group) == in_groups(members, label, label + 1)
  }

  claim product(counts_of(shapes, groups[..count]))
    == model_count(in_groups(members, 0, count), SpecSet<Pick>())
  decreases count

  if count == 0 { return }

  groups_multiply(shapes, groups, members, count - 1)
  meaning.counts_multiply(members, 0, count - 1, count, SpecSet<Pick>())
  prove counts_of(shapes, groups[..count])[..count - 1] == counts_of(shapes, groups[..count - 1])
}

proof fn empty_groups_count_once(shapes: [Shape], groups: [Group]) {
  claim product(counts_of(shapes, groups.filter(group => not group.is_empty())))
    == product(counts_of(shapes, groups))
}
