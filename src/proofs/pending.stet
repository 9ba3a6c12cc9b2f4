// What the pool's entries stand for, and why that survives its growing and regrouping.

part of pending

pub spec fn row_of(shapes: [Shape], ids: [PendingId]) -> [Shape] {
  ids.map(id => shape_at(shapes, Int(id)))
}

pub spec fn are_within(ids: [PendingId], shapes: [Shape]) -> Bool {
  every id in ids { Int(id) < shapes.size }
}

spec fn just(taken: Pick?) -> SpecSet<Pick> {
  if taken is some(pick) { SpecSet<Pick>().with_key(pick) } else { SpecSet<Pick>() }
}

spec fn is_covered(condition: Condition, asked: Set<Text>) -> Bool {
  every pick: Pick {
    if condition.asks(pick) { asked.has(pick.choice) }
  }
}

spec fn is_well_formed(pending: Pending, expansion: Expansion, shapes: [Shape]) -> Bool {
  Int(pending.site) < expansion.sites.size
    and pending.bodies.size == expansion.sites[pending.site].alternatives.size
    and every body in pending.bodies { are_within(body, shapes) }
}

spec fn Pending.shape(self, expansion: Expansion, shapes: [Shape]) -> Shape {
  require Int(@site) < expansion.sites.size

  meaning.shape_of(expansion.sites[@site], @condition, @bodies.map(body => row_of(shapes, body)))
}

spec fn is_made_of(shape: Shape, pending: Pending, expansion: Expansion, shapes: [Shape]) -> Bool {
  is_well_formed(pending, expansion, shapes) and shape == pending.shape(expansion, shapes)
}

// An entry's lists leave out nothing that could tie it to another.
pub spec fn Entry.describes(self, shape: Shape, asked: Set<Text>) -> Bool {
  (every pick in @asks { asked.has(pick.choice) and not @answers.has(pick.choice) })
    and is_summary(shape, @asks, @answers, asked)
}

spec fn is_summary(shape: Shape, asks: [Pick], answers: [Text], asked: Set<Text>) -> Bool {
  (every pick: Pick {
    if shape.asks(pick) {
      asked.has(pick.choice) and (asks.has(pick) or answers.has(pick.choice))
    }
  })
    and every pick: Pick {
      if shape.offers(pick) and asked.has(pick.choice) { answers.has(pick.choice) }
    }
}

spec fn is_start(
  asks: Set<Pick>,
  answers: Set<Text>,
  condition: Condition,
  name: Text,
  asked: Set<Text>,
) -> Bool {
  (every pick in asks { asked.has(pick.choice) })
    and (every pick: Pick {
      if condition.asks(pick) { asks.has(pick) }
    })
    and (answers.has(name) or not asked.has(name))
}

spec fn includes(asks: Set<Pick>, answers: Set<Text>, entry: Entry) -> Bool {
  (every pick in entry.asks { asks.has(pick) })
    and every name in entry.answers { answers.has(name) }
}

proof fn gathered_all(pool: Pool, pending: Pending, asks: Set<Pick>, answers: Set<Text>) {
  require is_well_formed(pending, pool.expansion, pool.shapes)
  require is_start(
    asks,
    answers,
    pending.condition,
    pool.expansion.sites[pending.site].name,
    pool.asked,
  )
  require every body in pending.bodies {
    every id in body { includes(asks, answers, pool.entries[id]) }
  }

  claim is_summary(
    pending.shape(pool.expansion, pool.shapes),
    asks.keys(),
    answers.keys(),
    pool.asked,
  )

  prove every at, arm in pending.shape(pool.expansion, pool.shapes).arms {
    every k, nested in arm.body { is_summary(nested, asks.keys(), answers.keys(), pool.asked) }
  } by {
    prove nested == pool.shapes[Int(pending.bodies[at][k])]
  }
}

proof fn row_is_kept(before: [Shape], after: [Shape], row: [PendingId]) {
  require before.is_prefix_of(after) and are_within(row, before)
  claim row_of(after, row) == row_of(before, row) and are_within(row, after)
}

pub proof fn counts_are_kept(before: Pool, after: Pool, groups: [Group]) {
  require after.grew_from(before) and every group in groups { before.has(group) }
  claim groups.map(group => after.count(group)) == groups.map(group => before.count(group))
}

pub proof fn scopes_are_kept(before: Pool, after: Pool, group: Group) {
  require after.grew_from(before) and before.has(group)
  claim after.has(group) and every position: Int {
    every scope: Scope {
      after.count_after(group, position, scope) == before.count_after(group, position, scope)
    }
  }

  row_is_kept(before.shapes, after.shapes, group)
}

proof fn shapes_are_kept(before: [Shape], after: [Shape], expansion: Expansion) {
  require before.is_prefix_of(after)
  claim every pending: Pending {
    if is_well_formed(pending, expansion, before) {
      is_made_of(pending.shape(expansion, before), pending, expansion, after)
    }
  }
}

spec fn is_lookup(found: [PendingId], by_site: [PendingId], sites: [SiteId]) -> Bool {
  found.size == sites.size and every at, site in sites { by_site.get(Int(site)) == found[at] }
}

proof fn one_more_site(
  shapes: [Shape],
  by_site: [PendingId],
  sites: [expansion.Site],
  bodies: [List<PendingId>],
) {
  require by_site.size < sites.size and bodies.size == sites[by_site.size].bodies.size
  require are_within(by_site, shapes)
    and row_of(shapes, by_site) == written_out(sites[..by_site.size])
  require every at, body in bodies { is_lookup(body, by_site, sites[by_site.size].bodies[at]) }
  claim every body in bodies { are_within(body, shapes) }
  claim written_out(sites[..by_site.size + 1])
    == row_of(shapes, by_site) + [
      meaning.shape_of(
        sites[by_site.size],
        sites[by_site.size].condition,
        bodies.map(body => row_of(shapes, body)),
      ),
    ]

  site = sites[by_site.size]
  before = row_of(shapes, by_site)
  prove every at, body in bodies {
    row_of(shapes, body) == meaning.row_of(before, site.bodies[at])
  }
}

proof fn count_by_first_choice(pool: Pool, group: [PendingId]) {
  require group.size > 0 and pool.has(group)
  require pool.shapes[Int(group[0])].condition == :all_of([])
  claim pool.count(group) == range_list(0, pool.shapes[Int(group[0])].arms.size)
    .sum(at => pool.count_after(group, at, :whole))
}

spec fn left_of(shapes: [Shape], settled: PendingId?) -> [Shape] {
  if settled is some(id) { [shape_at(shapes, Int(id))] } else { [] }
}

spec fn is_settled(
  shapes: [Shape],
  id: PendingId,
  settled: PendingId?,
  known: Map<Pick, Bool>,
) -> Bool {
  Int(id) < shapes.size
    and (if settled is some(left) { Int(left) < shapes.size })
    and count_alike([shapes[Int(id)]], left_of(shapes, settled), known)
}

spec fn are_settled(
  shapes: [Shape],
  done: Map<PendingId, PendingId?>,
  known: Map<Pick, Bool>,
) -> Bool {
  every id, settled in done { is_settled(shapes, id, settled, known) }
}

proof fn settled_in_row(
  kept: [Shape],
  whole: [Shape],
  at: Int,
  left: [Shape],
  known: Map<Pick, Bool>,
  taken: SpecSet<Pick>,
) {
  require 0 <= at < whole.size and count_alike([whole[at]], left, known)
  require condition.agrees(known, taken) and every shape in kept { leaves_alone(shape, known) }
  claim model_count(kept + left + whole[at + 1..], taken) == model_count(kept + whole[at..], taken)

  meaning.alike_after(kept, [whole[at]], left, known, Sequel { rest: whole[at + 1..], taken })
}
