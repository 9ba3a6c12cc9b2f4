// What's left of a tree partway down a path: a row of choices, whose conditions have had the
// answers so far filled in. Two paths that leave the same row have the same futures, so they're
// counted once.
//
// This file has the pool of those choices. grouping.stet splits a row into independent groups, and
// leaders.stet finds the alternatives that leave the same later choices.

part leaders, proofs/leaders, proofs/pending

import ./budget { Budget, name_price, pick_price, rewritten_price }
import ./condition { Condition, Pick }
import ./expansion { Expansion, Site, SiteId }
import ./grouping { Grouping }
import ./kinds { Kinds }
import ./meaning {
  Member, Sequel, Shape, count_alike, in_groups, leaves_alone, model_count, product, shape_at,
  written_out,
}

// Equal choices have equal ids, which makes rows quick to compare.
pub type PendingId = index of Pool.entries

// Pending choices in the order that they're written, of which the first applies for certain. No
// condition in a group asks about a choice in another, so the counts of groups multiply.
pub type Group = List<PendingId>

data Pending { site: SiteId, condition: Condition, bodies: List<List<PendingId>> }

// A choice that `is_written` has had no answer filled in, so it would be there without any
// condition.
pub type Entry {
  pending: Pending,
  is_written: Bool,
  pub readonly asks: List<Pick>,  // what the conditions in or under it ask about choices outside it
  pub readonly answers: List<Text>,  // the choices in or under it that some condition asks about
}

pub type Pool {
  expansion: read Expansion,
  asked: Set<Text>,  // the choices that any condition asks about
  entries: List<Entry> = [],
  ids: Map<Pending, PendingId> = Map(),
  shapes: ProofOnly<List<Shape>> = proof_only([]),  // what each entry stands for
}
  claim @shapes.size == @entries.size
  claim every site in @expansion.sites { is_covered(site.condition, @asked) }
  claim every at, entry in @entries { is_made_of(@shapes[at], entry.pending, @expansion, @shapes) }
  claim every at, entry in @entries { entry.describes(@shapes[at], @asked) }
  claim every pending, id in @ids { Int(id) < @entries.size and @entries[id].pending == pending }

// How many models a group has, by following every path.
pub spec fn Pool.count(self, group: [PendingId]) -> Int {
  model_count(row_of(@shapes, group), SpecSet<Pick>())
}

// Of the choices that follow an alternative: all, those that are nested under it, or the later
// ones.
pub type Scope = whole | nested | later

// How many models the choices in `scope` have, after the alternative at `position` of a group's
// first choice.
pub spec fn Pool.count_after(self, group: [PendingId], position: Int, scope: Scope) -> Int {
  row = row_of(@shapes, group)
  first = row.first() else return 0
  arm = first.arms.get(position) else return 0
  taken = SpecSet<Pick>().with_key(arm.pick)
  match scope {
    :whole => model_count(arm.body + row[1..], taken)
    :nested => model_count(arm.body, taken)
    :later => model_count(row[1..], taken)
  }
}

pub spec fn Pool.joint_count(self, groups: [Group]) -> Int {
  product(groups.map(group => @count(group)))
}

pub spec fn Pool.has(self, row: [PendingId]) -> Bool { are_within(row, @shapes) }

// A pool only grows, so an id keeps its meaning.
pub spec fn Pool.grew_from(self, before: Pool) -> Bool {
  identical(@expansion, before.expansion)
    and identical(@asked, before.asked)
    and before.shapes.is_prefix_of(@shapes)
}

pub spec fn Pool.tree(self) -> Expansion { @expansion }

pub fn Pool.new(expansion: Expansion) -> Pool {
  claim identical(result.tree(), expansion)

  picks = expansion.sites.flat_map(site => site.condition.picks())
  Pool { expansion, asked: Set.of(picks.map(pick => pick.choice)) }
}

// Returns the groups of the whole tree, before any choice is made.
pub fn Pool.start(edit self, edit budget: Budget) -> List<Group> {
  claim if succeeds {
    @grew_from(old self) and every group in result { @has(group) }
  }

  claim if succeeds { @joint_count(result) == meaning.tree_count(@tree()) }

  var by_site = List<PendingId>()
  for site: SiteId, written in @expansion.sites {
    invariant @grew_from(old self) and @has(by_site) and by_site.size == Int(site)

    // Before any answer is known, an entry stands for its site as it's written.
    invariant row_of(@shapes, by_site) == written_out(@expansion.sites[..Int(site)])

    bodies = written.bodies.map(body => looked_up(by_site, body))
    proof one_more_site(@shapes, by_site, @expansion.sites, bodies)
    id = @intern(
      Pending { site, condition: written.condition, bodies },
      is_written: true,
      budget: edit budget,
    )
    by_site.push(id)
  }

  top = looked_up(by_site, @expansion.top)
  prove row_of(@shapes, top) == meaning.row_of(written_out(@expansion.sites), @expansion.top)
  @regroup(top, none, edit budget)
}

fn looked_up(by_site: [PendingId], sites: [SiteId]) -> List<PendingId> {
  claim is_lookup(result, by_site, sites)

  sites.map(site => by_site[Int(site)])
}

pub fn Pool.alternatives_at(self, site: SiteId) -> Size { @expansion.sites[site].alternatives.size }

// Returns a choice that conditions have put in this group, or none if it's just one choice as it's
// written.
pub fn Pool.tied_site(self, group: Group) -> read Site? {
  if group is [only] and @entries[only].is_written { return none }
  @expansion.sites[@entries[group[0]].pending.site]
}

pub fn Pool.first_site(self, group: Group) -> SiteId {
  proved require @has(group)
  claim Int(result) < @tree().sites.size
  claim @count(group) == range_list(0, @tree().sites[result].alternatives.size)
    .sum(at => @count_after(group, at, :whole))

  first = @entries[group[0]].pending
  if not first.condition.is_constant(true) { panic("no condition looks ahead") }
  proof count_by_first_choice(self, group)
  first.site
}

// Returns what's left of the choices in `scope`, once a group's first choice has taken the
// alternative at `position`.
pub fn Pool.after(
  edit self,
  group: Group,
  position: Size,
  scope: Scope,
  edit budget: Budget,
) -> List<Group> {
  proved require @has(group)
  claim if succeeds {
    @grew_from(old self) and every rest in result { @has(rest) }
  }

  claim if succeeds {
    @joint_count(result) == (old self).count_after(group, position, scope)
  }

  first = @entries[group[0]].pending
  body = first.bodies[position]
  row: List<PendingId> = match scope {
    :whole => body + group[1..]
    :nested => body
    :later => group[1..]
  }

  prove row_of(@shapes, body) == @shapes[Int(group[0])].arms[position].body
  prove row_of(@shapes, group[1..]) == row_of(@shapes, group)[1..]
  prove row_of(@shapes, body + group[1..]) == row_of(@shapes, body) + row_of(@shapes, group)[1..]
  @regroup(row, @expansion.sites[first.site].pick(position), edit budget)
}

// Fills in what's now known, drops the choices that can't apply, and groups the others.
fn Pool.regroup(edit self, row: [PendingId], taken: Pick?, edit budget: Budget) -> List<Group> {
  proved require @has(row)
  claim if succeeds {
    @grew_from(old self) and every group in result { @has(group) }
  }

  claim if succeeds {
    @joint_count(result) == model_count(row_of(old @shapes, row), just(taken))
  }

  spec whole = row_of(@shapes, row)
  var kept = Grouping(proof_only(@asked))
  for at, id in row {
    invariant model_count(kept.shapes + whole[at..], just(taken)) == model_count(whole, just(taken))
    invariant if taken is some(pick) {
      every shape in kept.shapes { not shape.asks(pick) }
    }

    known = kept.known(@entries[id].asks, taken)
    var done = Map<PendingId, PendingId?>()
    prove whole[at] == @shapes[Int(id)]
    settled = @settle(id, known, edit done, edit budget)
    proof settled_in_row(kept.shapes, whole, at, left_of(@shapes, settled), known, just(taken))
    if settled is some(left) {
      if taken is some(pick) and @entries[left].mentions(pick) { panic("no name is chosen twice") }
      kept.add(left, @entries[left], proof_only(@shapes[Int(left)]))
    }
  }

  proof meaning.only_what_is_asked_matters(kept.shapes, just(taken), SpecSet<Pick>())
  prove kept.shapes + whole[row.size..] == kept.shapes
  kept.groups(proof_only(@shapes))
}

fn Entry.mentions(self, pick: Pick) -> Bool { @asks.has(pick) or @answers.has(pick.choice) }

// Returns a choice with `known` filled in, or none if it can't apply. `done` has the results so
// far, since many branches may lead to one nested choice.
fn Pool.settle(
  edit self,
  id: PendingId,
  known: Map<Pick, Bool>,
  edit done: Map<PendingId, PendingId?>,
  edit budget: Budget,
) -> PendingId? {
  proved require Int(id) < @shapes.size and leaves_alone(@shapes[Int(id)], known)
  proved require are_settled(@shapes, done, known)
  claim if succeeds { @grew_from(old self) and are_settled(@shapes, done, known) }
  claim if succeeds { is_settled(@shapes, id, result, known) }

  if not @entries[id].asks.any(pick => known.has(pick)) { return id }

  if done.get(id) is some(settled) { return settled }

  spec shape = @shapes[Int(id)]
  pending = @entries[id].pending
  condition = pending.condition.given(known)
  if condition.is_constant(false) {
    proof meaning.alike_if_dropped(shape, known)
    return none
  }

  prove is_covered(condition, @asked)
  var bodies = List<List<PendingId>>()
  for at, body in pending.bodies {
    invariant @grew_from(old self) and are_settled(@shapes, done, known) and bodies.size == at
    invariant every k, left in bodies {
      @has(left) and count_alike(shape.arms[k].body, row_of(@shapes, left), known)
    }

    proof row_is_kept(old @shapes, @shapes, body)
    prove row_of(@shapes, body) == shape.arms[at].body
    left = @settle_row(body, known, edit done, edit budget)
    bodies.push(left)
  }

  settled = @intern(
    Pending { site: pending.site, condition, bodies },
    is_written: false,
    budget: edit budget,
  )
  proof meaning.alike_by_parts(shape, @shapes[Int(settled)], known)
  done[id] = settled
  settled
}

fn Pool.settle_row(
  edit self,
  row: [PendingId],
  known: Map<Pick, Bool>,
  edit done: Map<PendingId, PendingId?>,
  edit budget: Budget,
) -> List<PendingId> {
  proved require @has(row) and every shape in row_of(@shapes, row) { leaves_alone(shape, known) }
  proved require are_settled(@shapes, done, known)
  claim if succeeds {
    @grew_from(old self) and are_settled(@shapes, done, known) and @has(result)
  }

  claim if succeeds {
    count_alike(row_of(old @shapes, row), row_of(@shapes, result), known)
  }

  spec whole = row_of(@shapes, row)
  var kept = List<PendingId>()
  for at, id in row {
    invariant @grew_from(old self) and are_settled(@shapes, done, known) and @has(kept)
    invariant count_alike(whole[..at], row_of(@shapes, kept), known)

    prove whole[at] == @shapes[Int(id)]
    settled = @settle(id, known, edit done, edit budget)
    proof meaning.alike_joined(
      whole[..at],
      row_of(@shapes, kept),
      [whole[at]],
      left_of(@shapes, settled),
      known,
    )
    spec grown = row_of(@shapes, kept) + left_of(@shapes, settled)
    if settled is some(left) { kept.push(left) }
    prove whole[..at + 1] == whole[..at] + [whole[at]] and row_of(@shapes, kept) == grown
  }

  kept
}

fn Pool.intern(
  edit self,
  take pending: Pending,
  is_written: Bool,
  edit budget: Budget,
) -> PendingId {
  proved require is_well_formed(pending, @expansion, @shapes)
    and is_covered(pending.condition, @asked)
  claim if succeeds { @grew_from(old self) and Int(result) < @shapes.size }
  claim if succeeds {
    @shapes[Int(result)] == pending.shape(@expansion, old @shapes)
  }

  if @ids.get(pending) is some(id) { return id }

  spec shape = pending.shape(@expansion, @shapes)
  entry = @entry(pending, is_written)
  budget.spend(:pending, entry.price(), @expansion.sites[pending.site])
  proof shapes_are_kept(@shapes, @shapes + [shape], @expansion)
  @entries.push(entry)
  @shapes = proof_only(@shapes + [shape])
  id = PendingId.at(@entries, @entries.size - 1)
  @ids[pending] = id
  id
}

fn Entry.price(self) -> Int {
  ties = @asks.sum(pick => pick_price(pick)) + @answers.sum(name => name_price(name))
  if @is_written { return ties }

  nested = @pending.bodies.sum(body => body.size)
  ties + rewritten_price(@pending.condition, @pending.bodies.size, nested)
}

fn Pool.entry(self, pending: Pending, is_written: Bool) -> Entry {
  proved require is_well_formed(pending, @expansion, @shapes)
    and is_covered(pending.condition, @asked)
  claim result.pending == pending and result.describes(pending.shape(@expansion, @shapes), @asked)

  name = @expansion.sites[pending.site].name
  var asks = Set.of(pending.condition.picks()), answers = Set<Text>()
  if @asked.has(name) { answers.add(name) }
  for at, body in pending.bodies {
    invariant is_start(asks, answers, pending.condition, name, @asked)
    invariant every done in pending.bodies[..at] {
      every id in done { includes(asks, answers, @entries[id]) }
    }

    for k, nested in body {
      invariant is_start(asks, answers, pending.condition, name, @asked)
      invariant every done in pending.bodies[..at] {
        every id in done { includes(asks, answers, @entries[id]) }
      }

      invariant every id in body[..k] { includes(asks, answers, @entries[id]) }

      asks.extend(@entries[nested].asks)
      answers.extend(@entries[nested].answers)
    }
  }

  proof gathered_all(self, pending, asks, answers)
  outside = asks.filter(pick => not answers.has(pick.choice))
  Entry { pending, is_written, asks: outside.keys(), answers: answers.keys() }
}
