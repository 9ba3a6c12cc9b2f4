// What's left of a tree partway down a path: a row of choices, whose conditions have had the
// answers so far filled in. Two paths that leave the same row have the same futures, so they're
// counted once.

import graph
import ./condition { Condition, Pick }
import ./expansion { Expansion, SiteId }

// Equal choices have equal ids, which makes rows quick to compare.
pub type PendingId = index of Pool.entries

// Pending choices in the order that they're written, of which the first applies for certain. No
// condition in a group asks about a choice in another, so the counts of groups multiply.
pub type Group = List<PendingId>

data Pending { site: SiteId, condition: Condition, bodies: List<List<PendingId>> }

type Entry {
  pending: Pending,
  asks: List<Pick>,     // what the conditions in or under it ask about choices outside it
  answers: List<Text>,  // the choices in or under it that some condition asks about
}

pub type Pool {
  expansion: read Expansion,
  asked: Set<Text>,  // the choices that any condition asks about
  entries: List<Entry> = [],
  ids: Map<Pending, PendingId> = Map(),
}

pub fn Pool.new(expansion: Expansion) -> Pool {
  picks = expansion.sites.flat_map(site => site.condition.picks())
  Pool { expansion, asked: Set.of(picks.map(pick => pick.choice)) }
}

// Returns the groups of the whole tree, before any choice is made.
pub fn Pool.start(edit self) -> List<Group> {
  var by_site = SideTable<SiteId, PendingId>()
  for site: SiteId, written in @expansion.sites {
    bodies = written.bodies.map(body => body.map(nested => by_site[nested]))
    by_site.push(@intern(Pending { site, condition: written.condition, bodies }))
  }

  @regroup(@expansion.top.map(site => by_site[site]), none)
}

pub fn Pool.first_site(self, group: Group) -> SiteId { @entries[group[0]].pending.site }

// Returns what's left of a group once its first choice has taken the alternative at `position`.
pub fn Pool.after(edit self, group: Group, position: Size) -> List<Group> {
  first = @entries[group[0]].pending
  @regroup(first.bodies[position] + group[1..], @expansion.sites[first.site].pick(position))
}

// Fills in what's now known, drops the choices that can't apply, and groups the others.
fn Pool.regroup(edit self, row: [PendingId], taken: Pick?) -> List<Group> {
  var kept = List<PendingId>(), links = graph.UnionFind.new()
  var open = Map<Text, Size>()  // where in `kept` each choice may yet be made
  for id in row {
    // A choice that nothing earlier can make was either just made, or skipped.
    var known = Map<Pick, Bool>(), done = Map<PendingId, PendingId?>()
    for pick in @entries[id].asks {
      if not open.has(pick.choice) { known[pick] = taken == pick }
    }

    settled = @settle(id, known, edit done) else continue
    for pick in @entries[settled].asks {
      if open.get(pick.choice) is some(earlier) { _ = links.union(earlier, kept.size) }
    }

    for name in @entries[settled].answers { open[name] = kept.size }
    kept.push(settled)
  }

  var groups = Map<Size, Group>()
  for at, id in kept { groups.get_or_insert(links.find(at), []).push(id) }
  groups.values()
}

// Returns a choice with `known` filled in, or none if it can't apply. `done` has the results so
// far, since many branches may lead to one nested choice.
fn Pool.settle(
  edit self,
  id: PendingId,
  known: Map<Pick, Bool>,
  edit done: Map<PendingId, PendingId?>,
) -> PendingId? {
  if not @entries[id].asks.any(pick => known.has(pick)) { return id }
  if done.get(id) is some(settled) { return settled }

  pending = @entries[id].pending
  condition = pending.condition.given(known)
  if condition.is_constant(false) { return none }

  bodies = pending.bodies.map(body => body.filter_map(nested => @settle(nested, known, edit done)))
  settled = @intern(Pending { site: pending.site, condition, bodies })
  done[id] = settled
  settled
}

fn Pool.intern(edit self, take pending: Pending) -> PendingId {
  if @ids.get(pending) is some(id) { return id }

  name = @expansion.sites[pending.site].name
  var asks = Set.of(pending.condition.picks()), answers = Set<Text>()
  if @asked.has(name) { answers.add(name) }
  for body in pending.bodies {
    for nested in body {
      asks.extend(@entries[nested].asks)
      answers.extend(@entries[nested].answers)
    }
  }

  outside = asks.filter(pick => not answers.has(pick.choice))
  @entries.push(Entry { pending, asks: outside.keys(), answers: answers.keys() })
  id = PendingId.at(@entries, @entries.size - 1)
  @ids[pending] = id
  id
}
