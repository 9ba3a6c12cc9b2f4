// Finds the tests that only another branch could make true. Only nesting matters here.
//
// Branches share the sites of a subtree, and there may be too many paths to follow. So this climbs
// from the choices that ask about an alternative, and from those that offer it, to where they meet.

import graph
import ./condition { Pick }
import ./expansion { Expansion, Site, SiteId }
import ./tree { Mistake }

// The test at `position` in a site's condition, which asks about `pick`.
pub data Test { site: SiteId, position: Size, pick: Pick }

pub fn check_tests(expansion: Expansion) {
  strays = stray_tests(expansion)
  if strays.min_by(test => expansion.sites[test.site].origin.offset) is some(test) {
    site = expansion.sites[test.site]
    message = "{site.name} depends on {test.pick}, but only another branch offers that"
    fail Mistake { offset: site.origin.offset, message }
  }
}

// Returns every use of each written test that's in another branch at all of its uses.
pub fn stray_tests(expansion: Expansion) -> List<Test> {
  subjects = subjects_of(expansion.sites)
  if subjects.size == 0 { return [] }

  nesting = Nesting(expansion)
  var across = List<Test>(), met = Set<Written>()
  for pick, subject in subjects {
    var search = Search(nesting, subject.under)
    for (site, position) in subject.askers {
      if search.is_offered_before(site) {
        met.add(Written(expansion.sites[site], position))
      } else {
        across.push(Test { site, position, pick })
      }
    }
  }

  across.filter(test => not met.has(Written(expansion.sites[test.site], test.position)))
}

// One test in the notation. The subtrees that pruning copies have the same offsets.
data Written { subtree: Size?, offset: Size, position: Size }

fn Written.new(site: Site, position: Size) -> Written {
  Written { subtree: site.subtree, offset: site.origin.offset, position }
}

// The rows under an alternative, and the sites that ask about it, with the position of the test.
type Subject { under: List<Row> = [], askers: List<(SiteId, Size)> = [] }

fn subjects_of(sites: [Site]) -> Map<Pick, Subject> {
  var subjects = Map<Pick, Subject>()
  for at, site in sites {
    for position, pick in site.condition.picks() {
      subjects.get_or_insert(pick, Subject {}).askers.push((SiteId(at), position))
    }
  }

  for at, site in sites {
    for position in 0..site.alternatives.size {
      if edit subjects.get(site.pick(position)) is some(subject) {
        subject.under.push(Row { owner: SiteId(at), position })
      }
    }
  }

  subjects
}

// What's directly under one alternative of `owner`, or else at the top of the tree.
data Row { owner: SiteId?, position: Size }

// The rows that each site stands in.
type Nesting { rows: SideTable<SiteId, List<Row>> }

fn Nesting.new(expansion: Expansion) -> Nesting {
  var rows = SideTable<SiteId, List<Row>>.filled(expansion.sites, [])
  for id in expansion.top { rows[id].push(Row { owner: none, position: 0 }) }
  for at, site in expansion.sites {
    for position, body in site.bodies {
      for id in body { rows[id].push(Row { owner: SiteId(at), position }) }
    }
  }

  Nesting { rows }
}

// Looks for one alternative.
type Search {
  nesting: read Nesting,
  under: Set<Row>,
  holders: Map<Row, SiteId>,  // the one site of a row that offers it, or has it nested inside
  done: Map<SiteId, Bool> = Map(),
}

fn Search.new(nesting: Nesting, under: [Row]) -> Search {
  offerers = under.filter_map(row => row.owner)
  var holders = Map<Row, SiteId>()
  for id in graph.reachable(offerers, id => nesting.rows[id].filter_map(row => row.owner)) {
    for row in nesting.rows[id] { holders[row] = id }
  }

  Search { nesting, under: Set.of(under), holders }
}

// Whether some use of a site has the alternative around it, or in a choice beside it or beside one
// that's around it. That can't be a later choice, since no condition looks ahead.
fn Search.is_offered_before(edit self, id: SiteId) -> Bool {
  if @done.get(id) is some(answer) { return answer }

  answer = @nesting.rows[id].any(row => {
    (@holders.get(row) is some(holder) and holder != id)
      or @under.has(row)
      or (row.owner is some(owner) and @is_offered_before(owner))
  })

  @done[id] = answer
  answer
}
