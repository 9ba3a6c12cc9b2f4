// How well a sample covers the tree: each alternative's weight, and how many draws took it.

import ./budget { TooLarge, tallied_weight_price }
import ./condition { Pick }
import ./diagram { NodeId }
import ./expansion { Expansion, SiteId }
import ./fraction { Fraction }
import ./sampling { Sample }

// `weight` is the total of all the models that take the alternative, in any branch.
pub data Row { pick: Pick, weight: Fraction, draws: Size }

// `reach` has the total weight of the models that each site applies to, if it applies to any.
pub type Tally { sample: read Sample, reach: SideTable<SiteId, Fraction?> }

// A node passes its weight down each branch. The nodes of a branch are independent, and the weights
// of each one's models add up to 1, so each of them gets all of the branch's weight.
pub fn Tally.new(sample: Sample) -> Tally {
  diagram = sample.diagram
  var reach = SideTable<SiteId, Fraction?>.filled(diagram.expansion.sites, none)
  var waiting = SideTable<NodeId, Fraction?>.filled(diagram.nodes, none)
  var room = sample.room
  for id in diagram.roots { add(edit waiting[id], Fraction.one(), edit room) }
  for _, id in reverse diagram.bottom_up {
    node = diagram.nodes[id]
    weight = waiting[id].take() else panic("a node comes after one that leads to it")
    room += tallied_weight_price(weight)
    add(edit reach[node.site], weight, edit room)
    for position, branch in node.branches {
      if branch.is_empty() { continue }
      passed = weight.times(diagram.expansion.sites[node.site].weights.at(position))
      for next in branch { add(edit waiting[next], passed, edit room) }
    }
  }

  Tally { sample, reach }
}

// Exact weights can take far more memory than the diagram does, so each total is charged for.
fn add(edit total: Fraction?, weight: Fraction, edit room: Int) {
  if total is some(before) { room += tallied_weight_price(before) }
  sum = if total is some(before) { before.plus(weight) } else { weight }
  room -= tallied_weight_price(sum)
  if room < 0 {
    fail TooLarge { message: "this tally's exact weights wouldn't fit in 2 GB" }
  }

  total = sum
}

// Passes each row to `visit` as it's worked out, since they may be too long to hold.
pub fn Tally.each_row<E>(self, visit: fn(Row) fails E) {
  expansion = @sample.diagram.expansion
  for choice, sites in sites_by_name(expansion) {
    for alternative, offers in offers_by_name(expansion, sites) {
      var weight = Fraction.zero(), draws = 0
      for (site, position) in offers {
        reach = @reach[site] else continue
        weight = weight.plus(reach.times(expansion.sites[site].weights.at(position)))
        draws += @sample.times_taken(site, position)
      }

      visit(Row { pick: Pick { choice, alternative }, weight, draws })
    }
  }
}

// Both the names and their sites are in the order that they first appear.
fn sites_by_name(expansion: Expansion) -> Map<Text, List<SiteId>> {
  var by_name = Map<Text, List<SiteId>>(), seen = Set<SiteId>(), upcoming = expansion.top.reversed()
  while upcoming.pop() is some(id) {
    if seen.has(id) { continue }
    seen.add(id)
    site = expansion.sites[id]
    by_name.get_or_insert(site.name, []).push(id)
    for _, body in reverse site.bodies { upcoming.append(body.reversed()) }
  }

  by_name
}

// Returns the sites that offer each alternative, with its position there.
fn offers_by_name(expansion: Expansion, sites: [SiteId]) -> Map<Text, List<(SiteId, Size)>> {
  var by_name = Map<Text, List<(SiteId, Size)>>()
  for site in sites {
    for position, name in expansion.sites[site].alternatives {
      by_name.get_or_insert(name, []).push((site, position))
    }
  }

  by_name
}
