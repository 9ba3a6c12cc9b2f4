// Removes an alternative from a tree, along with all that only applied under it.

import graph
import ./branches { stray_tests }
import ./budget { Budget }
import ./condition { Pick }
import ./diagram { Diagram, NodeId }
import ./expansion { Expansion, Origin, Site, SiteId, expand }
import ./parser
import ./tree { Alternative, Choice, Item, Subtree, Tree, Use }

// `unreadable` has the reason that the tree that's left would be refused.
pub type Refusal = no_such_choice | no_such_alternative | only_alternative | unreadable(Text)

// `diagram` is the tree's, and was built with `table_bytes` for each table. The result keeps the
// tree's subtrees, and has a second copy of one if its uses now differ.
pub fn prune(
  tree: Tree,
  take diagram: Diagram,
  removed: Pick,
  table_bytes: Int = budget.table_limit,
) -> Tree {
  (pruned, has_new_ties) = without(tree, diagram, removed, table_bytes)

  // Fewer choices can be harder to count, and only counting them tells.
  if has_new_ties {
    _ = Diagram(parser.parse(pruned.notation()), table_bytes) catch e {
      fail Refusal.unreadable(e.message)
    }
  }

  pruned
}

// Also returns whether the ties differ. This takes the diagram, to free it before another is built.
fn without(tree: Tree, take diagram: Diagram, removed: Pick, table_bytes: Int) -> (Tree, Bool) {
  named = diagram.expansion.sites.filter(site => site.name == removed.choice)
  if named.is_empty() { fail Refusal.no_such_choice }
  if not named.any(site => site.alternatives.has(removed.alternative)) {
    fail Refusal.no_such_alternative
  }

  var pruner = Pruner { tree, removed }
  for site in surviving_sites(diagram, removed) {
    picks = List.filled_by(site.alternatives.size, position => site.pick(position))
    if picks == [removed] { fail Refusal.only_alternative }
    pruner.applied.add(site.origin)
    pruner.taken.extend(picks.filter(pick => pick != removed))
  }

  if diagram.expansion.sites.all(site => site.condition.is_constant(true)) {
    return (pruner.pruned_tree(), false)
  }

  // A test may have lost the one use, or the one choice, that was in its own branch. That depends
  // on which subtrees were copied, so it only shows in the result.
  loop {
    pruned = pruner.pruned_tree()
    var budget = Budget(table_bytes)
    expansion = expand(pruned, edit budget) catch e { fail Refusal.unreadable(e.message) }
    strays = stray_tests(expansion)
    if strays.is_empty() {
      return (pruned, not has_same_ties(diagram.expansion, expansion))
    }

    for stray in strays {
      pruner.strays.add((expansion.sites[stray.site].origin, stray.pick))
    }
  }
}

// If pruning kept every choice, condition and nesting, its diagram is a part of the one before.
fn has_same_ties(before: Expansion, after: Expansion) -> Bool {
  if before.top != after.top or before.sites.size != after.sites.size { return false }
  for at, site in before.sites {
    left = after.sites[at]
    if site.origin != left.origin or site.condition != left.condition { return false }
    if nested_in(site) != nested_in(left) { return false }
  }

  true
}

fn nested_in(site: Site) -> List<List<SiteId>> { site.bodies.filter(body => not body.is_empty()) }

// Returns the sites that apply in some model that doesn't take `removed`.
fn surviving_sites(diagram: Diagram, removed: Pick) -> List<Site> {
  reached = graph.reachable(diagram.roots, id => {
    node = diagram.nodes[id]
    var successors = List<NodeId>()
    for position, branch in node.branches {
      if diagram.expansion.sites[node.site].pick(position) != removed { successors.extend(branch) }
    }

    successors
  })

  sites = Set.of(reached.keys().map(id => diagram.nodes[id].site))
  sites.keys().map(site => diagram.expansion.sites[site])
}

// What's left of the subtree at `original`, in one or more of its uses.
data Version { original: Size, is_changed: Bool, items: List<Item> }

type Pruner {
  tree: read Tree,
  removed: Pick,
  applied: Set<Origin> = Set(),         // the choices that some remaining model makes
  taken: Set<Pick> = Set(),             // and the alternatives that one takes
  strays: Set<(Origin, Pick)> = Set(),  // the tests that only another branch could make true
  versions: List<Version> = [],
  version_by_use: Map<(Size, Text), Size?> = Map(),  // by subtree and prefix
  changes: Int = 0,                                  // goes up whenever something is rewritten
}

fn Pruner.pruned_tree(edit self) -> Tree {
  @versions.clear()
  @version_by_use.clear()
  items = @items(@tree.items, "")
  Tree { subtrees: named_versions(@tree, @versions), items }
}

fn Pruner.items(edit self, items: [Item], prefix: Str) -> List<Item> {
  kept = items.filter_map(item => match item {
    :choice(choice) => @choice(choice, prefix).map(pruned => Item.choice(pruned))
    :use(use) => @use(use, prefix).map(pruned => Item.use(pruned))
  })

  if kept.size < items.size { @changes += 1 }
  kept
}

// Returns none if the choice no longer applies.
fn Pruner.choice(edit self, choice: Choice, prefix: Str) -> Choice? {
  origin = Origin { prefix, offset: choice.offset }
  if not @applied.has(origin) { return none }

  gone = choice.condition.picks().filter(written => {
    pick = written.in_full(prefix)
    not @taken.has(pick) or @strays.has((origin, pick))
  })

  if not gone.is_empty() { @changes += 1 }
  condition = choice.condition.given(Map.of(gone, pick => (pick, false)))

  var alternatives = List<Alternative>(), weights = choice.weights
  for position, alternative in choice.alternatives {
    if Pick { choice: choice.name, alternative: alternative.name }.in_full(prefix) == @removed {
      weights = Frozen.of(choice.weights.without(position))
      @changes += 1
    } else {
      alternatives.push(Alternative {
        name: alternative.name,
        items: @items(alternative.items, prefix),
      })
    }
  }

  Choice { offset: choice.offset, name: choice.name, condition, alternatives, weights }
}

// Returns none if nothing is left of the subtree.
fn Pruner.use(edit self, use: Use, prefix: Str) -> Use? {
  key = (use.subtree, use.prefix_inside(prefix))
  if not @version_by_use.has(key) {
    version = @version(use.subtree, key.1)
    @version_by_use[key] = version
  }

  subtree = try @version_by_use[key]
  if @versions[subtree].is_changed { @changes += 1 }
  Use { ..use, subtree }
}

fn Pruner.version(edit self, original: Size, prefix: Str) -> Size? {
  changes_before = @changes
  items = @items(@tree.subtrees[original].items, prefix)
  if items.is_empty() { return none }

  version = Version { original, is_changed: @changes > changes_before, items }
  if @versions.find(version) is some(earlier) { return earlier }
  @versions.push(version)
  @versions.size - 1
}

// A subtree's name stays with its unchanged version, or else with its first. Others get a number.
fn named_versions(tree: Tree, versions: [Version]) -> List<Subtree> {
  var claimed =
    Set.of(versions.filter_map(version => if version.is_changed { none } else { version.original }))
  var names = Set.of(tree.subtrees.map(subtree => subtree.name))
  versions.map(version => {
    original = tree.subtrees[version.original]
    var name = original.name, number = 2
    if version.is_changed and claimed.has(version.original) {
      while names.has("{original.name}_{number}") { number += 1 }
      name = "{original.name}_{number}"
      names.add(name)
    }

    claimed.add(version.original)
    Subtree { offset: original.offset, name, items: version.items }
  })
}
