// Puts subtrees where they're used, gives each choice its full name, and checks the names
// in its condition.

import ./budget { Budget, asked_price, condition_price }
import ./condition { Condition, Pick }
import ./parser { max_nesting }
import ./tree { Choice, Item, Mistake, Tree, Use }
import ./weights { Weights }

// The uses of a subtree under one prefix share their sites, so a tree with 2^100 paths stays small.
// A site comes after those that are nested in it.
pub data Expansion { sites: List<Site>, top: List<SiteId> }

pub type SiteId = index of Expansion.sites

// A written choice, under one prefix. Sites in different branches may have the same full name.
pub data Site {
  origin: Origin,
  subtree: Size?,  // the one that it's written in
  name: Text,
  condition: Condition,  // with full names
  alternatives: List<Text>,
  weights: Frozen<Weights>,
  bodies: List<List<SiteId>>,  // what's nested under each alternative
} where bodies.size == alternatives.size

pub fn Site.pick(self, position: Size) -> Pick {
  Pick { choice: @name, alternative: @alternatives[position] }
}

// A prefix is empty, or has the label of each enclosing `use … as`, as in "north/".
pub data Origin { prefix: Text, offset: Size }

// Some sites in a row, and the full names of the choices that are made or asked about in or under
// them. `asked` has the offset of a choice that asks.
type Block {
  sites: List<SiteId> = [],
  chosen: Set<Text> = Set(),
  asked: Map<Text, Size> = Map(),
  asker: SiteId? = none,  // one of those
  levels: Int = 0,        // of brackets and uses, around its deepest choice
}

type Expander {
  tree: read Tree,
  budget: Budget,
  expansion: Expansion = Expansion { sites: [], top: [] },
  used: Map<(Size, Text), Block> = Map(),  // by subtree and prefix
}

pub fn expand(tree: Tree, edit budget: Budget) -> Expansion {
  var expander = Expander { tree, budget }
  top = expander.block(tree.items, none, "", 0) catch TooDeep(_) {
    panic("outside subtrees, the parser limits the nesting")
  }

  used = Set.of(expander.used.map((key, _) => key.0))
  for at, subtree in reverse tree.subtrees {
    if not used.has(at) {
      fail Mistake { offset: subtree.offset, message: "the subtree {subtree.name} is never used" }
    }
  }

  check_picks_exist(expander.expansion.sites)
  budget = expander.budget
  Expansion { sites: take expander.expansion.sites, top: top.sites }
}

fn check_picks_exist(sites: [Site]) {
  var offered = Map<Text, Set<Text>>()
  for site in sites {
    offered.get_or_insert(site.name, Set()).extend(site.alternatives)
  }

  for site in sites {
    for pick in site.condition.picks() {
      offset = site.origin.offset
      asks = "{site.name} depends on {pick}"
      alternatives = offered.get(pick.choice) else {
        outside = pick.choice.trim_prefix(site.origin.prefix)
        hint = if offered.has(outside) { " (for the one outside, write /{outside})" } else { "" }
        fail Mistake { offset, message: "{asks}, but there's no such choice{hint}" }
      }

      if not alternatives.has(pick.alternative) {
        fail Mistake { offset, message: "{asks}, but {pick.choice} has no such alternative" }
      }
    }
  }
}

// The items are written in `subtree`, and `level` is the number of brackets and uses around them.
fn Expander.block(edit self, items: [Item], subtree: Size?, prefix: Str, level: Int) -> Block {
  // The top level has no brackets, and nor has an alternative with nothing under it.
  max_depth max_nesting + 2

  var block = Block {}
  for item in items {
    (next, offset) = match item {
      :choice(choice) => (@choice(choice, subtree, prefix, level), choice.offset)
      :use(use) => (@use(use, prefix, level), use.offset)
    }

    block.add_next(next, offset)
  }

  block
}

fn Expander.choice(edit self, choice: Choice, subtree: Size?, prefix: Str, level: Int) -> Block {
  name = "{prefix}{choice.name}"
  var nested = Block {}, bodies = List<List<SiteId>>(), held = 0
  for alternative in choice.alternatives {
    body = @block(alternative.items, subtree, prefix, level + 1)
    known = nested.asked.size
    nested.add_names(body)
    held += @charge_asked(nested, known)
    if not body.sites.is_empty() { nested.levels = max(nested.levels, body.levels + 1) }
    bodies.push(body.sites)
  }

  @budget.refund(:uses, held)

  // On a path, the condition comes first, then the choice, and then what's nested.
  condition = choice.condition.in_full(prefix)
  var block = Block { asked: Map.of(condition.picks(), pick => (pick.choice, choice.offset)) }
  block.add_next(Block { chosen: Set.of([name]) }, choice.offset)
  block.add_next(nested, choice.offset)
  @expansion.sites.push(Site {
    origin: Origin { prefix, offset: choice.offset },
    subtree,
    name,
    condition,
    alternatives: choice.alternatives.map(alternative => alternative.name),
    weights: choice.weights,
    bodies,
  })

  id = SiteId.at(@expansion.sites, @expansion.sites.size - 1)
  block.sites.push(id)
  site = @expansion.sites[id]
  if not site.condition.is_constant(true) {
    block.asker = id

    // The pool of pending choices will make two more copies.
    @budget.spend(:pending, 3 * condition_price(site.condition), site)
  }

  block
}

fn Expander.use(edit self, use: Use, prefix: Str, level: Int) -> Block {
  key = (use.subtree, use.prefix_inside(prefix))

  // A subtree that fitted at an earlier use may be too deep for this one. Then it's expanded again,
  // and refused just as if this use had come first.
  if @used.get(key) is some(block) and level + block.levels <= max_nesting { return block }

  items = @tree.subtrees[use.subtree].items
  var block = @block(items, use.subtree, key.1, level + 1) catch TooDeep(_) {
    fail Mistake {
      offset: use.offset,
      message: "this is nested more than {max_nesting} levels deep",
    }
  }

  block.levels += 1
  _ = @charge_asked(block, 0)
  @used[key] = block
  block
}

// Charges for the names that a block asks about, from the one at `first` on, and returns the price.
fn Expander.charge_asked(edit self, block: Block, first: Size) -> Int {
  asker = block.asker else return 0
  var price = 0
  for at in first..block.asked.size { price += asked_price(block.asked.key_at(at)) }
  @budget.spend(:uses, price, @expansion.sites[asker])
  price
}

// Fails unless `next`, which is written at `offset`, may follow this block on a path.
fn Block.add_next(edit self, next: Block, offset: Size) {
  for name in next.chosen {
    if @chosen.has(name) {
      fail Mistake { offset, message: "{name} is chosen twice on one path" }
    }

    if @asked.get(name) is some(asker) {
      fail Mistake {
        offset: asker,
        message: "this choice depends on {name}, which isn't chosen yet",
      }
    }
  }

  @sites.extend(next.sites)
  @add_names(next)
  @levels = max(@levels, next.levels)
}

fn Block.add_names(edit self, other: Block) {
  @chosen.add_all(other.chosen)
  for name, asker in other.asked { @asked[name] = asker }
  @asker = @asker else other.asker
}
