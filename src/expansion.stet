// Puts subtrees where they're used, gives each choice its full name, and checks those names.

import ./parser { max_nesting }
import ./tree { Choice, Item, Mistake, Tree, Use }
import ./weights { Weights }

// The uses of a subtree under one prefix share their sites, so a tree with 2^100 paths stays small.
pub data Expansion { sites: List<Site>, top: List<SiteId> }

pub type SiteId = index of Expansion.sites

// A written choice, under one prefix. Sites in different branches may have the same full name.
pub data Site {
  origin: Origin,
  name: Text,
  alternatives: List<Text>,
  weights: Weights,
  bodies: List<List<SiteId>>,  // what's nested under each alternative
}

// A prefix is empty, or has the label of each enclosing `use … as`, as in "north/".
pub data Origin { prefix: Text, offset: Size }

// Some sites in a row, and the full names of the choices that are made in or under them.
type Block { sites: List<SiteId> = [], chosen: Set<Text> = Set() }

type Expander {
  tree: read Tree,
  expansion: Expansion = Expansion { sites: [], top: [] },
  used: Map<(Size, Text), Block> = Map(),  // by subtree and prefix
}

pub fn expand(tree: Tree) -> Expansion {
  var expander = Expander { tree }
  top = expander.block(tree.items, "") catch TooDeep(_) {
    fail Mistake { offset: 0, message: "subtrees nest this more than {max_nesting} levels deep" }
  }

  used = Set.of(expander.used.map((key, _) => key.0))
  for at, subtree in reverse tree.subtrees {
    if not used.has(at) {
      fail Mistake { offset: subtree.offset, message: "the subtree {subtree.name} is never used" }
    }
  }

  Expansion { sites: take expander.expansion.sites, top: top.sites }
}

fn Expander.block(edit self, items: [Item], prefix: Str) -> Block {
  max_depth max_nesting + 1  // The top level has no brackets.

  var block = Block {}
  for item in items {
    (next, offset) = match item {
      :choice(choice) => (@choice(choice, prefix), choice.offset)
      :use(use) => (@use(use, prefix), use.offset)
    }

    block.check_next(next, offset)
    block.sites.extend(next.sites)
    block.add_names(next)
  }

  block
}

fn Expander.choice(edit self, choice: Choice, prefix: Str) -> Block {
  name = "{prefix}{choice.name}"
  var nested = Block {}, bodies = List<List<SiteId>>()
  for alternative in choice.alternatives {
    body = @block(alternative.items, prefix)
    nested.add_names(body)
    bodies.push(body.sites)
  }

  var block = Block { chosen: Set.of([name]) }
  block.check_next(nested, choice.offset)
  block.add_names(nested)
  @expansion.sites.push(Site {
    origin: Origin { prefix, offset: choice.offset },
    name,
    alternatives: choice.alternatives.map(alternative => alternative.name),
    weights: choice.weights,
    bodies,
  })

  block.sites.push(SiteId.at(@expansion.sites, @expansion.sites.size - 1))
  block
}

fn Expander.use(edit self, use: Use, prefix: Str) -> Block {
  key = (use.subtree, use.prefix_inside(prefix))
  if @used.get(key) is some(block) { return block }

  block = @block(@tree.subtrees[use.subtree].items, key.1)
  @used[key] = block
  block
}

// Fails unless `next`, which is written at `offset`, may follow this block on a path.
fn Block.check_next(self, next: Block, offset: Size) {
  for name in next.chosen {
    if @chosen.has(name) {
      fail Mistake { offset, message: "{name} is chosen twice on one path" }
    }
  }
}

fn Block.add_names(edit self, other: Block) { @chosen.add_all(other.chosen) }
