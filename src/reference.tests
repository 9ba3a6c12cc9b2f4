// Random trees, and their models found the slow way, by following every path. This shares nothing
// with the program.
import big { Nat }
import random
import sha256
import ./helpers { nat }

type Test = took(Text, Text) | denial(Test) | both(Test, Test) | either(Test, Test)
type Step = choice(Fork) | use(Int, Text?)
type Fork { id: Int, name: Text, when: Test?, arms: List<Arm> }
type Arm { name: Text, share: Int, steps: List<Step> }

pub type RandomTree { subtrees: List<List<Step>> = [], steps: List<Step> = [] }

// The weight is numerator / denominator, and `forks` has the written choices that applied.
pub data Outcome {
  picks: List<Text> = [],
  numerator: Int = 1,
  denominator: Int = 1,
  forks: List<Int> = [],
}

// Returns the models in the order that they're written. `removed` is a pick such as "a=x".
pub fn RandomTree.outcomes(self, removed: Str = "") -> List<Outcome> {
  @follow(@steps, "", removed, [Outcome {}])
}

fn RandomTree.follow(
  self,
  steps: [Step],
  prefix: Str,
  removed: Str,
  take paths: List<Outcome>,
) -> List<Outcome> {
  for step in steps {
    paths = match step {
      :use(at, none) => @follow(@subtrees[at], prefix, removed, paths)
      :use(at, some(label)) => @follow(@subtrees[at], "{prefix}{label}/", removed, paths)
      :choice(fork) => paths.flat_map(path => @branch(fork, prefix, removed, path))
    }
  }

  paths
}

fn RandomTree.branch(self, fork: Fork, prefix: Str, removed: Str, path: Outcome) -> List<Outcome> {
  if fork.when is some(when) and not passes(when, prefix, path.picks) { return [path] }

  arms = fork.arms.filter(arm => "{prefix}{fork.name}={arm.name}" != removed)
  arms.flat_map(arm => @follow(arm.steps, prefix, removed, [
    Outcome {
      picks: path.picks + ["{prefix}{fork.name}={arm.name}"],
      numerator: path.numerator * arm.share,
      denominator: path.denominator * arms.sum(sibling => sibling.share),
      forks: path.forks + [fork.id],
    },
  ]))
}

fn passes(when: Test, prefix: Str, picks: [Text]) -> Bool {
  match when {
    :took(name, arm) if name.starts_with("/") => picks.has("{name[1..]}={arm}")
    :took(name, arm) => picks.has("{prefix}{name}={arm}")
    :denial(a) => not passes(a, prefix, picks)
    :both(a, b) => passes(a, prefix, picks) and passes(b, prefix, picks)
    :either(a, b) => passes(a, prefix, picks) or passes(b, prefix, picks)
  }
}

// A written choice, at one use of its subtree. `route` has the spot and the alternative of each
// choice that it's nested in.
type Spot {
  id: Int,
  prefix: Text,
  name: Text,
  when: Test?,
  arms: List<Text>,
  shares: List<Int>,
  asks: Seen,
  route: List<(Int, Text)>,
}

// Returns the tree with every subtree written out, from the top of the file down.
fn RandomTree.spots(self) -> List<Spot> {
  var spots = List<Spot>()
  @add_spots(edit spots, @steps, "", [])
  spots
}

fn RandomTree.add_spots(
  self,
  edit spots: List<Spot>,
  steps: [Step],
  prefix: Str,
  route: [(Int, Text)],
) {
  for step in steps {
    match step {
      :use(at, none) => @add_spots(edit spots, @subtrees[at], prefix, route)
      :use(at, some(label)) => @add_spots(edit spots, @subtrees[at], "{prefix}{label}/", route)
      :choice(fork) => {
        at = spots.size
        spots.push(Spot {
          id: fork.id,
          prefix,
          name: "{prefix}{fork.name}",
          when: fork.when,
          arms: fork.arms.map(arm => arm.name),
          shares: fork.arms.map(arm => arm.share),
          asks: if fork.when is some(when) { asked(when, prefix) } else { [] },
          route,
        })

        for arm in fork.arms {
          @add_spots(edit spots, arm.steps, prefix, route + [(at, arm.name)])
        }
      }
    }
  }
}

fn asked(when: Test, prefix: Str) -> Seen {
  match when {
    :took(name, arm) if name.starts_with("/") => [(name[1..], arm)]
    :took(name, arm) => [("{prefix}{name}", arm)]
    :denial(a) => asked(a, prefix)
    :both(a, b) | :either(a, b) => asked(a, prefix) + asked(b, prefix)
  }
}

// Returns each pick that the tree offers, in the order of a tally.
pub fn RandomTree.picks(self) -> List<Text> {
  spots = @spots()
  names = spots.map(spot => copy spot.name)
  picks = spots
    .sorted_by(spot => names.find(spot.name) else panic("it's one of them"))
    .flat_map(spot => spot.arms.map(arm => "{spot.name}={arm}"))
  Set.of(picks).keys()
}

// Returns the picks of each of `size` draws, by the rule as README.md words it.
pub fn RandomTree.draws(self, size: Int, seed: u32) -> List<List<Text>> {
  spots = @spots()
  var draws = List.filled(size, List<Text>())
  for spot in spots {
    numbers = List
      .filled_by(size, at => at + 1)
      .filter(number => applies(spots, spot, draws[number - 1]))
      .sorted_by(number => hashed(seed, number, spot.name).decimal().pad_start(78, '0'))
    for place, number in numbers {
      // Both sides are multiplied by 2^256, the number of draws and the total of the shares.
      point = nat(place).shl(256).add(hashed(seed, 0, spot.name)).mul(nat(spot.shares.sum()))
      var at = 0
      while nat(spot.shares[..=at].sum() * numbers.size).shl(256).compare(point) <= 0 { at += 1 }
      draws[number - 1].push("{spot.name}={spot.arms[at]}")
    }
  }

  draws
}

fn hashed(seed: u32, number: Int, name: Str) -> Nat {
  Nat.from_bytes(sha256.sha256("{seed}:{number}:{name}"))
}

fn applies(spots: [Spot], spot: Spot, picks: [Text]) -> Bool {
  spot.route.all(((fork, arm)) => picks.has("{spots[fork].name}={arm}"))
    and (spot.when.map(when => passes(when, spot.prefix, picks)) else true)
}

// Whether each arm is taken by its weight times the draws that its choice applies to, rounded.
pub fn RandomTree.is_balanced(self, draws: [List<Text>]) -> Bool {
  spots = @spots()
  spots.all(spot => {
    (reached, total) = (draws.filter(picks => applies(spots, spot, picks)), spot.shares.sum())
    for at, arm in spot.arms {
      taken = reached.count(picks => picks.has("{spot.name}={arm}"))
      if (taken * total - spot.shares[at] * reached.size).abs() >= total { return false }
    }

    true
  })
}

// No path has both, if they're under different alternatives of one choice.
fn are_apart(a: Spot, b: Spot) -> Bool {
  a.route.any(
    ((fork, arm)) => b.route.any(((other, other_arm)) => fork == other and arm != other_arm)
  )
}

// Something wrong with a tree. If it's in a condition, `fork` is the choice that has it.
pub data Flaw { message: Text, fork: Int? = none }

// Returns all that's wrong with the tree.
pub fn RandomTree.flaws(self) -> List<Flaw> {
  spots = @spots()
  var flaws = List<Flaw>()
  for at, spot in spots {
    later = spots[at + 1..].filter(other => not are_apart(spot, other)).map(other => other.name)
    if later.has(spot.name) {
      flaws.push(Flaw { message: "{spot.name} is chosen twice on one path" })
    }

    for (name, arm) in spot.asks {
      named = spots.filter(other => other.name == name)
      asks = "{spot.name} depends on {name}={arm}"
      if named.is_empty() {
        flaws.push(Flaw { message: "{asks}, but there's no such choice", fork: spot.id })
      } else if not named.any(other => other.arms.has(arm)) {
        flaws.push(Flaw { message: "{asks}, but {name} has no such alternative", fork: spot.id })
      }

      if name == spot.name or later.has(name) {
        message = "this choice depends on {name}, which isn't chosen yet"
        flaws.push(Flaw { message, fork: spot.id })
      }
    }
  }

  // Until the names are right, the conditions mean nothing.
  if not flaws.is_empty() { return flaws }

  for spot in spots {
    uses = spots.filter(other => other.id == spot.id)
    for at, (name, arm) in spot.asks {
      if uses.all(use => is_across(spots, use, use.asks[at].0, arm)) {
        message = "{spot.name} depends on {name}={arm}, but only another branch offers that"
        flaws.push(Flaw { message, fork: spot.id })
      }
    }
  }

  // Such a test may be why a choice never applies.
  if not flaws.is_empty() { return flaws }

  applied = Set.of(@outcomes().flat_map(outcome => outcome.forks))
  spots.filter(spot => not applied.has(spot.id)).map(spot => Flaw {
    message: "{spot.name} never applies, since no path to it meets its condition",
    fork: spot.id,
  })
}

// Whether the choices with this name and arm are all under alternatives that `spot` isn't, or it's
// under another arm of one itself.
fn is_across(spots: [Spot], spot: Spot, name: Str, arm: Str) -> Bool {
  spots.all(other => other.name != name or not other.arms.has(arm) or are_apart(spot, other))
    or is_under_sibling(spots, spot, name, arm)
}

fn is_under_sibling(spots: [Spot], spot: Spot, name: Str, arm: Str) -> Bool {
  spot.route.any(((fork, taken)) => spots[fork].name == name and taken != arm)
}

fn RandomTree.asks_across(self) -> Bool {
  spots = @spots()
  spots.any(spot => spot.asks.any(((name, arm)) => is_across(spots, spot, name, arm)))
}

fn RandomTree.asks_for_sibling(self) -> Bool {
  spots = @spots()
  spots.any(spot => spot.asks.any(((name, arm)) => is_under_sibling(spots, spot, name, arm)))
}

// Leaves out the subtrees that aren't used.
pub fn RandomTree.text(self) -> Text {
  var text = steps_text(@steps)
  for at, steps in reverse @subtrees {
    if text.contains("use s{at}") { text = "define s{at} [{steps_text(steps)}]\n{text}" }
  }

  text
}

fn steps_text(steps: [Step]) -> Text {
  steps
    .map(step => match step {
      :use(at, none) => "use s{at}"
      :use(at, some(label)) => "use s{at} as {label}"
      :choice(fork) => fork_text(fork)
    })
    .join("\n")
}

fn fork_text(fork: Fork) -> Text {
  total = fork.arms.sum(arm => arm.share)
  arms = fork.arms.map(arm => "{arm.name}: {arm.share}/{total} [{steps_text(arm.steps)}]")
  when = if fork.when is some(a) { "when {test_text(a)}" } else { "" }
  "{id_line(fork.id)}choice {fork.name} {when} [{arms.join(" ")}]"
}

// The comment that comes just before a choice, which shows where a mistake was placed.
pub fn id_line(fork: Int) -> Text { "# {fork}\n" }

fn test_text(when: Test) -> Text {
  match when {
    :took(name, arm) => "{name} = {arm}"
    :denial(a) => "not {test_text(a)}"
    :both(a, b) => "({test_text(a)} and {test_text(b)})"
    :either(a, b) => "({test_text(a)} or {test_text(b)})"
  }
}

// The choices and alternatives that may have come earlier on a path.
type Seen = List<(Text, Text)>

type Maker { rng: random.Rng, forks: Int = 0, offered: List<Seen> = [] }

// A tree that may have any mistake in its names and conditions.
pub fn any_tree(seed: Int) -> RandomTree {
  var maker = Maker { rng: random.new(seed) }, tree = RandomTree {}
  if seed % 4 == 3 { return maker.branching_tree() }

  for letter in ["a", "b"] {
    var seen: Seen = [("/root", "x"), ("/root", "y")]
    tree.subtrees.push(maker.steps(letter, edit seen, 1 + maker.rng.below(2), 7))
    maker.offered.push(copy seen[2..])
  }

  var seen = Seen()
  tree.steps.push(maker.choice("root", "c", edit seen, 2, 10))
  tree.steps.append(maker.steps("c", edit seen, maker.rng.below(5), 16))
  for _ in 0..maker.rng.below(4) { maker.meddle(edit tree) }
  tree
}

pub fn valid_tree(seed: u32) -> RandomTree {
  var next = Int(seed)
  while not any_tree(next).flaws().is_empty() { next += 1 << 32 }
  any_tree(next)
}

// Three branches that may each choose k, and then use a subtree that tests it, or the branch. So
// the test is often in another branch at some uses, and not at others.
fn Maker.branching_tree(edit self) -> RandomTree {
  tested: Seen = [("/k", "x"), ("/k", "z"), ("m", "x"), ("m", "y"), ("/root", "y")]
  when = Test.either(@condition(tested, 1), @condition(tested, 1))
  inner: List<Step> = [@fork("m", none, [[], []]), @fork("b", when, [[]])]
  outer: List<Step> = [@fork("o", none, [[:use(0, none)], []])]

  labels: List<Text?> = [none, "n", "e"]
  var branches = List<List<Step>>()
  for _ in 0..3 {
    var steps = List<Step>()
    if @rng.below(3) > 0 {
      steps.push(@fork("k", none, List.filled(2 + @rng.below(2), [])))
    }

    if @rng.below(3) > 0 { steps.push(:use(@rng.below(2), labels[@rng.below(3)])) }
    branches.push(steps)
  }

  RandomTree { subtrees: [inner, outer], steps: [@fork("root", none, branches)] }
}

fn Maker.fork(edit self, name: Str, when: Test?, bodies: [List<Step>]) -> Step {
  var arms = List<Arm>()
  for at, steps in bodies {
    arms.push(Arm { name: ["x", "y", "z"][at], share: 1 + @rng.below(3), steps })
  }

  @forks += 1
  :choice(Fork { id: @forks, name, when, arms })
}

// Stops early once `room` alternatives have been seen, which keeps the models few enough to list.
fn Maker.steps(edit self, letter: Str, edit seen: Seen, count: Int, room: Int) -> List<Step> {
  var steps = List<Step>()
  while steps.size < count and seen.size < room {
    // Names only differ along a path, so branches often share them.
    var number = 0
    while seen.any(((name, _)) => name.starts_with("{letter}{number}")) { number += 1 }
    name = "{letter}{number}"
    steps.push(
      if @offered.size > 0 and @rng.below(3) == 0 {
        @use(name, edit seen)
      } else {
        @choice(name, letter, edit seen, 1 + @rng.below(2), room)
      }
    )
  }

  steps
}

fn Maker.use(edit self, label: Str, edit seen: Seen) -> Step {
  at = @rng.below(@offered.size)
  is_taken = @offered[at].any(((name, _)) => seen.has((name, "x")))
  is_labeled = is_taken or @rng.below(2) == 0
  for (name, arm) in @offered[at] {
    seen.push((if is_labeled { "{label}/{name}" } else { name }, arm))
  }

  :use(at, if is_labeled { label } else { none })
}

fn Maker.choice(edit self, name: Str, letter: Str, edit seen: Seen, least: Int, room: Int) -> Step {
  when: Test? = if seen.size > 0 and @rng.below(2) == 0 { @condition(seen, 2) } else { none }
  names = ["x", "y", "z"][..least + @rng.below(2)]
  for arm in names { seen.push((name, arm)) }

  before = copy seen
  var arms = List<Arm>()
  for arm in names {
    var inside = copy before
    steps = @steps(letter, edit inside, max(@rng.below(5) - 2, 0), room)
    for pick in inside { _ = seen.push_unique(pick) }
    arms.push(Arm { name: arm, share: 1 + @rng.below(3), steps })
  }

  @forks += 1
  :choice(Fork { id: @forks, name, when, arms })
}

fn Maker.condition(edit self, seen: Seen, depth: Int) -> Test {
  match if depth == 0 { 3 } else { @rng.below(5) } {
    0 => :denial(@condition(seen, depth - 1))
    1 => :both(@condition(seen, depth - 1), @condition(seen, depth - 1))
    2 => :either(@condition(seen, depth - 1), @condition(seen, depth - 1))
    else => {
      (name, arm) = seen[@rng.below(seen.size)]
      :took(name, arm)
    }
  }
}

// Changes one choice or use, with no regard for what a path has seen.
fn Maker.meddle(edit self, edit tree: RandomTree) {
  spots = tree.spots()
  var pairs = spots.flat_map(spot => spots.map(other => (spot, other)))
  across = pairs.filter(((spot, other)) => is_across(spots, spot, other.name, "x"))
  if not across.is_empty() and @rng.below(4) > 0 { pairs = across }
  (spot, other) = pairs[@rng.below(pairs.size)]
  arm = other.arms[@rng.below(other.arms.size)]
  (before, after) = other.name.cut_last('/')
  short_name = after else before

  change: Change = match @rng.below(10) {
    0 => :rename(spot.id, short_name)
    1 => :relabel(@rng.below(tree.subtrees.size), if @rng.below(2) == 0 { "c0" } else { none })
    2 => :ask(spot.id, :took(short_name, ["x", "y", "z"][@rng.below(3)]))
    3..=5 => :ask(spot.id, :took("/{other.name}", arm))
    else => :ask(spot.id, :denial(:took("/{other.name}", arm)))
  }

  for edit steps in tree.subtrees { @apply(change, edit steps) }
  @apply(change, edit tree.steps)
}

// `relabel` changes the uses of a subtree, and the others change the choice with that id.
type Change = rename(Int, Text) | ask(Int, Test) | relabel(Int, Text?)

fn Maker.apply(edit self, change: Change, edit steps: List<Step>) {
  for edit step in steps {
    match edit step {
      :use(at, label) => if change is :relabel(subtree, new) and subtree == at { label = new }
      :choice(fork) => {
        if change is :rename(id, name) and id == fork.id { fork.name = name }
        if change is :ask(id, added) and id == fork.id {
          fork.when = match fork.when {
            none => added
            some(when) => if @rng.below(2) == 0 { :both(when, added) } else { :either(added, when) }
          }
        }

        for edit arm in fork.arms { @apply(change, edit arm.steps) }
      }
    }
  }
}

test "the random trees have every kind of mistake" {
  first_flaws = List
    .filled_by(400, seed => any_tree(seed))
    .filter_map(tree => tree.flaws().first().map(flaw => copy flaw.message))
  kind = each(
    "chosen twice",
    "isn't chosen yet",
    "no such choice",
    "no such alternative",
    "another branch",
    "never applies",
  )
  expect first_flaws.count(message => message.contains(kind)) >= 5
}

test "the random trees vary" {
  trees = List.filled_by(100, seed => valid_tree(u32(seed)))
  expect trees.count(tree => tree.outcomes().size >= 20) >= 20
  expect trees.count(tree => tree.asks_across()) >= 10
  expect trees.count(tree => tree.asks_for_sibling()) >= 5
  for word in [" as ", "/root", " and ", " or ", "not "] {
    expect trees.count(tree => tree.text().contains(word)) >= 10
  }
}
