import ./fraction { Fraction }
import ./helpers { halves, nat, repeated }
import ./models
import ./parser
import ./reference
import ./weights { Weights }

// Returns the printed tree on one line.
fn pruned(text: Str, removed: Str) -> Text {
  tree = parser.parse(text)
  (choice, some(alternative)) = removed.cut('=') else panic("not a pick")
  prune(tree, Diagram(tree), Pick { choice, alternative }).notation().words().list().join(" ")
}

test "the siblings keep their ratios, in every branch that has the alternative" {
  expect pruned(
    "choice a [x: 0.5 [choice b [p: 0.1, q: 0.2, r: 0.7]], y: 0.5 [choice b [p: 1]]]",
    "b=r",
  ) == "choice a [ x: 0.5 [ choice b [ p: 1/3 q: 2/3 ] ] y: 0.5 [ choice b [ p: 1 ] ] ]"
}

test "what only applied under the alternative goes too" {
  tree = """
    define s [choice b [p: 1]]
    choice a [x: 0.2 [use s], y: 0.2, z: 0.6]
    choice c when b = p [q: 1]
    choice d when not a = y and not a = z [q: 1]
    choice e when c = q or a = y [q: 1]
    choice f when not d = q [q: 1]
    """

  expect pruned(tree, "a=x")
    == "choice a [ y: 0.25 z: 0.75 ] choice e when a = y [ q: 1 ] choice f [ q: 1 ]"
}

test "a subtree is only copied if its uses come to differ" {
  subtree = "define s [ choice m [ p: 0.5 q: 0.5 ] ]"
  expect pruned("{subtree} choice a [x: 0.5 [use s], y: 0.5 [use s]]", "m=p")
    == "define s [ choice m [ q: 1 ] ] choice a [ x: 0.5 [ use s ] y: 0.5 [ use s ] ]"
  expect pruned("{subtree} use s as n use s as e use s as w", "n/m=p")
    == "define s_2 [ choice m [ q: 1 ] ] {subtree} use s_2 as n use s as e use s as w"
}

test "a subtree is copied if just a condition differs" {
  first = "define s [ choice m [ p: 0.5 q: 0.5 ] ]"
  second = "define t [ choice k when m = q or m = p [ x: 1 ] ]"
  expect pruned("{first} {second} use s use t use s as n use t as n", "n/m=p")
    == "{first} define s_2 [ choice m [ q: 1 ] ] {second} "
      + "define t_2 [ choice k when m = q [ x: 1 ] ] use s use t use s_2 as n use t_2 as n"
}

// By the time that t is used as n, its s has already been pruned in the other branch.
test "a subtree is copied if just one that it uses differs" {
  inner = "define s [ choice m [ p: 0.5 q: 0.5 ] ]"
  uses = "use t choice a [x: 0.5 [use s as n], y: 0.5 [use t as n]]"
  expect pruned("{inner} define t [use s] {uses}", "n/m=p")
    == "{inner} define s_2 [ choice m [ q: 1 ] ] define t [ use s ] define t_2 [ use s_2 ] "
      + "use t choice a [ x: 0.5 [ use s_2 as n ] y: 0.5 [ use t_2 as n ] ]"
}

test "a test is dropped once only another branch has its alternative" {
  other = "y: 0.5 [ choice k [ p: 0.5 q: 0.5 ] ] ]"
  asker = "choice c when k = p or m = p [ x: 1 ]"
  expect pruned(
    "choice a [x: 0.5 [choice m [p: 0.5, q: 0.5 [choice k [p: 1]]] {asker}] {other}",
    "m=q",
  ) == "choice a [ x: 0.5 [ choice m [ p: 1 ] choice c when m = p [ x: 1 ] ] {other}"
}

test "a test is dropped once it's only under its alternative's siblings" {
  subtree = "define s [choice c when not a = x [p: 1]]"
  uses = "choice a [x: 0.5 [choice b [p: 0.5, q: 0.5 [use s]]], y: 0.5 [use s]]"
  expect pruned("{subtree} {uses}", "b=q")
    == "define s [ choice c [ p: 1 ] ] choice a [ x: 0.5 [ choice b [ p: 1 ] ] y: 0.5 [ use s ] ]"
}

test "a copy loses a test that's in another branch at all of its own uses" {
  subtree = "define s [ choice c when not /k = p [ p: 0.5 q: 0.5 ] ]"
  uses = "choice a [ x: 0.5 [ use s as n ] y: 0.5 [ choice k [ p: 0.5 q: 0.5 ] use s as e ] ]"
  expect pruned("{subtree} {uses}", "n/c=p")
    == "define s_2 [ choice c [ q: 1 ] ] {subtree} {uses.replace("s as n", "s_2 as n")}"

  // While it isn't copied, one use keeps the test for all of them.
  expect pruned("{subtree} {uses} choice z [p: 0.5, q: 0.5]", "z=p")
    == "{subtree} {uses} choice z [ q: 1 ]"
}

test "uses that lose a test for different reasons still share a subtree" {
  subtree = "define s [choice c when not k = p [x: 1]] define t [choice k [p: 0.5, q: 0.5]]"
  uses = "use t use s choice a [x: 0.5 [use s as n], y: 0.5 [use t as n]]"
  expect pruned("{subtree} {uses}", "k=p")
    == "define s [ choice c [ x: 1 ] ] define t_2 [ choice k [ q: 1 ] ] "
      + "define t [ choice k [ p: 0.5 q: 0.5 ] ] "
      + "use t_2 use s choice a [ x: 0.5 [ use s as n ] y: 0.5 [ use t as n ] ]"
}

test "a copy doesn't take another subtree's name, and the subtrees stay in order" {
  tree =
    "define s_2 [choice k [x: 1]] define s [choice m [p: 0.5, q: 0.5]] use s use s as n use s_2"
  expect pruned(tree, "n/m=p")
    == "define s_2 [ choice k [ x: 1 ] ] define s [ choice m [ p: 0.5 q: 0.5 ] ] "
      + "define s_3 [ choice m [ q: 1 ] ] use s use s_3 as n use s_2"
}

test "an alternative has to exist, and to have a sibling wherever it's offered" {
  tree = "choice a [x: 0.5 [choice b [p: 0.5, q: 0.5]], y: 0.5 [choice b [p: 1]]]"
  expect pruned(tree, "c=p") fails :no_such_choice
  expect pruned(tree, "a=p") fails :no_such_alternative
  expect pruned(tree, "b=p") fails :only_alternative
}

fn picks_in(tree: reference.RandomTree) -> List<Text> {
  Set.of(tree.outcomes().flat_map(outcome => outcome.picks)).keys()
}

test "the printed tree has just the other models, reweighted" (seed: u32, which: u16) {
  tree = reference.valid_tree(seed)
  picks = picks_in(tree)
  check_pruning(tree, picks[which % picks.size])
}

// These are the trees in which pruning often leaves a test in another branch.
test "so it has whatever is removed from 100 branching trees" {
  for seed in 3..400 by 4 {
    tree = reference.valid_tree(u32(seed))
    for removed in picks_in(tree) { check_pruning(tree, removed) }
  }
}

fn check_pruning(tree: reference.RandomTree, removed: Text) {
  (before, after) = (tree.outcomes(), tree.outcomes(removed))

  // If a choice is left with no alternative, the paths to it are lost along with their weight.
  weights = after.map(outcome => Fraction(nat(outcome.numerator), nat(outcome.denominator)))
  text = pruned(tree.text(), removed) catch Refusal(refusal) {
    expect refusal == :only_alternative
    expect Weights(weights) fails :wrong_sum(_)
    return
  }

  diagram = Diagram(parser.parse(text))
  expect diagram.count() == nat(before.count(outcome => not outcome.picks.has(removed)))
  for at, outcome in after {
    model = models.numbered(diagram, nat(at + 1)) else panic("the count is right")
    expect model.decisions.map(decision => "{decision.pick}") == outcome.picks
    expect model.weight() == weights[at]
  }
}

fn picks_of_models(text: Str) -> List<List<Text>> {
  diagram = Diagram(parser.parse(text))
  var all = List<List<Text>>()
  while models.numbered(diagram, nat(all.size + 1)) is some(model) {
    all.push(model.decisions.map(decision => "{decision.pick}"))
  }

  all
}

// Later rounds start from trees that have copied subtrees and rewritten conditions.
test "a printed tree can be pruned again and again" (seed: u32, rounds: [u16; 5]) {
  tree = reference.valid_tree(seed)
  var text = tree.text(), left = tree.outcomes().map(outcome => copy outcome.picks)
  for which in rounds {
    picks = Set.of(left.flat_map(model => copy model)).keys()
    removed = picks[which % picks.size]
    text = pruned(text, removed) catch Refusal(refusal) {
      expect refusal == :only_alternative
      continue
    }

    left.retain(model => not model.has(removed))
    expect picks_of_models(text) == left
  }
}

// Returns the fewest bytes for each table that a tree is counted in.
fn least_table_bytes(tree: Tree) -> Int {
  var low = 0, high = 1 << 20
  while low < high {
    middle = (low + high) / 2
    _ = Diagram(tree, middle) catch _ {
      low = middle + 1
      continue
    }

    high = middle
  }

  low
}

test "a tree that's at the limit is pruned just if the rest is within it" (seed: u32, which: u16) {
  tree = reference.valid_tree(seed)
  picks = picks_in(tree)
  (choice, some(alternative)) = picks[which % picks.size].cut('=') else panic("not a pick")
  _ = is_rest_within_limit(tree.text(), Pick { choice, alternative }) catch Refusal(refusal) {
    expect refusal == :only_alternative
    return
  }
}

test "the rest may be harder to count than the whole" {
  faults = repeated(5, at => "choice f{at} {halves}")
  slips = repeated(5, at => "choice s{at} when z = r or f{at} = x [x: 1]")
  tests = repeated(5, at => "s{at} = x or")
  text = "{faults} choice z [r: 0.5, other: 0.5] {slips} choice last when {tests} z = other [x: 1]"
  expect not is_rest_within_limit(text, Pick { choice: "z", alternative: "r" })
  expect is_rest_within_limit(text, Pick { choice: "f0", alternative: "x" })
}

// Prunes a tree under the least limit that it's counted in, and checks that it's refused just if
// it has to be.
fn is_rest_within_limit(text: Str, removed: Pick) -> Bool {
  tree = parser.parse(text)
  (rest, bytes) = (prune(tree, Diagram(tree), removed), least_table_bytes(tree))
  is_within = least_table_bytes(parser.parse(rest.notation())) <= bytes
  if is_within {
    expect prune(tree, Diagram(tree, bytes), removed, bytes).notation() == rest.notation()
  } else {
    expect prune(tree, Diagram(tree, bytes), removed, bytes) fails Refusal(:unreadable(_))
  }

  is_within
}
