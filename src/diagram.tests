import ./helpers { doubling_subtrees, halves, repeated }
import ./parser
import ./reference

fn count(text: Str) -> Nat { Diagram(parser.parse(text)).count() }

fn power(base: u64, exponent: Size) -> Nat { Nat.from_u64(base).pow(exponent) }

test "choices in a row multiply, and nested ones add" {
  expect "{count("choice a {halves} choice b [p: 0.2, q: 0.3, r: 0.5]")}" == "6"
  expect "{count("choice a [x: 0.5 [choice b {halves} choice c {halves}], y: 0.5]")}" == "5"
}

test "a choice that doesn't apply doesn't multiply the count" {
  two = "choice a {halves} choice b when a = x {halves}"
  expect "{count(two)}" == "3"

  // Where b isn't made, b = x and b = y are both false.
  expect "{count("{two} choice c when b = x or b = y {halves}")}" == "5"
  expect "{count("{two} choice c when not b = x and not b = y {halves}")}" == "4"
}

test "subtrees that share subtrees aren't written out" {
  levels = doubling_subtrees(100)
  last = "define s0 [choice last when top = x and c50 = x {halves}]"
  expect count("{last} {levels} choice top {halves} use s100") == power(2, 99).mul(Nat.from_u64(5))
}

test "conditions far from their choices are counted separately" {
  faults = repeated(100, at => "choice f{at} {halves}")
  slips = repeated(100, at => "choice s{at} when f{at} = x {halves}")
  expect count("choice top [x: 1 [{faults} {slips}]]") == power(3, 100)
}

test "one condition can ask about many choices" {
  faults = repeated(100, at => "choice f{at} {halves}")
  all = repeated(100, at => "f{at} = x", " and ")
  expect count("{faults} choice last when {all} {halves}") == power(2, 100).add(Nat.from_u64(1))
}

test "the count is that of following every path" (seed: u32) {
  tree = reference.valid_tree(seed)
  expect "{count(tree.text())}" == "{tree.outcomes().size}"
}

test "a choice that no path reaches is refused" {
  start = "choice a [x: 0.5 [choice b {halves}], y: 0.5] "
  condition = each("a = x and a = y", "a = y and b = x", "not (a = x or a = y)")
  expect count("{start}choice c when {condition} [x: 1 [choice d [x: 1]]]") fails Mistake {
    offset,
    message,
  }
    and offset == start.size
    and message == "c never applies, since no path to it meets its condition"
}

test "a test of a choice under a sibling alternative, earlier or later, is refused" {
  (asker, asked) = ("x: 0.5 [choice c when not b = x {halves}]", "y: 0.5 [choice b {halves}]")
  tree = each("choice a [{asker} {asked}]", "choice a [{asked} {asker}]")
  condition = each("b = x", "not b = x", "a = x or b = x", "a = x and not (not a = x or b = x)")
  expect count(tree.replace("not b = x", condition)) fails Mistake { offset, message }
    and offset == tree.find_bytes("choice c")
    and message == "c depends on b=x, but only another branch offers that"
}

test "a subtree's test is refused only if it's in another branch at every use" {
  subtree = "define s [choice c when not /b = x {halves}]"
  (first, second) = each(("use s", "use s"), ("use s as p", "use s as q"))
  tree = "{subtree} choice a [x: 0.5 [{first}], y: 0.5 [choice b {halves}]]"
  expect "{count("{tree} use s as last")}" == "7"
  expect "{count(tree.replace("{halves}]]", "{halves} {second}]]"))}" == "5"
  expect count(tree.replace("[{first}]", "[{first} use s as r]")) fails Mistake { offset: 10, .. }
}

test "a test under another of its choice's own alternatives is refused, however deep" {
  condition = each("a = x", "not a = x", "a = y or a = x")
  asker = "choice c when {condition} {halves}"
  tree = "choice a [x: 0.5, y: 0.5 [{each(asker, "choice b [p: 1 [{asker}]]")}]]"
  expect count(tree) fails Mistake { offset, message }
    and offset == tree.find_bytes("choice c")
    and message == "c depends on a=x, but only another branch offers that"
}

test "a subtree's test is refused if each use is in another branch, in one sense or the other" {
  subtree = "define s [choice c when not /a = x {halves}]"
  tree = "{subtree} choice top [p: 0.5 [use s], q: 0.5 [choice a [x: 0.5, y: 0.5 [use s]]]]"
  expect count(tree) fails Mistake { offset: 10, message } and message.contains("another branch")
  expect "{count(tree.replace("a [x: 0.5,", "a [x: 0.5 [use s],"))}" == "5"
  expect "{count("{tree} use s as last")}" == "9"
}

test "a test of the alternative that it's under, or that only a condition rules out, is accepted" {
  expect "{count("choice a [x: 0.5, y: 0.5 [choice c when a = y {halves}]]")}" == "3"
  two = "choice a {halves} choice b when a = x {halves}"
  expect "{count("{two} choice c when a = y and not b = x {halves}")}" == "4"
}

test "a subtree's choice needn't apply at every use" {
  subtree = "define s [choice b when /a = x {halves}]"
  expect "{count("{subtree} choice a [x: 0.5 [use s as p], y: 0.5 [use s as q]]")}" == "3"
}

// A tree with several flaws may be refused for any of them.
fn check_verdict(tree: reference.RandomTree) {
  (text, flaws) = (tree.text(), tree.flaws())
  if flaws.is_empty() {
    expect "{count(text)}" == "{tree.outcomes().size}"
  } else {
    expect count(text) fails Mistake { offset, message } and flaws.any(flaw => {
      message.cut_text(" (for the one outside").0 == flaw.message
        and (flaw.fork.map(fork => text[..offset].ends_with(reference.id_line(fork))) else true)
    })
  }
}

test "a random tree is refused just if it has a flaw, which is named and placed" (seed: u32) {
  check_verdict(reference.any_tree(seed))
}

// These are known to have every kind of mistake.
test "so is each of the first 400 random trees" {
  for seed in 0..400 { check_verdict(reference.any_tree(seed)) }
}
