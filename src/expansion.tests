import ./helpers { repeated }

fn expanded(text: Str) -> Expansion {
  var budget = Budget()
  expand(parser.parse(text), edit budget)
}

fn names(text: Str) -> Text { expanded(text).sites.map(site => site.name).join(" ") }

fn refusal(text: Str) -> Text {
  _ = expanded(text) catch e { return "{e.offset}: {e.message}" }
  "accepted"
}

const fault = "define fault [choice mmax [low: 1]] "

test "a label goes in front of a subtree's names" {
  expect names("{fault} use fault use fault as north") == "mmax north/mmax"
  expect names("{fault} define zone [use fault as a use fault] use zone as west")
    == "west/a/mmax west/mmax"
}

test "branches share the sites of a subtree that they both use" {
  expect names("{fault} choice source [a: 0.5 [use fault] b: 0.5 [use fault]]") == "mmax source"
}

test "a name may be chosen in two branches, but not twice on one path" {
  expect names("choice a [x: 0.5 [choice b [p: 1]] y: 0.5 [choice b [q: 1]]]") == "b b a"
  expect refusal("choice a [x: 1] choice a [y: 1]") == "16: a is chosen twice on one path"
  expect refusal("choice a [x: 1 [choice a [y: 1]]]") == "0: a is chosen twice on one path"
  expect refusal("{fault}use fault use fault") == "46: mmax is chosen twice on one path"
}

test "a subtree has to be used" {
  expect refusal("{fault} define zone [use fault] choice a [x: 1]")
    == "37: the subtree zone is never used"
}

test "subtrees that would overflow the stack are refused" {
  var text = "define s0 [choice a [x: 1]]"
  for level in 1..=5000 { text.add(" define s{level} [use s{level - 1}]") }
  expect refusal("{text} use s5000")
    == "{try text.find_bytes("use s2999]")}: this is nested more than 2000 levels deep"
}

test "the deepest nesting that the parser allows is accepted" {
  opening = repeated(max_nesting, level => "choice c{level} [x: 1 [", "")
  expect refusal("{opening} choice last [x: 1] {"]]".repeat(max_nesting)}") == "accepted"
}

test "a subtree's depth counts at every use, whichever comes first" {
  // Under q, b is inside 1,998 uses and two brackets.
  (shallow, deep) = ("p: 0.5 [use s0]", "q: 0.5 [use s{max_nesting - 3}]")
  alternatives = each("{shallow} {deep}", "{deep} {shallow}")
  wrappers = repeated(max_nesting - 3, at => "define s{at + 1} [use s{at}]")
  text = "define s0 [choice a [x: 1 [choice b [x: 1]]]] {wrappers}"
  expect refusal("{text} choice r [{alternatives}]") == "accepted"
  expect refusal("{text} choice outer [x: 1 [choice r [{alternatives}]]]")
    == "{try text.find_bytes("use s0]")}: this is nested more than 2000 levels deep"
}

test "a condition has to name a choice and an alternative that exist" {
  expect refusal("choice a [x: 1] choice b when a = x [y: 1]") == "accepted"
  expect refusal("choice b when not a = x [y: 1]")
    == "0: b depends on a=x, but there's no such choice"
  expect refusal("choice a [x: 1] choice b when a = x or a = z [y: 1]")
    == "16: b depends on a=z, but a has no such alternative"
}

test "a condition can't look ahead" {
  tree = each(
    "choice b when a = x [y: 1] choice a [x: 1]",
    "choice b when a = x [y: 1 [choice a [x: 1]]]",
    "choice a when not a = x [x: 1]",
  )

  expect refusal(tree) == "0: this choice depends on a, which isn't chosen yet"
}

test "a subtree's condition is checked at each use" {
  expect refusal("""
    define s [choice b when a = x [y: 1]]
    choice top [p: 0.5 [choice a [x: 1] use s] q: 0.5 [use s choice a [x: 1]]]
    """)
    == "10: this choice depends on a, which isn't chosen yet"
}

test "under a label, a name is local unless it starts with a slash" {
  expect refusal("define s [choice b when /a = x [y: 1]] choice a [x: 1] use s as n") == "accepted"
  expect refusal("{fault} use fault as n choice b when n/mmax = low [y: 1]") == "accepted"
  expect refusal("define s [choice b when a = x [y: 1]] choice a [x: 1] use s use s as n")
    == "10: n/b depends on n/a=x, but there's no such choice (for the one outside, write /a)"
}
