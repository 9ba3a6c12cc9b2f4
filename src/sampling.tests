import ./helpers { doubling_subtrees, nat, repeated }
import ./parser
import ./reference

// Returns the number and the picks of every draw, in order of number.
fn draws_of(text: Str, size: DrawCount, seed: u32) -> List<(Nat, List<Text>)> {
  diagram = Diagram(parser.parse(text))
  sample = Sample(diagram, size, seed)
  sample.drawn().flat_map(drawn => {
    model = sample.model(drawn)
    List.filled(drawn.times, (model.number, model.decisions.map(decision => "{decision.pick}")))
  })
}

test "a sample is the one that the rule gives, under the models' own numbers" (
  shape: u32,
  extra: u8,
  seed: u32,
) {
  tree = reference.valid_tree(shape)
  (size, models) = (extra % 100 + 1, tree.outcomes().map(outcome => copy outcome.picks))
  positions = tree.draws(size, seed).map(picks => models.find(picks) else panic("not a model"))
  expect draws_of(tree.text(), size, seed)
    == positions.sorted().map(at => (nat(at + 1), models[at]))
}

test "every choice is balanced" (shape: u32, extra: u8, seed: u32) {
  tree = reference.valid_tree(shape)
  draws = draws_of(tree.text(), Int(extra) + 1, seed).map(draw => copy draw.1)
  expect draws.size == Int(extra) + 1
  expect tree.is_balanced(draws)
}

test "each of 400 faults has a cascade in just 30 of 100 draws" {
  uses = repeated(400, at => "use fault as f{at}")
  draws = draws_of("define fault [choice rupture [segmented: 0.7, cascade: 0.3]] {uses}", 100, 1)
  for at in 0..400 {
    expect draws.count(draw => draw.1[at].ends_with("cascade")) == 30
  }
}

test "subtrees that share subtrees aren't written out" {
  draws = draws_of("define s0 [choice last [x: 1]] {doubling_subtrees(100)} use s100", 64, 1)

  // Each use is balanced by itself, so the first six choices part all the draws.
  expect Set.of(draws.map(draw => draw.1[..6].join(" "))).size == 64
}

test "a sample is refused just if it's over the limit, by the prices in README.md" {
  diagram = Diagram(parser.parse("choice a [x: 0.5 [choice b [p: 1]], y: 0.5 [choice c [p: 1]]]"))
  bytes = 3 * (1000 + 8) + 4 * (250 + 8) + 10 * (100 + 4 * 2)
  expect Sample(diagram, 10, 1, bytes).room == 0
  expect Sample(diagram, 10, 1, bytes - 1) fails TooLarge {
    message: "this sample wouldn't fit in 2 GB: there's room for 9 draws",
  }
}

test "conditions and ties are charged for too" {
  diagram = Diagram(parser.parse("choice a [x: 1] choice b when a = x [p: 1]"))
  ties = 3 * (16 + 25 + 25) + 2 * (budget.table_limit - diagram.room)
  bytes = 2 * (1000 + 8) + 2 * (250 + 8) + ties + (100 + 4 * 2 + 1)
  expect Sample(diagram, 1, 1, bytes).room == 0
}
