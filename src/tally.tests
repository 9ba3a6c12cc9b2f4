import ./diagram { Diagram }
import ./helpers { doubling_subtrees, nat, repeated }
import ./parser
import ./reference

fn rows_of(
  text: Str,
  size: Int,
  seed: u32,
  command_bytes: Int = budget.command_limit,
) -> List<Row> {
  diagram = Diagram(parser.parse(text))
  var rows = List<Row>()
  sample = Sample(diagram, size, seed, command_bytes)
  Tally(sample).each_row(row => rows.push(row))
  rows
}

test "each row has the weight of the models that take it, and the draws that do" (
  shape: u32,
  extra: u8,
  seed: u32,
) {
  tree = reference.valid_tree(shape)
  size = extra % 50 + 1
  (rows, outcomes, draws) =
    (rows_of(tree.text(), size, seed), tree.outcomes(), tree.draws(size, seed))
  expect rows.map(row => "{row.pick}") == tree.picks()

  var common = 1
  for outcome in outcomes {
    common *= outcome.denominator / common.gcd(outcome.denominator)
  }

  for row in rows {
    takers = outcomes.filter(outcome => outcome.picks.has("{row.pick}"))
    total = takers.sum(outcome => outcome.numerator * (common / outcome.denominator))
    expect row.weight == Fraction(nat(total), nat(common))
    expect row.draws == draws.count(picks => picks.has("{row.pick}"))
  }
}

test "subtrees that share subtrees aren't written out" {
  levels = doubling_subtrees(100, "0.25", "z: 0.5")
  rows = rows_of("define s0 [choice last [x: 1]] {levels} use s100", 8, 1)
  expect rows.size == 301
  expect rows[300].weight == Fraction(nat(1), nat(1).shl(100))
}

test "weights that are too long to hold are refused, though the draws fit" {
  long = "[x: 0.{"7".repeat(600)}, y: 0.{"2".repeat(599)}3]"
  links = repeated(30, at => "choice c{at + 1} when c{at} = x {long}")
  chain = "choice c0 {long} {links}"
  expect Sample(Diagram(parser.parse(chain)), 1, 1, 200_000) succeeds
  expect rows_of(chain, 1, 1, 200_000) fails TooLarge { message } and message.contains("weights")
  expect rows_of(chain, 1, 1, 700_000) == rows_of(chain, 1, 1)
}
