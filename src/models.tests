import ./parser
import ./reference
import ./weights { Weights }

fn nat(number: Int) -> Nat { Nat.from_u64(u64(number)) }

test "each number gives the model and weight that following every path does" (seed: u32) {
  sample = reference.valid_sample(seed)
  diagram = Diagram(parser.parse(sample.text()))
  outcomes = sample.outcomes()
  for at, outcome in outcomes {
    model = try numbered(diagram, nat(at + 1))
    expect model.number == nat(at + 1)
    expect model.decisions.map(decision => "{decision.pick}") == outcome.picks
    expect model.weight() == Fraction(nat(outcome.numerator), nat(outcome.denominator))
  }

  expect numbered(diagram, nat(0)) is none
  expect numbered(diagram, nat(outcomes.size + 1)) is none
}

test "the weights of all the models add up to exactly one" (seed: u32) {
  diagram = Diagram(parser.parse(reference.valid_sample(seed).text()))
  var weights = List<Fraction>()
  while numbered(diagram, nat(weights.size + 1)) is some(model) { weights.push(model.weight()) }
  expect Weights(weights) succeeds
}

test "a model among 10^40 is found by the digits of its number" {
  digits = List.filled_by(10, digit => "{digit}: 0.1").join(" ")
  diagram = Diagram(parser.parse(List.filled_by(40, at => "choice c{at} [{digits}]").join(" ")))
  wanted = "3141592653589793238462643383279502884197"
  model = try numbered(diagram, (try fraction.parse_whole(wanted)).add(nat(1)))
  expect model.decisions.map(decision => decision.pick.alternative).join("") == wanted
}
