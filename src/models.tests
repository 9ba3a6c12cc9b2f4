import ./helpers { nat, repeated }
import ./parser
import ./reference
import ./weights { Weights }

test "each number gives the model and weight that following every path does" (seed: u32) {
  tree = reference.valid_tree(seed)
  diagram = Diagram(parser.parse(tree.text()))
  outcomes = tree.outcomes()
  for at, outcome in outcomes {
    model = try numbered(diagram, nat(at + 1))
    expect model.number == nat(at + 1)
    expect model.decisions.map(decision => "{decision.pick}") == outcome.picks
    expect model.weight() == Fraction(nat(outcome.numerator), nat(outcome.denominator))
  }

  expect numbered(diagram, nat(0)) is none
  expect numbered(diagram, nat(outcomes.size + 1)) is none
}

test "the weights of all the models add up to exactly one" (seed: u32) {
  diagram = Diagram(parser.parse(reference.valid_tree(seed).text()))
  var weights = List<Fraction>()
  while numbered(diagram, nat(weights.size + 1)) is some(model) { weights.push(model.weight()) }
  expect Weights(weights) succeeds
}

test "a model among 10^40 is found by the digits of its number" {
  digits = repeated(10, digit => "{digit}: 0.1")
  diagram = Diagram(parser.parse(repeated(40, at => "choice c{at} [{digits}]")))
  wanted = "3141592653589793238462643383279502884197"
  model = try numbered(diagram, (try fraction.parse_whole(wanted)).add(nat(1)))
  expect model.decisions.map(decision => decision.pick.alternative).join("") == wanted
}

// The counts have thousands of bits, so `taking` starts several ranges, with nodes left ready.
test "a long path's turns give the number that it was found by" {
  fault = """
    define fault [choice r [x: 0.5, y: 0.25 [choice k [p: 0.5, q: 0.5]], z: 0.25]]
    define slip [choice m when r = x or k = p [a: 0.5, b: 0.25, c: 0.25]]
    """

  faults = repeated(500, at => "use fault as f{at}")
  slips = faults.replace("fault", "slip")
  pairs = repeated(500, at => "use fault as g{at} use slip as g{at}")
  tree = each(
    "{faults} {pairs} {slips}",
    "choice s [x: 0.5 [{pairs}], y: 0.5 [{pairs}]] {faults} {slips}",
  )
  diagram = Diagram(parser.parse("{fault} {tree}"))
  count = diagram.count()
  for step in 1..=23 {
    number = (try count.mul(nat(step)).div_rem(nat(23))).quotient
    model = try numbered(diagram, number)
    expect taking(diagram, model.decisions.map(decision => u32(decision.position))) == model
  }
}
