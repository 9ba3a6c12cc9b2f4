fn weights(written: Str) -> Weights {
  Weights(written.words().map(word => fraction.parse(word) else panic("not a fraction")))
}

fn shown(weights: Weights) -> Text {
  List.filled_by(weights.fractions.size, at => "{weights.at(at)}").join(" ")
}

test "weights that add up to one are kept as they were written" {
  written = each("1", "0.1 0.2 0.7", "1/3 1/3 1/3", "0.5 1/3 1/6", "0.1 ".repeat(9) + "0.1")
  expect shown(weights(written)) == written
}

test "weights that are nearly right are refused, with their sum" {
  expect weights("0.333 0.333 0.333") fails :wrong_sum(sum) and "{sum}" == "0.999"
  expect weights(each("", "2", "0.5 0.50000000000000000000000000000001")) fails :wrong_sum(_)
}

test "a weight of zero is refused" { expect weights("1 0") fails :zero(1) }

test "removing a weight keeps the ratios of the others" {
  expect shown(weights("0.2 0.6 0.2").without(0)) == "0.75 0.25"
  expect shown(weights("0.1 0.7 0.2").without(1)) == "1/3 2/3"
  expect shown(weights("0.001 0.999").without(1)) == "1"
}
