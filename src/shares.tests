import ./diagram { Diagram }
import ./helpers { repeated }
import ./parser
import ./sampling { Sample }

// Rows with so many draws each, which were first drawn in this order.
fn rows_of(draws: [Int]) -> List<Drawn> {
  List.filled_by(draws.size, at => Drawn { draw: u32(at + 1), times: draws[at] })
}

expect [1, 10, 11, 100, 101, 100_000, 100_001, 1_000_000].map(size => places_needed(size))
  == [1, 1, 2, 2, 3, 5, 6, 6]

test "each share is the nearest, if those add up to one" {
  expect rounded(rows_of([21, 2, 6, 1]), 3) == [700, 67, 200, 33]
  expect rounded(rows_of([7]), 12) == [1_000_000_000_000]
  expect rounded(rows_of([999_998, 1]), 12) == [999_998_999_999, 1_000_001]
}

test "otherwise those that are closest to a half go the other way" {
  expect rounded(rows_of([1, 1, 1]), 2) == [34, 33, 33]
  expect rounded(rows_of([1, 1, 1, 1, 1, 1]), 1) == [2, 2, 2, 2, 1, 1]
  expect rounded(rows_of([1, 3, 3]), 1) == [2, 4, 4]
  expect rounded(rows_of([1, 3, 1, 3]), 2) == [13, 38, 12, 37]
}

test "a tie goes to the model that was drawn first" {
  rows = [2, 3, 1].map(draw => Drawn { draw: u32(draw), times: 1 })
  expect rounded(rows, 2) == [33, 33, 34]
}

test "no other rounding that adds up to one is nearer" (
  first: u8,
  others: List<u8>,
  wanted: Places,
) {
  draws = ([first] + others).map(times => Int(times) % 20 + 1)
  size = draws.sum()
  places = max(wanted, places_needed(size))
  (shares, one) = (rounded(rows_of(draws), places), Int(10).pow(places))
  expect shares.sum() == one and shares.all(share => share > 0)

  // `size` of these make one in the last place.
  errors = List.filled_by(draws.size, at => shares[at] * size - draws[at] * one)
  expect errors.all(error => error.abs() < size)

  // Moving one from the share that's most over to the one that's most under wouldn't help.
  expect (try errors.max()) - (try errors.min()) <= size
}

// Each of the 700 models is drawn once, and 300 of them are rounded up from 0.001 to 0.002. If
// those were the first 300, then x would have 0.65.
test "rounding doesn't favor the models with low numbers" {
  alternatives = repeated(350, at => "b{at}: 1/350")
  text = "define b [choice b [{alternatives}]] choice a [x: 0.5 [use b], y: 0.5 [use b]]"
  diagram = Diagram(parser.parse(text))
  shares = rounded(Sample(diagram, 700, each(1, 2, 3)).drawn(), 3)
  expect shares.size == 700
  expect 480 <= shares[..350].sum() <= 520
}
