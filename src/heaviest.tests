import ./helpers { halves, repeated }
import ./parser
import ./reference

fn heaviest(text: Str, rows: Int, table_bytes: Int = budget.table_limit) -> List<Text> {
  var numbers = List<Text>()
  diagram = Diagram(parser.parse(text), table_bytes)
  each_heaviest(diagram, rows, model => numbers.push("{model.number}"))
  numbers
}

test "the heaviest model needn't take the heaviest alternative" {
  tree = "choice a [x: 0.6, y: 0.4] choice b when a = x [p: 0.45, q: 0.55]"
  expect heaviest(tree, Int.max_value()) == ["3", "2", "1"]
}

test "weights too close for a float are told apart" {
  tree = "choice a [x: 0.499999999999999999999999, y: 0.500000000000000000000001]"
  expect heaviest(tree, 1) == ["2"]
}

test "ties among 2^200 models go to the lowest numbers" {
  tree = repeated(200, at => "choice c{at} {halves}")
  expect heaviest(tree, 4) == ["1", "2", "3", "4"]
}

test "the heaviest are those of sorting every model" (seed: u32) {
  tree = reference.valid_tree(seed)
  outcomes = tree.outcomes()
  var order = List.filled_by(outcomes.size, at => at)
  order.sort_with((a, b) => {
    i128(outcomes[a].numerator) * outcomes[b].denominator
      > i128(outcomes[b].numerator) * outcomes[a].denominator
  })

  for rows in [1, 2, 5, outcomes.size + 1] {
    expect heaviest(tree.text(), rows) == order.first_items(rows).map(at => "{at + 1}")
  }
}

test "they're the same, however few orders there's room to keep" (seed: u32, spare: u8) {
  text = reference.valid_tree(seed).text()

  // Start from about the least that the tree is counted in.
  var bytes = Int(spare)
  loop {
    numbers = heaviest(text, 50, bytes) catch _ {
      bytes += 1 + bytes / 4
      continue
    }

    expect numbers == heaviest(text, 50)
    break
  }
}

test "they're found with no room at all" {
  tree = "choice a [x: 0.6 [choice b [p: 0.45 [choice c [p: 0.1, q: 0.9]], q: 0.55]], y: 0.4]"
  expect heaviest("choice top [x: 0.3, y: 0.7 [{tree}]]", 9, 0) == ["1", "5", "4", "3", "2"]
}

// Returns the numbers that were found with so much room for candidates, and why it stopped early.
fn ranked_within(text: Str, rows: Int, queue_bytes: Int) -> (List<Text>, Text?) {
  var numbers = List<Text>()
  diagram = Diagram(parser.parse(text))
  each_heaviest(diagram, rows, queue_bytes, model => numbers.push("{model.number}")) catch e {
    return (numbers, e.message)
  }

  (numbers, none)
}

test "with any room, none is skipped, and a stop says how many were found" (
  seed: u32,
  extra: u8,
  bytes: u16,
) {
  (text, rows) = (reference.valid_tree(seed).text(), Int(extra) + 1)
  all = heaviest(text, rows)
  (numbers, reason) = ranked_within(text, rows, bytes % 4000)
  expect numbers == all.first_items(numbers.size)
  if numbers == all {
    expect reason is none
  } else {
    expect reason == "more rows wouldn't fit in 2 GB: there was room for {numbers.size} rows"
  }
}

test "a row needs room for one candidate, however many choices it has or rows are wanted" {
  tree = repeated(100, at => "choice c{at} [x: 0.75, y: 0.25]")

  // A number has up to 100 bits, and a ratio is 1/3 or 1/9.
  expect ranked_within(tree, 50, 50 * (200 + 2 * 12)).1 is none
  expect ranked_within(tree, 999_999_999, 50 * (200 + 2 * 12)).0.size > 50
}

test "a ranking stops just if its candidates are over the room, by the prices in README.md" {
  tree = "choice a [x: 0.999, y: 0.001]"
  expect ranked_within(tree, 2, 202).0 == ["1", "2"]
  expect ranked_within(tree, 2, 201).0 == ["1"]
  expect ranked_within(tree, 1, 0).1 is none
}
