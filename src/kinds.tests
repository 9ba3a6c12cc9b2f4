import ./parser

// Returns the kinds of r's alternatives 1 to 5, as in "12 345".
fn kinds_by(written: Str) -> Text {
  tree = parser.parse("choice c when {written} [x: 1]")
  [:choice(choice)] = tree.items else panic("there's one choice")
  var kinds = Kinds("r"), members = Map<List<Size>, Text>()
  kinds.split_by(choice.condition)
  for number in 1..=5 {
    members.get_or_insert(kinds.of(Pick { choice: "r", alternative: "{number}" }), "")
      .add("{number}")
  }

  members.values().join(" ")
}

test "the alternatives in one list are of a kind, however it's written" {
  expect kinds_by(
    each(
      "r = 1 or r = 2 or r = 1",
      "not r = 1 and (g = 3 and not r = 2)",
      "g = 3 and not (r = 2 or not not r = 1)",
    )
  ) == "12 345"
}

test "those that a condition can tell apart aren't" {
  expect kinds_by("r = 1 or not r = 2") == "1 2 345"
  expect kinds_by("(r = 1 or r = 2) and g = x or r = 2 or r = 3") == "1 2 3 45"
}
