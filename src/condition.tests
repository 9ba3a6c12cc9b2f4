fn picked(choice: Str) -> Condition { :picked(Pick { choice, alternative: "x" }) }

fn knowing(answers: [(Str, Bool)]) -> Map<Pick, Bool> {
  Map.of(answers, ((choice, is_taken)) => (Pick { choice, alternative: "x" }, is_taken))
}

test "known answers drop out of a condition" {
  condition = disjunction([conjunction([picked("a"), picked("b")]), negated(picked("c"))])
  expect condition.given(knowing([])) == condition
  expect condition.given(knowing([("a", true)])).notation() == "b = x or not c = x"
  expect condition.given(knowing([("a", false)])).notation() == "not c = x"
  expect condition.given(knowing([("c", false)])).is_constant(true)
  expect condition.given(knowing([("b", false), ("c", true)])).is_constant(false)
}

test "with every answer known, a condition is a constant" (condition: Condition, answer: Bool) {
  settled = condition.given(Map.of(condition.picks(), pick => (pick, answer)))
  expect settled.is_constant(true) or settled.is_constant(false)
}
