fn refusal(text: Str) -> Text {
  _ = parse(text) catch e { return "{e.offset}: {e.message}" }
  "accepted"
}

test "a tree prints in a standard layout, which reads back the same" {
  printed = """
    choice source [
      faults: 0.6 [
        choice mmax [
          7.0: 1/3
          7.5: 2/3
        ]
      ]
      Tōhoku: 0.4
    ]

    """

  text = "choice source[faults:3/5[choice mmax[7.0: 1/3, 7.5: 4/6,]] # why\r\n Tōhoku : .40 []]"
  expect parse(text).notation() == printed
  expect parse(printed).notation() == printed
}

test "bad weights are refused" {
  expect refusal("choice a [x: 0.5, y: 0.4]") == "0: the weights of a add up to 0.9, not 1"
  expect refusal("choice a [x: 1 [choice b []]]") == "16: the weights of b add up to 0, not 1"
  expect refusal("choice a [x: 1, y: 0]") == "0: a=y has a weight of 0, so leave it out"
  expect refusal("choice a [x: -1, y: 2]")
    == "13: expected a weight such as 0.25 or 1/3, but found '-1'"
}

test "bad notation is refused" {
  expect refusal("# nothing") == "9: the tree has no choices"
  expect refusal("choices a [x: 1]")
    == "0: expected 'choice', 'use' or 'define', but found 'choices'"
  expect refusal("choice a [x: 1]]") == "15: expected 'choice', 'use' or 'define', but found ']'"
  expect refusal("choice a/b [x: 1]") == "7: expected the choice's name, but found 'a/b'"
  expect refusal("choice a [x 1]") == "12: expected ':', but found '1'"
  expect refusal("choice a [x: 0.5, x: 0.5]") == "18: a has two alternatives named x"
  expect refusal("choice a [x: 1")
    == "14: expected an alternative or ']', but found the end of the file"
}

test "a comma may only follow an alternative" {
  expect refusal("choice a [x: 0.5 [choice b [p: 1,]], y: 0.5,]") == "accepted"
  tree = each(
    "choice a [x: 1], choice b [x: 1]",
    "choice a [x: 1 [choice b [x: 1], choice c [x: 1]]]",
    "define s [choice a [x: 1]] use s, use s as n",
    "choice a [, x: 1]",
    "choice a [x: 0.5,, y: 0.5]",
  )

  expect refusal(tree).ends_with("but found ','")
}

test "a name with a combining mark is refused" {
  expect refusal("choice \u{e9} [x: 1]") == "accepted"
  expect refusal("choice e\u{301} [x: 1]") == "8: expected '[', but found '\u{301}'"
}

test "nesting that would overflow the stack is refused" {
  expect refusal("choice a [x: 1 [".repeat(5000)).ends_with("nested more than 2000 levels deep")
}

test "subtrees are printed first" {
  expect parse("choice a [x: 1] define s [choice b [y: 1]] use s use s as n").notation()
    == "define s [\n  choice b [\n    y: 1\n  ]\n]\n\nchoice a [\n  x: 1\n]\nuse s\nuse s as n\n"
}

test "a subtree is defined once, before it's used" {
  expect refusal("use s") == "0: no subtree named s is defined before this"
  expect refusal("define s [use s]") == "10: no subtree named s is defined before this"
  expect refusal("define s []") == "0: the subtree s has no choices"
  expect refusal("define s [choice a [x: 1]] define s []") == "27: the subtree s is defined twice"
}

fn when(condition: Str) -> Text { "choice c when {condition} [x: 1]" }

fn reprinted(condition: Str) -> Text {
  parse(when(condition)).notation().lines()[0].trim_prefix("choice c when ").trim_suffix(" [")
}

test "conditions keep their grouping" {
  expect reprinted("a=x or not b=y and /n/c=z") == "a = x or not b = y and /n/c = z"
  expect reprinted("not(a=x or b=y)and((c=z))") == "not (a = x or b = y) and c = z"
  expect reprinted("not not = and and or = or") == "not not = and and or = or"
}

test "a condition reads back just as it was" {
  condition = each("(a = x or b = x) or c = x", "(a = x and b = x) and not (c = x or (d = x))")
  [:choice(first)] = parse(when(condition)).items else panic("it has one choice")
  [:choice(again)] = parse(when(reprinted(condition))).items else panic("it has one choice")
  expect first.condition == again.condition
}

test "the deepest condition is printed no deeper" {
  deepest = "{"a = x and (a = y or ".repeat(max_nesting)}a = x and a = y{")".repeat(max_nesting)}"
  expect reprinted(deepest) == deepest
}

test "bad conditions are refused" {
  expect refusal(when("")) == "15: expected a condition such as source = faults, but found '['"
  expect refusal(when("a != x")) == "16: expected '=', but found '!'"
  expect refusal(when("(a = x")) == "21: expected ')', but found '['"
  expect refusal(when(each("(", "not ").repeat(5000))).ends_with("more than 2000 levels deep")
}
