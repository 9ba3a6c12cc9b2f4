// Reads the bracketed notation, and checks each choice's weights.

import scan
import unicode
import ./condition { Condition, Pick, conjunction, constant, disjunction }
import ./fraction { Fraction }
import ./tree { Alternative, Choice, Item, Mistake, Subtree, Tree, Use }
import ./weights { Weights }

// Far more than any real tree needs, and few enough to fit on the stack.
pub const max_nesting = 2000

type Parser { input: scan.Scanner, subtrees: Map<Text, Size> = Map() }

pub fn parse(text: Str) -> Tree {
  var parser = Parser { input: scan.new(text, scan.Comments { line: "#" }) }
  parser.tree() catch TooDeep(_) {
    fail parser.mistake("this is nested more than {max_nesting} levels deep")
  }
}

fn Parser.tree(edit self) -> Tree {
  var subtrees = List<Subtree>(), items = List<Item>()
  while @input.skip_to_token() is not none {
    offset = @input.offset()
    if @eat_keyword("define") {
      subtrees.push(@subtree(offset))
    } else {
      items.push(@item("'choice', 'use' or 'define'"))
    }
  }

  if items.is_empty() { fail @mistake("the tree has no choices") }
  Tree { subtrees, items }
}

fn Parser.subtree(edit self, offset: Size) -> Subtree {
  name = @name("the subtree's name")
  if @subtrees.has(name) {
    fail Mistake { offset, message: "the subtree {name} is defined twice" }
  }

  @expect_token("[")
  items = @block()
  if items.is_empty() {
    fail Mistake { offset, message: "the subtree {name} has no choices" }
  }

  @subtrees[name] = @subtrees.size
  Subtree { offset, name, items }
}

// Reads the items up to a closing bracket.
fn Parser.block(edit self) -> List<Item> {
  max_depth max_nesting

  var items = List<Item>()
  while not @input.eat_token("]") { items.push(@item("'choice', 'use' or ']'")) }
  items
}

fn Parser.item(edit self, expected: Str) -> Item {
  offset = @next_offset()
  if @eat_keyword("choice") { return :choice(@choice(offset)) }
  if @eat_keyword("use") { return :use(@use(offset)) }
  fail @unexpected(expected)
}

fn Parser.use(edit self, offset: Size) -> Use {
  name = @name("a subtree's name")
  subtree = @subtrees.get(name)
    else fail Mistake { offset, message: "no subtree named {name} is defined before this" }

  Use { offset, subtree, label: if @eat_keyword("as") { @name("a label") } else { none } }
}

fn Parser.choice(edit self, offset: Size) -> Choice {
  name = @name("the choice's name")
  condition = if @eat_keyword("when") { @condition() } else { constant(true) }
  @expect_token("[")
  var alternatives = List<Alternative>(), written = List<Fraction>(), seen = Set<Text>()
  while not @input.eat_token("]") {
    start = @next_offset()
    label = @name("an alternative or ']'")
    if seen.has(label) {
      fail Mistake { offset: start, message: "{name} has two alternatives named {label}" }
    }

    seen.add(label)
    @expect_token(":")
    written.push(@weight())
    items: List<Item> = if @input.eat_token("[") { @block() } else { [] }
    alternatives.push(Alternative { name: label, items })
    _ = @input.eat_token(",")
  }

  weights = Weights(written) catch e {
    message = match e {
      :zero(at) => "{name}={alternatives[at].name} has a weight of 0, so leave it out"
      :wrong_sum(sum) => "the weights of {name} add up to {sum}, not 1"
    }

    fail Mistake { offset, message }
  }

  Choice { offset, name, condition, alternatives, weights: Frozen.of(weights) }
}

// `not` binds most tightly, then `and`, and then `or`.
fn Parser.condition(edit self) -> Condition {
  var terms = List<Condition>()
  loop {
    match @conjunction() {
      // An `or` in an `or` is printed without its parentheses, and has to read back the same.
      :any_of(inner) => terms.append(inner)
      term => terms.push(term)
    }

    if not @eat_keyword("or") { return disjunction(terms) }
  }
}

fn Parser.conjunction(edit self) -> Condition {
  var terms: List<Condition> = [@term()]
  while @eat_keyword("and") { terms.push(@term()) }
  conjunction(terms)
}

fn Parser.term(edit self) -> Condition {
  max_depth max_nesting + 1  // The innermost term has no parentheses.

  if @input.eat_token("(") {
    inner = @condition()
    @expect_token(")")
    return inner
  }

  word = eat_word(edit @input)
  if word.is_empty() { fail @unexpected("a condition such as source = faults") }
  if @input.eat_token("=") {
    return :picked(Pick { choice: word, alternative: @name("an alternative") })
  }

  if word != "not" { fail @unexpected("'='") }
  :negation(@term())
}

fn Parser.weight(edit self) -> Fraction {
  weight = fraction.parse(@peek_word()) else fail @unexpected("a weight such as 0.25 or 1/3")
  _ = eat_word(edit @input)
  weight
}

fn Parser.name(edit self, expected: Str) -> Text {
  name = @peek_word()
  if name.is_empty() or name.has('/') { fail @unexpected(expected) }
  eat_word(edit @input)
}

// Names, keywords and weights are all words.
fn is_in_word(c: Char) -> Bool {
  if Int(c) < 128 {
    c is 'a'..='z' | 'A'..='Z' | '0'..='9' | '_' | '.' | '-' | '+' | '/'
  } else {
    unicode.is_letter(c)
  }
}

fn eat_word(edit input: scan.Scanner) -> Text {
  _ = input.skip_to_token()
  input.eat_chars_while(is_in_word)
}

fn Parser.peek_word(self) -> Text {
  var ahead = copy @input
  eat_word(edit ahead)
}

fn Parser.eat_keyword(edit self, keyword: Str) -> Bool {
  @peek_word() == keyword and @input.eat_token(keyword)
}

fn Parser.expect_token(edit self, token: Str) {
  if not @input.eat_token(token) { fail @unexpected("'{token}'") }
}

fn Parser.next_offset(edit self) -> Size {
  _ = @input.skip_to_token()
  @input.offset()
}

fn Parser.unexpected(edit self, expected: Str) -> Mistake {
  _ = @input.skip_to_token()
  word = @peek_word()
  found = match @input.peek() {
    none => "the end of the file"
    some(c) => if word.is_empty() { "'{c}'" } else { "'{word}'" }
  }

  @mistake("expected {expected}, but found {found}")
}

fn Parser.mistake(self, message: Str) -> Mistake { Mistake { offset: @input.offset(), message } }
