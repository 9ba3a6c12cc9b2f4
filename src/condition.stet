// The conditions that follow `when`.

// One alternative of one choice.
pub data Pick { choice: Text, alternative: Text }

pub Pick is Shown {
  fn text(self) -> Text { "{@choice}={@alternative}" }
}

// `picked` is true on the paths that took that alternative, so it's false if its choice wasn't
// made.
pub type Condition =
  | picked(Pick)
  | negation(Condition)
  | all_of(List<Condition>)
  | any_of(List<Condition>)

pub fn constant(value: Bool) -> Condition {
  if value { :all_of([]) } else { :any_of([]) }
}

pub fn Condition.is_constant(self, value: Bool) -> Bool { self == constant(value) }

// Returns all that the condition asks about.
pub fn Condition.picks(self) -> List<Pick> {
  claim every pick: Pick { result.has(pick) == @asks(pick) }

  match self {
    :picked(pick) => [pick]
    :negation(inner) => inner.picks()
    :all_of(terms) | :any_of(terms) => terms.flat_map(term => term.picks())
  }
}

// As with files, a name that starts with a slash is looked up from the top of the tree.
pub fn Pick.in_full(self, prefix: Str) -> Pick {
  Pick { ..self, choice: @choice.strip_prefix("/") else "{prefix}{@choice}" }
}

pub fn Condition.in_full(self, prefix: Str) -> Condition {
  match self {
    :picked(pick) => :picked(pick.in_full(prefix))
    :negation(inner) => :negation(inner.in_full(prefix))
    :all_of(terms) => :all_of(terms.map(term => term.in_full(prefix)))
    :any_of(terms) => :any_of(terms.map(term => term.in_full(prefix)))
  }
}

// Adds no parentheses that the source didn't need, so it stays within the parser's limit on
// nesting. A constant has no notation, so leave it out or drop what it guards.
pub fn Condition.notation(self) -> Text {
  match self {
    :picked(pick) => "{pick.choice} = {pick.alternative}"
    :negation(inner) => "not {inner.operand()}"
    :all_of(terms) => terms.map(term => term.operand()).join(" and ")
    :any_of(terms) => terms.map(term => term.notation()).join(" or ")
  }
}

fn Condition.operand(self) -> Text {
  if self is :all_of(_) | :any_of(_) { "({@notation()})" } else { @notation() }
}

// What a condition means, on a path that took just these alternatives.
pub spec fn Condition.holds(self, taken: SpecSet<Pick>) -> Bool {
  match self {
    :picked(pick) => taken.has(pick)
    :negation(inner) => not inner.holds(taken)
    :all_of(terms) => every term in terms { term.holds(taken) }
    :any_of(terms) => any term in terms { term.holds(taken) }
  }
}

pub fn Condition.is_met(self, taken: Set<Pick>) -> Bool {
  claim every same: SpecSet<Pick> {
    if is_same_set(taken, same) { result == @holds(same) }
  }

  match self {
    :picked(pick) => taken.has(pick)
    :negation(inner) => not inner.is_met(taken)
    :all_of(terms) => terms.all(term => term.is_met(taken))
    :any_of(terms) => terms.any(term => term.is_met(taken))
  }
}

pub spec fn is_same_set(a: Set<Pick>, b: SpecSet<Pick>) -> Bool {
  every pick: Pick { a.has(pick) == b.has(pick) }
}

pub spec fn Condition.asks(self, wanted: Pick) -> Bool {
  match self {
    :picked(pick) => pick == wanted
    :negation(inner) => inner.asks(wanted)
    :all_of(terms) | :any_of(terms) => any term in terms { term.asks(wanted) }
  }
}

pub proof fn only_what_it_asks_matters(condition: Condition, a: SpecSet<Pick>, b: SpecSet<Pick>) {
  require every pick: Pick {
    if condition.asks(pick) { a.has(pick) == b.has(pick) }
  }

  claim condition.holds(a) == condition.holds(b)

  match condition {
    :picked(pick) => prove condition.asks(pick)
    :negation(inner) => only_what_it_asks_matters(inner, a, b)
    :all_of(terms) | :any_of(terms) => {
      prove every term in terms { term.holds(a) == term.holds(b) } by {
        only_what_it_asks_matters(term, a, b)
      }
    }
  }
}

// Whether it makes no difference to the condition which of the two a path takes.
pub spec fn Condition.treats_alike(self, a: Pick, b: Pick) -> Bool {
  every taken: SpecSet<Pick> { @holds(taken.with_key(a)) == @holds(taken.with_key(b)) }
}

pub spec fn agrees(known: Map<Pick, Bool>, taken: SpecSet<Pick>) -> Bool {
  every pick, is_taken in known { taken.has(pick) == is_taken }
}

// Fills in the answers that are known, and returns what's left to ask.
pub fn Condition.given(self, known: Map<Pick, Bool>) -> Condition {
  claim every taken: SpecSet<Pick> {
    if agrees(known, taken) { result.holds(taken) == @holds(taken) }
  }

  claim every pick: Pick {
    if result.asks(pick) { @asks(pick) and not known.has(pick) }
  }

  match self {
    :picked(pick) => if known.get(pick) is some(is_taken) { constant(is_taken) } else { self }
    :negation(inner) => negated(inner.given(known))
    :all_of(terms) => conjunction(each_given(terms, known))
    :any_of(terms) => disjunction(each_given(terms, known))
  }
}

fn each_given(terms: [Condition], known: Map<Pick, Bool>) -> List<Condition> {
  claim result.size == terms.size
  claim every taken: SpecSet<Pick> {
    if agrees(known, taken) {
      every at, term in terms { result[at].holds(taken) == term.holds(taken) }
    }
  }

  claim every at, term in terms {
    every pick: Pick {
      if result[at].asks(pick) { term.asks(pick) and not known.has(pick) }
    }
  }

  terms.map(term => term.given(known))
}

fn negated(take inner: Condition) -> Condition {
  claim every taken: SpecSet<Pick> { result.holds(taken) == not inner.holds(taken) }
  claim every pick: Pick {
    if result.asks(pick) { inner.asks(pick) }
  }

  if inner.is_constant(true) { return constant(false) }
  if inner.is_constant(false) { return constant(true) }
  :negation(inner)
}

pub fn conjunction(terms: [Condition]) -> Condition {
  claim every taken: SpecSet<Pick> {
    result.holds(taken) == every term in terms { term.holds(taken) }
  }

  claim every pick: Pick {
    if result.asks(pick) {
      any term in terms { term.asks(pick) }
    }
  }

  if terms.has(constant(false)) { return constant(false) }
  open = terms.filter(term => not term.is_constant(true))
  if open is [only] { only } else { :all_of(open) }
}

pub fn disjunction(terms: [Condition]) -> Condition {
  claim every taken: SpecSet<Pick> {
    result.holds(taken) == any term in terms { term.holds(taken) }
  }

  claim every pick: Pick {
    if result.asks(pick) {
      any term in terms { term.asks(pick) }
    }
  }

  if terms.has(constant(true)) { return constant(true) }
  open = terms.filter(term => not term.is_constant(false))
  if open is [only] { only } else { :any_of(open) }
}
