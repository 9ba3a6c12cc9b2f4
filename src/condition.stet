// The conditions that follow `when`.

// One alternative of one choice.
pub data Pick { choice: Text, alternative: Text }

pub Pick is Shown {
  fn text(self) -> Text { "{@choice}={@alternative}" }
}

// `picked` is true on the paths that took that alternative, so it's false if its choice wasn't
// made.
pub type Condition =
  | picked(Pick)
  | negation(Condition)
  | all_of(List<Condition>)
  | any_of(List<Condition>)

pub fn constant(value: Bool) -> Condition {
  if value { :all_of([]) } else { :any_of([]) }
}

pub fn Condition.is_constant(self, value: Bool) -> Bool { self == constant(value) }

// Returns all that the condition asks about.
pub fn Condition.picks(self) -> List<Pick> {
  match self {
    :picked(pick) => [pick]
    :negation(inner) => inner.picks()
    :all_of(terms) | :any_of(terms) => terms.flat_map(term => term.picks())
  }
}

// As with files, a name that starts with a slash is looked up from the top of the tree.
pub fn Pick.in_full(self, prefix: Str) -> Pick {
  Pick { ..self, choice: @choice.strip_prefix("/") else "{prefix}{@choice}" }
}

pub fn Condition.in_full(self, prefix: Str) -> Condition {
  match self {
    :picked(pick) => :picked(pick.in_full(prefix))
    :negation(inner) => :negation(inner.in_full(prefix))
    :all_of(terms) => :all_of(terms.map(term => term.in_full(prefix)))
    :any_of(terms) => :any_of(terms.map(term => term.in_full(prefix)))
  }
}

// A constant has no notation, so leave it out or drop what it guards.
pub fn Condition.notation(self) -> Text {
  match self {
    :picked(pick) => "{pick.choice} = {pick.alternative}"
    :negation(inner) => "not {inner.operand()}"
    :all_of(terms) => terms.map(term => term.operand()).join(" and ")
    :any_of(terms) => terms.map(term => term.operand()).join(" or ")
  }
}

fn Condition.operand(self) -> Text {
  if self is :all_of(_) | :any_of(_) { "({@notation()})" } else { @notation() }
}
