// Why a row of choices can be simplified and split without changing its count.

part of meaning

spec fn Shape.size(self) -> Int {
  claim result >= 1

  1 + @arms.sum(arm => arm.body.sum(nested => nested.size()))
}

spec fn choices_in(row: [Shape]) -> Int {
  claim result >= 0

  row.sum(shape => shape.size())
}

spec fn choices_under(arms: [Arm]) -> Int {
  claim result >= 0

  arms.sum(arm => choices_in(arm.body))
}

proof fn count_through_is_a_sum(arms: [Arm], rest: [Shape], taken: SpecSet<Pick>) {
  about count_through
  claim count_through(arms, rest, taken)
    == arms.sum(arm => model_count(arm.body + rest, taken.with_key(arm.pick)))
}

proof fn steps_are_smaller(row: [Shape]) {
  require row.size > 0
  claim choices_under(row[0].arms) + choices_in(row[1..]) < choices_in(row)
  claim choices_in(row[1..]) < choices_in(row)
  claim every arm in row[0].arms { choices_in(arm.body + row[1..]) < choices_in(row) }
}

// Whether a condition in or under this choice asks about `pick`.
pub spec fn Shape.asks(self, pick: Pick) -> Bool {
  @condition.asks(pick) or any arm in @arms {
    any nested in arm.body { nested.asks(pick) }
  }
}

// Whether this choice, or one under it, offers `pick`.
pub spec fn Shape.offers(self, pick: Pick) -> Bool {
  any arm in @arms {
    arm.pick == pick or any nested in arm.body { nested.offers(pick) }
  }
}

pub spec fn is_asked(row: [Shape], pick: Pick) -> Bool {
  any shape in row { shape.asks(pick) }
}

pub proof fn only_what_is_asked_matters(row: [Shape], a: SpecSet<Pick>, b: SpecSet<Pick>) {
  require every pick: Pick {
    if is_asked(row, pick) { a.has(pick) == b.has(pick) }
  }

  claim model_count(row, a) == model_count(row, b)
  decreases choices_in(row)

  first = row.first() else return
  steps_are_smaller(row)
  condition.only_what_it_asks_matters(first.condition, a, b)
  only_what_is_asked_matters(row[1..], a, b)
  prove every arm in first.arms {
    model_count(arm.body + row[1..], a.with_key(arm.pick))
      == model_count(arm.body + row[1..], b.with_key(arm.pick))
  } by {
    only_what_is_asked_matters(arm.body + row[1..], a.with_key(arm.pick), b.with_key(arm.pick))
  }
}

// Whether no condition in or under this choice can tell the two apart.
pub spec fn Shape.treats_alike(self, a: Pick, b: Pick) -> Bool {
  @condition.treats_alike(a, b) and every arm in @arms {
    every nested in arm.body { nested.treats_alike(a, b) }
  }
}

pub proof fn unasked_are_alike(shape: Shape, a: Pick, b: Pick) {
  require not shape.asks(a) and not shape.asks(b)
  claim shape.treats_alike(a, b)

  prove every taken: SpecSet<Pick> {
    shape.condition.holds(taken.with_key(a)) == shape.condition.holds(taken.with_key(b))
  } by {
    condition.only_what_it_asks_matters(shape.condition, taken.with_key(a), taken.with_key(b))
  }

  prove every arm in shape.arms {
    every nested in arm.body { nested.treats_alike(a, b) }
  } by {
    unasked_are_alike(nested, a, b)
  }
}

// `with_a` and `with_b` each add one of the two to what's `taken`.
pub proof fn either_will_do(
  row: [Shape],
  a: Pick,
  b: Pick,
  taken: SpecSet<Pick>,
  with_a: SpecSet<Pick>,
  with_b: SpecSet<Pick>,
) {
  require every shape in row { shape.treats_alike(a, b) }
  require every pick: Pick { with_a.has(pick) == taken.with_key(a).has(pick) }
  require every pick: Pick { with_b.has(pick) == taken.with_key(b).has(pick) }
  claim model_count(row, with_a) == model_count(row, with_b)
  decreases choices_in(row)

  first = row.first() else return
  steps_are_smaller(row)

  // The first choice applies on both paths, or on neither.
  condition.only_what_it_asks_matters(first.condition, with_a, taken.with_key(a))
  condition.only_what_it_asks_matters(first.condition, with_b, taken.with_key(b))
  either_will_do(row[1..], a, b, taken, with_a, with_b)
  prove every arm in first.arms {
    model_count(arm.body + row[1..], with_a.with_key(arm.pick))
      == model_count(arm.body + row[1..], with_b.with_key(arm.pick))
  } by {
    either_will_do(
      arm.body + row[1..],
      a,
      b,
      taken.with_key(arm.pick),
      with_a.with_key(arm.pick),
      with_b.with_key(arm.pick),
    )
  }
}

// No choice in or under `shape` can change an answer that's known.
pub spec fn leaves_alone(shape: Shape, known: Map<Pick, Bool>) -> Bool {
  every pick, _ in known { not shape.offers(pick) }
}

pub spec data Sequel { rest: List<Shape>, taken: SpecSet<Pick> }

// Either row can stand for the other, whatever follows, on a path that has the known answers.
pub spec fn count_alike(a: [Shape], b: [Shape], known: Map<Pick, Bool>) -> Bool {
  opaque

  every sequel: Sequel {
    if agrees(known, sequel.taken) {
      model_count(a + sequel.rest, sequel.taken) == model_count(b + sequel.rest, sequel.taken)
    }
  }
}

// It can also stand for the other after choices that leave the known answers alone.
pub proof fn alike_after(
  before: [Shape],
  a: [Shape],
  b: [Shape],
  known: Map<Pick, Bool>,
  sequel: Sequel,
) {
  require count_alike(a, b, known) and agrees(known, sequel.taken)
  require every shape in before { leaves_alone(shape, known) }
  claim model_count(before + a + sequel.rest, sequel.taken)
    == model_count(before + b + sequel.rest, sequel.taken)
  decreases choices_in(before)

  first = before.first() else return
  steps_are_smaller(before)
  alike_after(before[1..], a, b, known, sequel)
  (with_a, with_b) = (before + a + sequel.rest, before + b + sequel.rest)
  prove every arm in first.arms {
    model_count(arm.body + with_a[1..], sequel.taken.with_key(arm.pick))
      == model_count(arm.body + with_b[1..], sequel.taken.with_key(arm.pick))
  } by {
    alike_after(arm.body + before[1..], a, b, known, Sequel {
      ..sequel,
      taken: sequel.taken.with_key(arm.pick),
    })

    prove arm.body + with_a[1..] == arm.body + before[1..] + a + sequel.rest
    prove arm.body + with_b[1..] == arm.body + before[1..] + b + sequel.rest
  }
}

pub proof fn alike_joined(
  a: [Shape],
  b: [Shape],
  next_a: [Shape],
  next_b: [Shape],
  known: Map<Pick, Bool>,
) {
  require count_alike(a, b, known) and count_alike(next_a, next_b, known)
  require every shape in a { leaves_alone(shape, known) }
  claim count_alike(a + next_a, b + next_b, known)

  prove every sequel: Sequel {
    if agrees(known, sequel.taken) {
      model_count(a + next_a + sequel.rest, sequel.taken)
        == model_count(b + next_b + sequel.rest, sequel.taken)
    }
  } by {
    alike_after(a, next_a, next_b, known, sequel)
    alike_after([], a, b, known, Sequel { ..sequel, rest: next_b + sequel.rest })
  }
}

pub proof fn alike_if_dropped(shape: Shape, known: Map<Pick, Bool>) {
  require every taken: SpecSet<Pick> {
    if agrees(known, taken) { not shape.condition.holds(taken) }
  }

  claim count_alike([shape], [], known)
}

pub proof fn alike_by_parts(a: Shape, b: Shape, known: Map<Pick, Bool>) {
  require leaves_alone(a, known)
  require every taken: SpecSet<Pick> {
    if agrees(known, taken) { a.condition.holds(taken) == b.condition.holds(taken) }
  }

  require a.arms.size == b.arms.size
  require every at, arm in a.arms {
    arm.pick == b.arms[at].pick and count_alike(arm.body, b.arms[at].body, known)
  }

  claim count_alike([a], [b], known)

  prove every sequel: Sequel {
    if agrees(known, sequel.taken) {
      model_count([a] + sequel.rest, sequel.taken) == model_count([b] + sequel.rest, sequel.taken)
    }
  } by {
    prove ([a] + sequel.rest)[1..] == sequel.rest and ([b] + sequel.rest)[1..] == sequel.rest
    prove every at, arm in a.arms {
      model_count(arm.body + sequel.rest, sequel.taken.with_key(arm.pick))
        == model_count(b.arms[at].body + sequel.rest, sequel.taken.with_key(b.arms[at].pick))
    } by {
      alike_after([], arm.body, b.arms[at].body, known, Sequel {
        ..sequel,
        taken: sequel.taken.with_key(arm.pick),
      })
    }
  }
}

// Whether a condition in `later` asks about a choice in `earlier`.
pub spec fn feeds(earlier: Shape, later: Shape) -> Bool {
  any pick: Pick { earlier.offers(pick) and later.asks(pick) }
}

// A choice, and the number of the group that it's been put in.
pub spec data Member { shape: Shape, group: Int }

pub spec fn are_independent(members: [Member]) -> Bool {
  every j in 0..members.size {
    every i in 0..j {
      if feeds(members[i].shape, members[j].shape) { members[i].group == members[j].group }
    }
  }
}

// The choices in the groups from `low` up to, but not including, `high`.
pub spec fn in_groups(members: [Member], low: Int, high: Int) -> [Shape] {
  members.flat_map(member => if low <= member.group < high { [member.shape] } else { [] })
}

proof fn in_groups_joined(a: [Member], b: [Member], low: Int, high: Int) {
  claim in_groups(a + b, low, high) == in_groups(a, low, high) + in_groups(b, low, high)
}

spec fn all_in(row: [Shape], group: Int) -> [Member] { row.map(shape => Member { shape, group }) }

proof fn in_one_group(row: [Shape], group: Int, low: Int, high: Int) {
  claim in_groups(all_in(row, group), low, high) == if low <= group < high { row } else { [] }
}

// The count of some groups, by what becomes of the first choice.
proof fn step_in_groups(members: [Member], low: Int, high: Int, taken: SpecSet<Pick>) {
  require members.size > 0 and are_independent(members)
  claim in_groups(members, low, high)
    == if low <= members[0].group < high {
      [members[0].shape] + in_groups(members[1..], low, high)
    } else {
      in_groups(members[1..], low, high)
    }

  claim if not low <= members[0].group < high {
    every arm in members[0].shape.arms {
      model_count(in_groups(members[1..], low, high), taken.with_key(arm.pick))
        == model_count(in_groups(members[1..], low, high), taken)
    }
  }

  first = members[0]
  rest = in_groups(members[1..], low, high)
  if not low <= first.group < high {
    prove every arm in first.shape.arms {
      model_count(rest, taken.with_key(arm.pick)) == model_count(rest, taken)
    } by {
      only_what_is_asked_matters(rest, taken.with_key(arm.pick), taken)
    }
  }
}

// What's nested in a choice stays in its group.
spec fn after_first(members: [Member], arm: Arm) -> [Member] {
  require members.size > 0

  all_in(arm.body, members[0].group) + members[1..]
}

proof fn still_independent(members: [Member], arm: Arm) {
  require members.size > 0 and members[0].shape.arms.has(arm) and are_independent(members)
  claim are_independent(after_first(members, arm))
}

pub proof fn counts_multiply(
  members: [Member],
  low: Int,
  middle: Int,
  high: Int,
  taken: SpecSet<Pick>,
) {
  require low <= middle <= high and are_independent(members)
  claim model_count(in_groups(members, low, high), taken)
    == model_count(in_groups(members, low, middle), taken)
      * model_count(in_groups(members, middle, high), taken)
  decreases choices_in(members.map(member => member.shape))

  first = members.first() else return
  row = members.map(member => member.shape)
  steps_are_smaller(row)
  prove members[1..].map(member => member.shape) == row[1..]
  step_in_groups(members, low, high, taken)
  step_in_groups(members, low, middle, taken)
  step_in_groups(members, middle, high, taken)
  counts_multiply(members[1..], low, middle, high, taken)
  if not low <= first.group < high { return }

  all = in_groups(members[1..], low, high)
  (lower, upper) = (in_groups(members[1..], low, middle), in_groups(members[1..], middle, high))
  (own, other) = if first.group < middle { (lower, upper) } else { (upper, lower) }
  prove every arm in first.shape.arms {
    model_count(arm.body + all, taken.with_key(arm.pick))
      == model_count(arm.body + own, taken.with_key(arm.pick)) * model_count(other, taken)
  } by {
    still_independent(members, arm)
    prove after_first(members, arm).map(member => member.shape) == arm.body + row[1..]
    counts_multiply(after_first(members, arm), low, middle, high, taken.with_key(arm.pick))
    in_groups_joined(all_in(arm.body, first.group), members[1..], low, middle)
    in_groups_joined(all_in(arm.body, first.group), members[1..], middle, high)
    in_one_group(arm.body, first.group, low, high)
    in_one_group(arm.body, first.group, low, middle)
  }

  scaled_by_every_branch(first.shape, all, own, model_count(other, taken), taken)
}

pub proof fn rows_multiply(a: [Shape], b: [Shape], taken: SpecSet<Pick>) {
  require every earlier in a {
    every later in b { not feeds(earlier, later) }
  }

  claim model_count(a + b, taken) == model_count(a, taken) * model_count(b, taken)

  members = all_in(a, 0) + all_in(b, 1)
  prove every low in 0..=1 {
    every high in 1..=2 {
      in_groups(members, low, high)
        == (if low == 0 { a } else { [] }) + if high == 2 { b } else { [] }
    }
  }

  counts_multiply(members, 0, 1, 2, taken)
}

proof fn scaled_by_every_branch(
  first: Shape,
  a: [Shape],
  b: [Shape],
  factor: Int,
  taken: SpecSet<Pick>,
) {
  require model_count(a, taken) == model_count(b, taken) * factor
  require every arm in first.arms {
    model_count(arm.body + a, taken.with_key(arm.pick))
      == model_count(arm.body + b, taken.with_key(arm.pick)) * factor
  }

  claim model_count([first] + a, taken) == model_count([first] + b, taken) * factor

  sum_scaled(
    first.arms,
    factor,
    arm => model_count(arm.body + b, taken.with_key(arm.pick)),
    arm => model_count(arm.body + a, taken.with_key(arm.pick)),
  )
}
