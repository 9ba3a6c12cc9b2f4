// Sorts a choice's alternatives into kinds that some conditions can't tell apart, so that what
// follows them is worked out once for each kind.

import ./condition { Condition, Pick }

// Two alternatives are of one kind if they're in just the same lists, such as `a = x or a = y`.
// `lists` has the numbers of those that each is in.
pub type Kinds { pub readonly choice: Text, lists: Map<Pick, List<Size>> = Map(), count: Size = 0 }
  claim every _, numbers in @lists {
    every number in numbers { number < @count }
  }

// At first they're all of one kind.
pub fn Kinds.new(choice: Str) -> Kinds { Kinds { choice } }

pub fn Kinds.of(self, pick: Pick) -> List<Size> {
  claim result == @kind(pick)

  @lists.get(pick) else []
}

pub spec fn Kinds.kind(self, pick: Pick) -> [Size] { @lists.get(pick) else [] }

pub spec fn Kinds.joins(self, a: Pick, b: Pick) -> Bool {
  a.choice == @choice and b.choice == @choice and @kind(a) == @kind(b)
}

pub spec fn Kinds.refines(self, before: Kinds) -> Bool {
  @choice == before.choice and every a: Pick {
    every b: Pick {
      if @joins(a, b) { before.joins(a, b) }
    }
  }
}

// Splits up the alternatives that `condition` may tell apart.
pub fn Kinds.split_by(edit self, condition: Condition) {
  claim @refines(old self)
  claim every a: Pick {
    every b: Pick {
      if @joins(a, b) { condition.treats_alike(a, b) }
    }
  }

  var deciders = Set<Pick>()
  @gather(condition, true, edit deciders)
  @set_apart(deciders)
}

// Adds to `deciders` some alternatives that are each enough to give the condition this `value`, and
// splits up the others that it may tell apart.
fn Kinds.gather(edit self, condition: Condition, value: Bool, edit deciders: Set<Pick>) {
  claim @refines(old self)
  claim every pick in old deciders { deciders.has(pick) }
  claim every pick in deciders { (old deciders).has(pick) or decides(pick, condition, value) }
  claim every a: Pick {
    every b: Pick {
      if @joins(a, b) and not deciders.has(a) and not deciders.has(b) {
        condition.treats_alike(a, b)
      }
    }
  }

  match condition {
    :negation(inner) => @gather(inner, not value, edit deciders)
    :picked(pick) if value => if pick.choice == @choice { deciders.add(pick) }
    :any_of(terms) if value => for term in terms { @gather(term, value, edit deciders) }
    :all_of(terms) if not value => for term in terms { @gather(term, value, edit deciders) }
    else => {
      var opposite = Set<Pick>()
      @gather(condition, not value, edit opposite)
      @set_apart(opposite)
    }
  }
}

spec fn decides(pick: Pick, condition: Condition, value: Bool) -> Bool {
  every taken: SpecSet<Pick> { condition.holds(taken.with_key(pick)) == value }
}

fn Kinds.set_apart(edit self, picks: Set<Pick>) {
  claim @refines(old self)
  claim every a: Pick {
    every b: Pick {
      if @joins(a, b) { picks.has(a) == picks.has(b) }
    }
  }

  number = @count
  @count += 1
  for pick in picks {
    invariant @choice == old @choice and @count == number + 1
    invariant every other: Pick {
      (@lists.get(other) else [])
        == if picks.has(other) and not _rest.has(other) {
          (old self).kind(other) + [number]
        } else {
          (old self).kind(other)
        }
    }

    @lists.get_or_insert(pick, []).push(number)
  }

  prove every pick: Pick { (@kind(pick).last() == number) == picks.has(pick) }
  prove every pick in picks { @kind(pick)[..@kind(pick).size - 1] == (old self).kind(pick) }
}
