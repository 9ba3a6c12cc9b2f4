// Finds the alternatives of a group's first choice that leave its later choices alike. The first of
// them is their leader, and the later choices are worked out for it alone. Each of the others then
// only adds what's nested under it.

part of pending

// Returns the leader of each alternative, which may be itself, or none if it's to be worked out
// whole.
pub fn Pool.leaders(self, group: Group) -> List<Size?> {
  proved require @has(group)
  claim every position, found in result {
    if found is some(leader) { @follows(group, position, leader) }
  }

  first = @entries[group[0]].pending
  site = @expansion.sites[first.site]
  var leaders = List<Size?>.filled(first.bodies.size, none)

  // There would seldom be any work to share.
  if group.size == 1 or first.bodies.size <= 2 { return leaders }

  var kinds = Kinds(site.name), done = Set<PendingId>()
  @split_kinds(group[1..], edit kinds, edit done)
  later_names = @names_in(group[1..])
  var by_kind = Map<List<Size>, Size>()
  for position, body in first.bodies {
    invariant every kind, leader in by_kind {
      leader < first.bodies.size and kinds.kind(meaning.pick_of(site, leader)) == kind
    }

    // What's nested can't be worked out apart from later choices that it's tied to.
    if body.any(id => @entries[id].answers.any(name => later_names.has(name))) { continue }
    leader = by_kind.get_or_insert(kinds.of(site.pick(position)), position)
    proof follows_its_kind(self, group, kinds, later_names, position, leader)
    leaders[position] = leader
  }

  leaders
}

// Whether an alternative's models are those nested under it, times those that follow its leader.
pub spec fn Pool.follows(self, group: [PendingId], position: Int, leader: Int) -> Bool {
  @count_after(group, position, :whole)
    == @count_after(group, position, :nested) * @count_after(group, leader, :later)
}

// Returns the choices that could tie a row to another.
fn Pool.names_in(self, row: [PendingId]) -> Set<Text> {
  claim are_named(row_of(@shapes, row), result, @asked)

  var names = Set<Text>()
  for at, id in row {
    invariant every done in row[..at] {
      Int(done) < @entries.size
        and (every pick in @entries[done].asks { names.has(pick.choice) })
        and every name in @entries[done].answers { names.has(name) }
    }

    for pick in @entries[id].asks { names.add(pick.choice) }
    names.extend(@entries[id].answers)
  }

  names
}

// Splits up the alternatives that a condition in or under the row may tell apart. `done` has the
// choices that have been looked at, since many branches may lead to one.
fn Pool.split_kinds(self, row: [PendingId], edit kinds: Kinds, edit done: Set<PendingId>) {
  proved require every id in done { respects(shape_at(@shapes, Int(id)), kinds) }
  claim every id in done { respects(shape_at(@shapes, Int(id)), kinds) }
  claim kinds.refines(old kinds) and every id in row { respects(shape_at(@shapes, Int(id)), kinds) }

  for at, id in row {
    invariant every seen in done { respects(shape_at(@shapes, Int(seen)), kinds) }
    invariant kinds.refines(old kinds)
    invariant every seen in row[..at] { respects(shape_at(@shapes, Int(seen)), kinds) }

    if done.has(id) { continue }
    entry = @entries[id]
    if not entry.involves(kinds.choice) {
      proof respects_if_unasked(self, id, kinds)
      continue
    }

    spec start = kinds
    kinds.split_by(entry.pending.condition)
    spec split = kinds
    for k, body in entry.pending.bodies {
      invariant every seen in done { respects(shape_at(@shapes, Int(seen)), kinds) }
      invariant kinds.refines(split)
      invariant every earlier in entry.pending.bodies[..k] {
        every seen in earlier { respects(shape_at(@shapes, Int(seen)), kinds) }
      }

      @split_kinds(body, edit kinds, edit done)
    }

    proof respects_by_parts(self, id, kinds)
    prove kinds.refines(start)
    done.add(id)
  }
}

fn Entry.involves(self, choice: Str) -> Bool {
  @asks.any(pick => pick.choice == choice) or @answers.has(choice)
}
