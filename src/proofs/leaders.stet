// Why the later choices have as many models after an alternative as after its leader.

part of pending

// No condition in or under the choice tells apart two alternatives of one kind.
spec fn respects(shape: Shape, kinds: Kinds) -> Bool {
  every a: Pick {
    every b: Pick {
      if kinds.joins(a, b) { shape.treats_alike(a, b) }
    }
  }
}

spec fn are_named(row: [Shape], names: Set<Text>, asked: Set<Text>) -> Bool {
  every shape in row {
    every pick: Pick {
      if shape.asks(pick) { names.has(pick.choice) and asked.has(pick.choice) }
    }
  }
}

proof fn respects_if_unasked(pool: Pool, id: PendingId, kinds: Kinds) {
  require Int(id) < pool.entries.size
  require not pool.entries[id].answers.has(kinds.choice)
  require every pick in pool.entries[id].asks { pick.choice != kinds.choice }
  claim respects(pool.shapes[Int(id)], kinds)

  prove every a: Pick {
    every b: Pick {
      if kinds.joins(a, b) { pool.shapes[Int(id)].treats_alike(a, b) }
    }
  } by {
    meaning.unasked_are_alike(pool.shapes[Int(id)], a, b)
  }
}

proof fn respects_by_parts(pool: Pool, id: PendingId, kinds: Kinds) {
  require Int(id) < pool.entries.size
  require every a: Pick {
    every b: Pick {
      if kinds.joins(a, b) { pool.entries[id].pending.condition.treats_alike(a, b) }
    }
  }

  require every body in pool.entries[id].pending.bodies {
    every nested in body { respects(shape_at(pool.shapes, Int(nested)), kinds) }
  }

  claim respects(pool.shapes[Int(id)], kinds)
}

proof fn follows_its_kind(
  pool: Pool,
  group: [PendingId],
  kinds: Kinds,
  names: Set<Text>,
  position: Int,
  leader: Int,
) {
  require group.size > 0 and pool.has(group)

  spec first = pool.entries[group[0]].pending
  spec later = row_of(pool.shapes, group[1..])

  require 0 <= position < first.bodies.size and 0 <= leader < first.bodies.size
  require are_named(later, names, pool.asked) and every shape in later { respects(shape, kinds) }
  require every id in first.bodies[position] {
    every name in pool.entries[id].answers { not names.has(name) }
  }

  require kinds.joins(
    meaning.pick_of(pool.expansion.sites[first.site], position),
    meaning.pick_of(pool.expansion.sites[first.site], leader),
  )

  claim pool.follows(group, position, leader)

  arms = pool.shapes[Int(group[0])].arms
  prove later == row_of(pool.shapes, group)[1..]
  prove every k, earlier in arms[position].body {
    every shape in later { not meaning.feeds(earlier, shape) }
  } by {
    prove earlier == pool.shapes[Int(first.bodies[position][k])]
  }

  meaning.rows_multiply(arms[position].body, later, SpecSet<Pick>().with_key(arms[position].pick))
  (own, led) = (arms[position].pick, arms[leader].pick)
  meaning.either_will_do(later, own, led, just(none), just(own), just(led))
}
