// Rounds a sample's shares to decimal places. They're used as weights, so they still add up to one.

import decimal
import ./sampling { DrawCount, Drawn }

pub type Places = Int where 1 <= it <= 12, "has to be from 1 to 12"

// Returns the fewest places at which one draw in `size` is worth at least one in the last place.
pub fn places_needed(size: DrawCount) -> Places {
  claim every places: Places { (places >= result) == (size <= Int(10).power(places)) }

  var places: Places = 1
  while Int(10).pow(places) < size { places += 1 }
  places
}

// Returns each row's share, counted in its last place. All are rounded down, and then those that
// lost the most are rounded up. So each is the nearest, if the nearest can add up to one.
pub fn rounded(rows: [Drawn], places: Places) -> List<Int> {
  spec size = rows.sum(row => row.times)
  spec one = Int(10).power(places)

  // Each share is less than one in its last place from its draws divided by all the draws.
  claim result.size == rows.size
  claim every at, row in rows {
    (result[at] - 1) * size < row.times * one < (result[at] + 1) * size
  }

  // The harms to rule out: weights that don't add up to one, and a drawn model that counts for
  // nothing.
  claim result.sum() == one
  claim if size <= one {
    every at, row in rows {
      if row.times > 0 { result[at] > 0 }
    }
  }

  // Most rows may tie, and going by their order would favor the first choice's first alternatives.
  // The draws' numbers have nothing to do with what they took.
  var order = List.filled_by(rows.size, at => at)
  order.sort_by_int(at => rows[at].draw)
  split = decimal.split_by_weights(Int(10).pow(places), order.map(at => rows[at].times))
    else panic("a sample has a draw")

  var shares = List.filled(rows.size, 0)
  for rank, at in order {
    invariant shares.size == rows.size and shares.sum() == split[..rank].sum()
    invariant every done in 0..rank { shares[order[done]] == split[done] }
    invariant every later in rank..order.size { shares[order[later]] == 0 }

    shares[at] = split[rank]
  }

  shares
}
