// Rounds a sample's shares to decimal places. They're used as weights, so they still add up to one.

import decimal
import ./sampling { DrawCount, Drawn }

pub type Places = Int where 1 <= it <= 12, "has to be from 1 to 12"

// Returns the fewest places at which one draw in `size` is worth at least one in the last place.
pub fn places_needed(size: DrawCount) -> Places {
  var places: Places = 1
  while Int(10).pow(places) < size { places += 1 }
  places
}

// Returns each row's share, counted in its last place. All are rounded down, and then those that
// lost the most are rounded up. So each is the nearest, if the nearest can add up to one.
pub fn rounded(rows: [Drawn], places: Places) -> List<Int> {
  // Most rows may tie, and going by their order would favor the first choice's first alternatives.
  // The draws' numbers have nothing to do with what they took.
  var order = List.filled_by(rows.size, at => at)
  order.sort_by_int(at => rows[at].draw)
  split = decimal.split_by_weights(Int(10).pow(places), order.map(at => rows[at].times))
    else panic("a sample has a draw")

  var shares = List.filled(rows.size, 0)
  for rank, at in order { shares[at] = split[rank] }
  shares
}
