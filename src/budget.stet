// Limits the memory that a tree's conditions, a sample or a ranking may cost.
//
// Nothing is measured, so a tree fares the same on every machine. All that's kept because of a
// condition has a fixed price instead, near its size in bytes. README.md lists the prices, and
// the scripts in slow/ show whether they still fit the data.

import big { Nat }
import ./condition { Condition, Pick }
import ./expansion { Site }
import ./fraction { Fraction }
import ./tree { Mistake }

// For each table. This has to admit any tree that takes 500 MB, and stop the rest well before 2 GB.
pub const limit = 600_000_000

// Each is freed before the next has its full size, so one total would refuse trees that fit.
pub type Table = uses | pending | diagram

pub type Budget { left: [Int; 3] }

pub fn Budget.new(bytes: Int = limit) -> Budget { Budget { left: [bytes; 3] } }

pub fn Budget.left_in(self, table: Table) -> Int { @left[Int(table)] }

// `site` is a choice that the memory is needed for.
pub fn Budget.spend(edit self, table: Table, bytes: Int, site: Site) {
  if bytes > @left[Int(table)] {
    fail Mistake {
      offset: site.origin.offset,
      message: "{site.name} is one of too many choices that conditions have tied together. "
        + "Reorder the tree: put what the choices share first, "
        + "and each dependent choice right after the one that it depends on",
    }
  }

  @left[Int(table)] -= bytes
}

pub fn Budget.refund(edit self, table: Table, bytes: Int) { @left[Int(table)] += bytes }

// A name that's asked about in a subtree, or under a choice that's still being put in place.
pub fn asked_price(name: Str) -> Int { 32 + name_price(name) }

pub fn group_price(choices: Size) -> Int { 64 + 4 * choices }

// A pending choice, once some answers have been filled in. It's kept twice.
pub fn rewritten_price(condition: Condition, alternatives: Size, nested: Int) -> Int {
  128 + 32 * alternatives + 8 * nested + 2 * condition_price(condition)
}

pub fn condition_price(condition: Condition) -> Int {
  match condition {
    :picked(pick) => 16 + pick_price(pick)
    :negation(inner) => 48 + condition_price(inner)
    :all_of([]) | :any_of([]) => 0
    :all_of(terms) | :any_of(terms) => 48 + terms.sum(term => condition_price(term))
  }
}

pub fn pick_price(pick: Pick) -> Int { name_price(pick.choice) + name_price(pick.alternative) }

pub fn name_price(name: Str) -> Int { 24 + name.size }

pub const node_price = 96

// A branch that leads to so many nodes.
pub fn branch_price(nodes: Size) -> Int { 64 + 16 * nodes }

pub fn count_price(count: Nat) -> Int { count.bit_length() / 8 }

pub fn fraction_price(fraction: Fraction) -> Int {
  80 + count_price(fraction.numerator) + count_price(fraction.denominator)
}

// For a sample or a ranking, with its tree. This leaves a margin below 2 GB.
pub const command_limit = 1_700_000_000

// A sample, its tally or a ranking would be over that limit.
pub data TooLarge { message: Text }

// All that's kept of a tree while its models are printed, given the room that's left in its
// diagram's table. That counts twice, since its prices are low and a tally adds to each node.
pub fn tree_price(sites: [Site], diagram_room: Int) -> Int {
  sites.sum(site => site_price(site)) + 2 * (limit - diagram_room)
}

fn site_price(site: Site) -> Int {
  alternatives = site.alternatives.sum(name => 250 + 8 * name.size)
  1000 + 8 * site.name.size + 3 * condition_price(site.condition) + alternatives
}

// For a ranking's candidates. No tree is refused for its size, so even the largest leaves some.
pub fn ranking_room(sites: [Site], diagram_room: Int) -> Int {
  max(command_limit - tree_price(sites, diagram_room), 100_000_000)
}

// For the weights of one choice's branches, while a ranking sorts them.
pub const sorting_limit = 400_000_000

pub fn candidate_price(ratio: Fraction, number: Nat) -> Int {
  200 + held_price(ratio) + 2 * count_price(number)
}

// The running totals of a choice's weights, by which a sample's draws are shared out.
pub fn scale_price(site: Site) -> Int {
  4 * count_price(site.weights.total) * site.alternatives.size
}

// A draw that may make so many `choices`, in a tree whose conditions have `tested` alternatives.
pub fn draw_price(choices: Size, tested: Size) -> Int { 100 + 4 * choices + tested.ceil_div(8) }

// A weight that's held for a while. Long numbers of many sizes take well over their length.
pub fn held_price(weight: Fraction) -> Int {
  2 * (count_price(weight.numerator) + count_price(weight.denominator))
}
