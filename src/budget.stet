// Limits the memory that a tree's conditions, a sample or a ranking may cost.
//
// Nothing is measured, so a tree fares the same on every machine. All that's kept because of a
// condition has a fixed price instead, near its size in bytes. README.md lists the prices, and
// the scripts in slow/ show whether they still fit the data. Every price, limit and room here is in
// bytes.

import big { Nat }
import ./condition { Condition, Pick }
import ./expansion { Site }
import ./fraction { Fraction }
import ./tree { Mistake }

// For each of counting's tables. This has to admit any tree that takes 500 MB, and stop the rest
// well before 2 GB.
pub const table_limit = 600_000_000

// For a sample or a ranking, with its tree. This leaves a margin below 2 GB.
pub const command_limit = 1_700_000_000

// For a ranking's candidates, however large the tree is, since none is refused for its size.
const least_ranking_room = 100_000_000

// For the weights of one node's branches, while a ranking sorts them.
pub const sorting_limit = 400_000_000

// Each table is freed before the next has its full size, so one total would refuse trees that fit.
pub type Table = uses | pending | diagram

pub type Budget { left: [Int; 3] }

pub fn Budget.new(table_bytes: Int = table_limit) -> Budget { Budget { left: [table_bytes; 3] } }

pub fn Budget.left_in(self, table: Table) -> Int { @left[Int(table)] }

// `site` is a choice that the memory is needed for.
pub fn Budget.spend(edit self, table: Table, bytes: Int, site: Site) {
  if bytes > @left[Int(table)] {
    fail Mistake {
      offset: site.origin.offset,
      message: "{site.name} is one of too many choices that conditions have tied together. "
        + "Reorder the tree: put what the choices share first, "
        + "and each dependent choice right after the one that it depends on",
    }
  }

  @left[Int(table)] -= bytes
}

pub fn Budget.refund(edit self, table: Table, bytes: Int) { @left[Int(table)] += bytes }

// A name that's asked about in a subtree, or under a choice that's still being put in place.
pub fn asked_price(name: Str) -> Int { 32 + name_price(name) }

pub fn group_price(choices: Size) -> Int { 64 + 4 * choices }

// A pending choice, once some answers have been filled in. It's kept twice.
pub fn rewritten_price(condition: Condition, alternatives: Size, nested: Int) -> Int {
  128 + 32 * alternatives + 8 * nested + 2 * condition_price(condition)
}

pub fn condition_price(condition: Condition) -> Int {
  match condition {
    :picked(pick) => 16 + pick_price(pick)
    :negation(inner) => 48 + condition_price(inner)
    :all_of([]) | :any_of([]) => 0
    :all_of(terms) | :any_of(terms) => 48 + terms.sum(term => condition_price(term))
  }
}

pub fn pick_price(pick: Pick) -> Int { name_price(pick.choice) + name_price(pick.alternative) }

pub fn name_price(name: Str) -> Int { 24 + name.size }

pub const node_price = 96

// A branch that leads to so many nodes.
pub fn branch_price(nodes: Size) -> Int { 64 + 16 * nodes }

pub fn count_price(count: Nat) -> Int { count.bit_length() / 8 }

// A weight or a ratio in the order of a node's branches, or one that's held while they're sorted.
pub fn ordered_weight_price(weight: Fraction) -> Int { 80 + fraction_length(weight) }

// The next two come and go, and long numbers of many sizes then take well over their length.
pub fn tallied_weight_price(weight: Fraction) -> Int { 2 * fraction_length(weight) }

pub fn candidate_price(ratio: Fraction, number: Nat) -> Int {
  200 + 2 * (fraction_length(ratio) + count_price(number))
}

fn fraction_length(fraction: Fraction) -> Int {
  count_price(fraction.numerator) + count_price(fraction.denominator)
}

// A draw that may make so many `choices`, in a tree whose conditions have `tested` alternatives.
pub fn draw_price(choices: Size, tested: Size) -> Int { 100 + 4 * choices + tested.ceil_div(8) }

// A sample, its tally or a ranking would be over `command_limit`.
pub data TooLarge { message: Text }

// Returns the bytes that a tree leaves for a ranking's candidates.
pub fn ranking_room(sites: [Site], diagram_room: Int) -> Int {
  max(command_limit - tree_price(sites, diagram_room), least_ranking_room)
}

// Returns the bytes that a tree leaves for a sample's draws and its tally. That may be below zero.
pub fn sample_room(sites: [Site], diagram_room: Int, command_bytes: Int) -> Int {
  command_bytes - tree_price(sites, diagram_room) - sites.sum(site => scale_price(site))
}

// All that's kept of a tree while its models are printed, given the room that's left in its
// diagram's table. That counts twice, since its prices are low and a tally adds to each node.
fn tree_price(sites: [Site], diagram_room: Int) -> Int {
  sites.sum(site => site_price(site)) + 2 * (table_limit - diagram_room)
}

fn site_price(site: Site) -> Int {
  alternatives = site.alternatives.sum(name => 250 + 8 * name.size)
  1000 + 8 * site.name.size + 3 * condition_price(site.condition) + alternatives
}

// The running totals of a choice's weights, by which a sample's draws are shared out.
fn scale_price(site: Site) -> Int { 4 * count_price(site.weights.total) * site.alternatives.size }
