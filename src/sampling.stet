// Draws a balanced sample of the models, by the fixed rule in README.md.
//
// All the draws go down the tree together. Each branch is given just the draws that took it, so one
// that none took costs nothing.

import big { Nat }
import bitset { BitSet }
import sha256
import ./balance { Points, Scale }
import ./budget { TooLarge, command_limit, draw_price, sample_room }
import ./condition { Condition, Pick }
import ./diagram { Diagram, NodeId }
import ./expansion { Expansion, SiteId }
import ./models { Model }

pub type DrawCount = Int where 1 <= it <= 1_000_000, "has to be from 1 to 1000000"

// A draw's number, from 1.
pub type Draw = u32

pub type Sample {
  pub readonly diagram: read Diagram,
  pub readonly size: DrawCount,
  pub readonly room: Int,  // the bytes that are left for a tally
  paths: Paths,
  taken: SideTable<SiteId, List<Size>>,  // how many draws took each alternative
}

// `times` draws gave the same model, and `draw` is the first of them.
pub data Drawn { draw: Draw, times: Size }

pub fn Sample.new(
  diagram: Diagram,
  size: DrawCount,
  seed: u32,
  command_bytes: Int = command_limit,
) -> Sample {
  sites = diagram.expansion.sites
  tested = Set.of(sites.flat_map(site => site.condition.picks()))
  width = most_choices(diagram)
  room = sample_room(sites, diagram.room, command_bytes)
  price = draw_price(width, tested.size)
  if size * price > room {
    most = max(room / price, 0)
    fail TooLarge { message: "this sample wouldn't fit in 2 GB: there's room for {most} draws" }
  }

  var drawer = Drawer {
    expansion: diagram.expansion,
    seed,
    scales: SideTable<SiteId, Scale>.filled_by(sites, site => Scale(site.weights)),
    takers: Map.of(tested.keys(), pick => (pick, BitSet.of_words(List.filled(size / 64 + 1, 0)))),
    paths: Paths(size, width),
    taken: SideTable<SiteId, List<Size>>.filled_by(sites, site => List.filled(site.bodies.size, 0)),
  }

  var draws = all_draws(size)
  drawer.draw_row(diagram.expansion.top, edit draws)
  Sample {
    diagram,
    size,
    room: room - size * price,
    paths: take drawer.paths,
    taken: take drawer.taken,
  }
}

fn all_draws(size: DrawCount) -> List<Draw> { List.filled_by(size, at => Draw(at + 1)) }

// Returns each model that was drawn once, in order of number.
pub fn Sample.drawn(self) -> List<Drawn> {
  // So the shares add up to exactly one.
  claim result.sum(drawn => drawn.times) == @size
  claim every drawn in result { drawn.times > 0 }

  var draws = all_draws(@size)
  draws.sort_with((a, b) => @paths.of(a) < @paths.of(b))
  draws.chunks_by(draw => @paths.of(draw)).map(same => Drawn { draw: same[0], times: same.size })
}

pub fn Sample.model(self, drawn: Drawn) -> Model { models.taking(@diagram, @paths.of(drawn.draw)) }

pub fn Sample.times_taken(self, site: SiteId, position: Size) -> Size { @taken[site][position] }

// Returns the most choices that any one model makes.
fn most_choices(diagram: Diagram) -> Size {
  var most = SideTable<NodeId, Size>.filled(diagram.nodes, 0)
  for id in diagram.bottom_up {
    branches = diagram.nodes[id].branches.map(branch => branch.sum(next => most[next]))
    most[id] = 1 + (branches.max() else panic("a choice has an alternative"))
  }

  diagram.roots.sum(id => most[id])
}

// The position of the alternative that each draw took at each of its choices. Every draw has room
// for `width` of them.
type Paths { width: Size, lengths: List<Size>, positions: List<u32> }

fn Paths.new(size: DrawCount, width: Size) -> Paths {
  Paths { width, lengths: List.filled(size, 0), positions: List.filled(size * width, 0) }
}

fn Paths.of(self, draw: Draw) -> [u32] { @positions[(draw - 1) * @width..][..@lengths[draw - 1]] }

fn Paths.add(edit self, draw: Draw, position: Size) {
  require @lengths[draw - 1] < @width

  @positions[(draw - 1) * @width + @lengths[draw - 1]] = u32(position)
  @lengths[draw - 1] += 1
}

type Drawer {
  expansion: read Expansion,
  seed: u32,
  scales: SideTable<SiteId, Scale>,
  takers: Map<Pick, BitSet>,  // the draws that took each alternative that a condition tests
  paths: Paths,
  taken: SideTable<SiteId, List<Size>>,
}

// `draws` are those that reach the row, and they're left in any order.
fn Drawer.draw_row(edit self, row: [SiteId], edit draws: [Draw]) {
  for id in row {
    count = @gather(@expansion.sites[id].condition, edit draws)
    if count > 0 { @draw_choice(id, edit draws[..count]) }
  }
}

fn Drawer.draw_choice(edit self, id: SiteId, edit draws: [Draw]) {
  site = @expansion.sites[id]
  draws.sort_by(draw => (hash(@seed, draw, site.name), draw))
  points = Points {
    count: draws.size,
    offset: Nat.from_bytes(hash(@seed, 0, site.name)),
    span: Nat.from_u64(1).shl(256),
  }

  for run in @scales[id].runs(points) {
    edit part = draws[run.start..run.end]
    for draw in part { @paths.add(draw, run.position) }
    @taken[id][run.position] += part.size
    if edit @takers.get(site.pick(run.position)) is some(takers) {
      for draw in part { takers.add(draw) }
    }

    @draw_row(site.bodies[run.position], edit part)
  }
}

fn hash(seed: u32, number: u32, name: Str) -> [u8; 32] { sha256.sha256("{seed}:{number}:{name}") }

// Moves the draws that meet a condition to the front, and returns how many there are.
fn Drawer.gather(self, condition: Condition, edit draws: [Draw]) -> Size {
  var count = 0
  match condition {
    :picked(pick) => {
      takers = @takers[pick]
      for at in 0..draws.size {
        if takers.has(draws[at]) {
          draws.swap(count, at)
          count += 1
        }
      }
    }
    :negation(inner) => {
      count = draws.size - @gather(inner, edit draws)
      draws.reverse()
    }
    :all_of(terms) => {
      count = draws.size
      for term in terms { count = @gather(term, edit draws[..count]) }
    }
    :any_of(terms) => for term in terms { count += @gather(term, edit draws[count..]) }
  }

  count
}
