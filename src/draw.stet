// Draws different dances at random from all those that a search counted. The search doesn't keep
// how it reached each position, as that would take most of its memory. So the drawn dances walk
// back from the finish together, and each stop's layer is sifted for the ways in.
import parallel
import random { Rng }
import ./coding { Coding, Counted }
import ./moves { Family, MoveSet }
import ./position { Position }
import ./search { Block, Search }
import ./sieve { Sieve }
import ./steps { Selection }
import ./table { Table }

const blocks_per_job = 64

// Some of the dances being drawn, which have the same figures from this position on. There are
// never more of them than ways to reach it.
type Trail<N> { node: N, first: Size, count: Size }

// A figure that leads to a wanted position, from a node at an earlier stop.
type Step<N> { target: Size, figure: Size, stop: Size, node: N }

// Returns `wanted` different dances, or all of them if there are fewer. Each is a list of positions
// in the book's figures.
pub fn dances<C: Coding>(found: Search<C>, wanted: Size, edit rng: Rng) -> List<List<Size>> {
  count = Size(min(found.dance_count(), u64(wanted)))
  last = found.plan.stops.size - 1
  var drawn = List.filled(count, List<Size>())
  var trails = List.filled(last + 1, List<Trail<C.Node>>())

  var first: Size = 0
  endings = found.endings()
  for index, share in Lottery.of(endings.map(node => node.ways())).shares(count, edit rng) {
    trails[last].push(Trail { node: endings[index], first, count: share })
    first += share
  }

  for stop in reverse 1..last + 1 {
    here = replace(edit trails[stop], [])
    if here.is_empty() { continue }

    var targets = Table<C.Node>.new(u32(here.size))
    targets.add_all(here.map(trail => trail.node))
    ways_in = steps_into(found, stop, targets)
    lotteries = ways_in.map(own => Lottery.of(own.map(step => step.node.ways())))

    for trail in here {
      target = targets.find(trail.node) else panic("each trail's position was added")
      first = trail.first
      for index, share in lotteries[target].shares(trail.count, edit rng) {
        step = ways_in[target][index]
        for edit dance in drawn[first..first + share] { dance.push(step.figure) }
        trails[step.stop].push(Trail { node: step.node, first, count: share })
        first += share
      }
    }
  }

  for edit dance in drawn { dance.reverse() }
  drawn
}

// Returns the steps that lead to each target, in the order of their blocks, then of their figures,
// and then of their nodes.
fn steps_into<C: Coding>(
  found: Search<C>,
  stop: Size,
  targets: Table<C.Node>,
) -> List<List<Step<C.Node>>> {
  var by_target = List.filled(targets.entries.size, List<Step<C.Node>>())
  positions = targets.entries.map(node => found.coding.position(node))
  for link in found.plan.stops[stop].earlier {
    sieve = sieve_for(positions, found.plan.families[link.beats])
    jobs = found.blocks_from(link).chunks(blocks_per_job).list()
    for ways_in in parallel.map(jobs, blocks => steps_from(found, blocks, sieve, targets)) {
      for step in ways_in { by_target[step.target].push(step) }
    }
  }

  by_target
}

simd fn sieve_for(targets: [Position], family: Family) -> Sieve {
  var sieve = Sieve.new(4 * targets.size * family.figure_count)
  for group in family.groups {
    for bit, move in group.moves {
      for target in targets {
        lineup = move.shuffle.lineup_before(target) else continue
        sieve.add(lineup, MoveSet(1) << bit)
      }
    }
  }

  sieve
}

simd fn steps_from<C: Coding>(
  found: Search<C>,
  blocks: [Block],
  sieve: Sieve,
  targets: Table<C.Node>,
) -> List<Step<C.Node>> {
  var ways_in = List<Step<C.Node>>(), selection = Selection<C>.new()
  for block in blocks {
    first = ways_in.size
    for group in found.plan.families[block.link.beats].groups {
      selection.sift(found.coding, found.nodes_in(block), group, sieve)
      selection.each_move(group, (move, starts, chosen) => {
        for i in chosen {
          node = starts[i].node
          (after, _) = found.coding.after(node, starts[i].dancers, move)
          target = targets.find(after) else continue
          for figure in move.figures {
            ways_in.push(Step { target, figure, stop: block.link.stop, node })
          }
        }
      })
    }

    ways_in[first..].sort_by(step => step.figure)
  }

  ways_in
}

// Each choice has some tickets. `totals` adds them up as it goes, so a draw is a binary search.
type Lottery { tickets: List<u64>, totals: List<F64> }

fn Lottery.of(take tickets: List<u64>) -> Lottery {
  var totals = List<F64>(), total = 0.0
  for held in tickets {
    total += F64(held)
    totals.push(total)
  }

  Lottery { tickets, totals }
}

// Draws tickets without putting them back, and returns how many of each choice's came up.
fn Lottery.shares(self, count: Size, edit rng: Rng) -> Map<Size, Size> {
  var shares = Map<Size, Size>(), left = count
  while left > 0 {
    total = @totals[@totals.size - 1]
    if total < F64(count) {
      panic("a position has at least as many ways in as were counted")
    }

    point = rng.float() * total
    choice = @totals[..@totals.size - 1].partition_point(sum => sum <= point)
    taken = shares.get(choice) else 0

    // If it's a ticket that has already come up, draw again.
    if rng.float() * F64(@tickets[choice]) >= F64(taken) {
      shares[choice] = taken + 1
      left -= 1
    }
  }

  shares
}
