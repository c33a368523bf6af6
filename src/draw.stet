// Draws different dances at random from all those that a search counted. The search doesn't keep
// how it reached each position, as that would take most of its memory. So the drawn dances walk
// back from the finish together, and each stop's layer is sifted for the ways in.
import parallel
import random { Rng }
import ./coding { Coding, Counted }
import ./moves { Family, Move, MoveSet }
import ./position { Lineup, Position }
import ./search { Block, Search }
import ./sieve { Sieve }
import ./steps { Selection, Start }
import ./table { Table }

// A job sifts about this many nodes.
const job_size = 16_384

// The targets are dealt into this many piles, so that all cores can sort out their steps.
const pile_count = 16

// Some of the dances being drawn, which have the same figures from this position on. There are
// never more of them than ways to reach it.
type Trail<N> { node: N, first: Size, count: Size }

// A figure that leads to a wanted position, from a node at an earlier stop. `block` only orders the
// steps that one job finds.
type Step<N> { target: u32, figure: u32, stop: u16, block: u16, node: N }

// The steps that lead to one target, each with a ticket for each way to reach its node.
type WaysIn<N> { steps: List<Step<N>>, lottery: Lottery }

// Returns `wanted` different dances, or all of them if there are fewer. Each is a list of positions
// in the book's figures.
pub fn dances<C: Coding>(found: Search<C>, wanted: Size, edit rng: Rng) -> List<List<Size>> {
  claim result.size == min(wanted, found.dance_count())

  count = Size(min(found.dance_count(), u64(wanted)))
  last = found.plan.stops.size - 1
  var drawn = List.filled(count, List<Size>())
  var trails = List.filled(last + 1, List<Trail<C.Node>>())

  var first: Size = 0
  endings = found.endings()
  for index, share in Lottery.of(endings.map(node => node.ways())).shares(count, edit rng) {
    trails[last].push(Trail { node: endings[index], first, count: share })
    first += share
  }

  for stop in reverse 1..last + 1 {
    here = replace(edit trails[stop], [])
    if here.is_empty() { continue }

    var targets = Table<C.Node>.new(u32(here.size))
    targets.add_all(here.map(trail => trail.node))
    piles = ways_into(found, stop, targets)
    for trail in here {
      target = targets.find(trail.node) else panic("each trail's position was added")
      ways_in = piles[target % pile_count][target / pile_count]
      first = trail.first
      for index, share in ways_in.lottery.shares(trail.count, edit rng) {
        step = ways_in.steps[index]
        for edit dance in drawn[first..first + share] { dance.push(step.figure) }
        trails[step.stop].push(Trail { node: step.node, first, count: share })
        first += share
      }
    }
  }

  for edit dance in drawn { dance.reverse() }
  drawn
}

// Returns the ways into each target, dealt into piles. The steps are in the order of their blocks,
// then of their figures, and then of their nodes, which decides the cards that a seed gives.
fn ways_into<C: Coding>(
  found: Search<C>,
  stop: Size,
  targets: Table<C.Node>,
) -> List<List<WaysIn<C.Node>>> {
  positions = targets.entries.map(node => found.coding.position(node))
  links = found.plan.stops[stop].earlier
  sieves = parallel.map(links, link => sieve_for(positions, found.plan.families[link.beats]))
  var jobs = List<(Block, Size)>()
  for n, link in links {
    for run in found.runs_from(link, job_size.round_up(found.block_size(link))) {
      jobs.push((run, n))
    }
  }

  by_job = parallel.map(jobs, ((run, n)) => steps_from(found, run, sieves[n], targets))
  parallel.filled_by(min(pile_count, positions.size), pile => {
    var by_target = List.filled((positions.size - pile).ceil_div(pile_count), List<Step<C.Node>>())
    for piles in by_job {
      for step in piles[pile] { by_target[step.target / pile_count].push(step) }
    }

    var ways_in = List<WaysIn<C.Node>>()
    for own in take by_target {
      ways_in.push(WaysIn { lottery: Lottery.of(own.map(step => step.node.ways())), steps: own })
    }

    ways_in
  })
}

simd fn sieve_for(targets: [Position], family: Family) -> Sieve {
  var routes = List<(Lineup, MoveSet)>()
  for group in family.groups {
    for bit, move in group.moves {
      for target in targets {
        lineup = move.shuffle.lineup_before(target) else continue
        routes.push((lineup, MoveSet(1) << bit))
      }
    }
  }

  Sieve.of(routes)
}

// Takes a run of whole blocks, and returns its steps for each pile.
fn steps_from<C: Coding>(
  found: Search<C>,
  run: Block,
  sieve: Sieve,
  targets: Table<C.Node>,
) -> List<List<Step<C.Node>>> {
  var piles = List.filled(pile_count, List<Step<C.Node>>())
  var selection = Selection<C>.new(), arrivals = List<(u16, u32)>()
  stop = u16(run.link.stop)
  block_size = u16(found.block_size(run.link))
  for group in found.plan.families[run.link.beats].groups {
    selection.sift(found.coding, found.nodes_in(run), group, sieve)
    selection.each_move(group, (move, starts, chosen) => {
      find_arrivals(found.coding, starts, chosen, move, targets, edit arrivals)
      for (i, target) in arrivals {
        Start { node, index, .. } = starts[i]
        for figure in move.figures {
          step = Step { target, figure: u32(figure), stop, block: index / block_size, node }
          piles[target % pile_count].push(step)
        }
      }
    })
  }

  for edit pile in piles {
    pile.sort_by_int(step => (Int(step.block) << 32) + step.figure)
  }

  piles
}

// Lists the chosen starts from which the move leads to a target, each with that target.
simd fn find_arrivals<C: Coding>(
  coding: C,
  starts: [Start<C.Node>],
  chosen: [u16],
  move: Move,
  targets: Table<C.Node>,
  edit arrivals: List<(u16, u32)>,
) {
  arrivals.clear()
  for i in chosen {
    (after, _) = coding.after(starts[i].node, starts[i].dancers, move)
    if targets.find(after) is some(target) { arrivals.push((i, u32(target))) }
  }
}

// Each choice has some tickets. `totals` adds them up as it goes, so a draw is a binary search.
type Lottery { tickets: List<u64>, totals: List<F64> }

fn Lottery.of(take tickets: List<u64>) -> Lottery {
  var totals = List<F64>(), total = 0.0
  for held in tickets {
    total += F64(held)
    totals.push(total)
  }

  Lottery { tickets, totals }
}

// Draws tickets without putting them back, and returns how many of each choice's came up.
fn Lottery.shares(self, count: Size, edit rng: Rng) -> Map<Size, Size> {
  var shares = Map<Size, Size>(), left = count
  while left > 0 {
    total = @totals[@totals.size - 1]
    if total < F64(count) {
      panic("a position has at least as many ways in as were counted")
    }

    point = rng.float() * total
    choice = @totals[..@totals.size - 1].partition_point(sum => sum <= point)
    taken = shares.get(choice) else 0

    // If it's a ticket that has already come up, draw again.
    if rng.float() * F64(@tickets[choice]) >= F64(taken) {
      shares[choice] = taken + 1
      left -= 1
    }
  }

  shares
}
