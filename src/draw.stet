// Draws different dances at random from all those that a search counted. As they walk back from the
// finish, each stop's layer is sifted for the ways in. A trail's place is its node.
//
// Every figure may lead from every position of a layer into one position, so the ways in can far
// outnumber the search's room. They're never all held at once.
import parallel
import random { Rng }
import ./coding { Coding, Counted }
import ./moves { Family, Move, MoveSet }
import ./position { Lineup, Position }
import ./raffle { Lottery, Raffle }
import ./search { Block, Search }
import ./sieve { Sieve }
import ./steps { Selection, Start }
import ./table { Table }
import ./trails { Origin, Trail }

// A job sifts about this many nodes, or this many blocks if that's fewer.
const job_size = 16_384
const blocks_per_job = 16

// This many jobs run side by side, so they find at most about two million steps between them.
const jobs_per_batch = 16

// Steps and endings are raffled once about this many have been found. If there are more, this and
// the size of a job decide the cards that a seed gives.
const default_portion = 1 << 20

// A sieve with more routes than this would take too much memory, so every move is tried instead.
const max_routes = 1 << 21

// The targets are dealt into this many piles, so that all cores can sort out their steps.
const pile_count = 16

// A figure that leads to a wanted position, from the node at this place in an earlier stop's layer.
type Step { target: u32, figure: u32, stop: u16, shard: u16, index: u32 }

// One job's steps, by their targets' piles.
type Piles = List<List<Step>>

// Some steps that lead to one target, each with a ticket for each way to reach its node.
type WaysIn { steps: List<Step>, lottery: Lottery }

// Returns `wanted` different dances, or all of them if there are fewer. Each is a list of positions
// in the book's figures.
pub fn dances<C: Coding>(
  found: Search<C>,
  wanted: Size,
  edit rng: Rng,
  portion_size: Size = default_portion,
) -> List<List<Size>> {
  claim result.size == min(wanted, found.dance_count())

  count = Size(min(found.dance_count(), u64(wanted)))
  endings = draw_endings(found, count, portion_size, edit rng)
  trails.walk_back<C.Node, Step>(
    count,
    found.plan.stops.size - 1,
    endings.result(),
    (stop, here) => draw_steps(found, stop, here, portion_size, edit rng),
    step => Origin { figure: step.figure, stop: step.stop, place: start_of(found, step) },
  )
}

fn start_of<C: Coding>(found: Search<C>, step: Step) -> C.Node {
  found.layers[step.stop][step.shard][step.index]
}

// Draws the positions that the dances end in.
fn draw_endings<C: Coding>(
  found: Search<C>,
  count: Size,
  portion_size: Size,
  edit rng: Rng,
) -> Raffle<C.Node> {
  endings = found.endings()
  var drawn = Raffle<C.Node>.new(count), portion = List<C.Node>()
  var left = endings.sum(nodes => nodes.size)
  for nodes in endings {
    for node in nodes {
      portion.push(node)
      left -= 1
      if portion.size == portion_size or left == 0 {
        drawn.enter(portion, Lottery.of(portion.map(own => F64(own.ways()))), edit rng)
        portion.clear()
      }
    }
  }

  drawn
}

// Draws the steps by which each trail's dances come to this stop.
fn draw_steps<C: Coding>(
  found: Search<C>,
  stop: Size,
  here: [Trail<C.Node>],
  portion_size: Size,
  edit rng: Rng,
) -> List<Raffle<Step>> {
  var targets = Table<C.Node>.new(u32(here.size))
  targets.add_all(here.map(trail => trail.place))
  var drawn = here.map(trail => Raffle<Step>.new(trail.count))
  each_portion(found, stop, targets, portion_size, portion => {
    piles = ways_into(found, portion, targets.entries.size)
    for i, trail in here {
      target = targets.find(trail.place) else panic("each trail's position was added")
      ways_in = piles[target % pile_count][target / pile_count]
      drawn[i].enter(ways_in.steps, ways_in.lottery, edit rng)
    }
  })

  drawn
}

// Finds the steps into the targets, and passes them to `visit` a portion at a time. They're in the
// order of their blocks, then of their figures, and then of their nodes, which decides the cards
// that a seed gives.
fn each_portion<C: Coding>(
  found: Search<C>,
  stop: Size,
  targets: Table<C.Node>,
  portion_size: Size,
  visit: fn([Piles]),
) {
  positions = targets.entries.map(node => found.coding.position(node))
  links = found.plan.stops[stop].earlier
  sieves = parallel.map(links, link => sieve_for(positions, found.plan.families[link.beats]))
  var jobs = List<(Block, Size)>()
  for n, link in links {
    block_size = found.block_size(link)
    size = min(job_size.round_up(block_size), blocks_per_job * block_size)
    for run in found.runs_from(link, size) { jobs.push((run, n)) }
  }

  var portion = List<Piles>(), held = 0
  for batch in jobs.chunks(jobs_per_batch) {
    by_job = parallel.map(batch, ((run, n)) => steps_from(found, run, sieves[n], targets))
    for piles in take by_job {
      if held >= portion_size {
        visit(portion)
        portion.clear()
        held = 0
      }

      held += piles.sum(pile => pile.size)
      portion.push(piles)
    }
  }

  visit(portion)
}

// Returns the ways into each target that these jobs found, dealt into piles.
fn ways_into<C: Coding>(
  found: Search<C>,
  by_job: [Piles],
  target_count: Size,
) -> List<List<WaysIn>> {
  parallel.filled_by(min(pile_count, target_count), pile => {
    var by_target = List.filled((target_count - pile).ceil_div(pile_count), List<Step>())
    for piles in by_job {
      for step in piles[pile] { by_target[step.target / pile_count].push(step) }
    }

    var ways_in = List<WaysIn>()
    for own in take by_target {
      lottery = Lottery.of(own.map(step => F64(start_of(found, step).ways())))
      ways_in.push(WaysIn { lottery, steps: own })
    }

    ways_in
  })
}

simd fn sieve_for(targets: [Position], family: Family) -> Sieve {
  var routes = List<(Lineup, MoveSet)>()
  for group in family.groups {
    for bit, move in group.moves {
      if routes.size > max_routes { return Sieve.open() }
      for target in targets {
        lineup = move.shuffle.lineup_before(target) else continue
        routes.push((lineup, MoveSet(1) << bit))
      }
    }
  }

  Sieve.of(routes)
}

// Takes a run of whole blocks, and returns its steps for each pile.
fn steps_from<C: Coding>(
  found: Search<C>,
  run: Block,
  sieve: Sieve,
  targets: Table<C.Node>,
) -> Piles {
  var piles = List.filled(pile_count, List<Step>())
  var selection = Selection<C>.new(), arrivals = List<(u16, u32)>()
  (stop, shard) = (u16(run.link.stop), u16(run.shard))
  for group in found.plan.families[run.link.beats].groups {
    selection.sift(found.coding, found.nodes_in(run), group, sieve)
    selection.each_move(group, (move, starts, chosen) => {
      find_arrivals(found.coding, starts, chosen, move, targets, edit arrivals)
      for (i, target) in arrivals {
        index = u32(run.start + starts[i].index)
        for figure in move.figures {
          step = Step { target, figure: u32(figure), stop, shard, index }
          piles[target % pile_count].push(step)
        }
      }
    })
  }

  block_size = found.block_size(run.link)
  for edit pile in piles {
    pile.sort_by_int(step => (((step.index - run.start) / block_size) << 32) + step.figure)
  }

  piles
}

// Lists the chosen starts from which the move leads to a target, each with that target.
simd fn find_arrivals<C: Coding>(
  coding: C,
  starts: [Start<C.Node>],
  chosen: [u16],
  move: Move,
  targets: Table<C.Node>,
  edit arrivals: List<(u16, u32)>,
) {
  arrivals.clear()
  for i in chosen {
    (after, _) = coding.after(starts[i].node, starts[i].dancers, move)
    if targets.find(after) is some(target) { arrivals.push((i, u32(target))) }
  }
}
