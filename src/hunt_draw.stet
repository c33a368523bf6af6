// Draws different dances at random from those that a hunt counted. As in the draw without wishes,
// they walk back from the finish together, and each stop's layer is sifted for the ways in.
import parallel
import random { Rng }
import ./agenda { Agenda, State }
import ./beam
import ./hunt { Hunt, Ways }
import ./position { Lineup, lineup_of }
import ./raffle { Lottery, Raffle }

// Some of the dances being drawn, which have the same figures from one state on.
data Trail { first: Size, count: Size }

// A figure, danced from the state at this place in an earlier stop's layer.
data Step { figure: Size, stop: Size, index: Size }

// Returns `wanted` different dances, or all of them if there are fewer. Each is a list of positions
// in the book's figures.
pub fn dances(found: Hunt, wanted: Size, edit rng: Rng) -> List<List<Size>> {
  claim result.size == min(wanted, found.dance_count())

  count = Size(min(found.dance_count(), u64(wanted)))
  last = found.layers.size - 1
  var drawn = List.filled(count, List<Size>())

  // Each stop has its trails by their places in its layer.
  var trails = List.filled(last + 1, List<(Size, Trail)>()), first: Size = 0
  endings = Lottery.of(found.endings().map(((_, ways)) => F64(ways.count)))
  for index, share in endings.shares(count, edit rng) {
    trails[last].push((index, Trail { first, count: share }))
    first += share
  }

  for stop in reverse 1..last + 1 {
    here = replace(edit trails[stop], [])
    if here.is_empty() { continue }

    for i, own in draw_steps(found, stop, here, edit rng) {
      first = here[i].1.first
      for winner in own.result() {
        step = winner.choice
        for edit dance in drawn[first..first + winner.share] { dance.push(step.figure) }
        trails[step.stop].push((step.index, Trail { first, count: winner.share }))
        first += winner.share
      }
    }
  }

  for edit dance in drawn { dance.reverse() }
  drawn
}

// Draws the steps by which each trail's dances come to this stop.
fn draw_steps(
  found: Hunt,
  stop: Size,
  trails: [(Size, Trail)],
  edit rng: Rng,
) -> List<Raffle<Step>> {
  var targets = Map<State, List<Size>>()
  for i, (index, _) in trails {
    targets.get_or_insert(found.layers[stop][index].0, []).push(i)
  }

  lineups = Set.of(targets.map((state, _) => lineup_of(state.position.lanes)))

  var drawn = trails.map(((_, trail)) => Raffle<Step>.new(trail.count))
  for link in found.agenda.stops[stop].earlier {
    calls = found.agenda.calls_from(link.stop, link.beats)
    layer = found.layers[link.stop]
    size = beam.batch_size(calls.size)
    for start in 0..layer.size by size {
      by_state = parallel.map(layer[start..].first_items(size), ((state, _)) => {
        arrivals(found.agenda, state, calls, lineups, targets)
      })

      var ways_in = Map<Size, List<Step>>()
      for i, own in by_state {
        for (figure, target) in own {
          ways_in.get_or_insert(target, []).push(Step { figure, stop: link.stop, index: start + i })
        }
      }

      for target, steps in ways_in {
        lottery = Lottery.of(steps.map(step => F64(layer[step.index].1.count)))
        for i in targets.value_at(target) { drawn[i].enter(steps, lottery, edit rng) }
      }
    }
  }

  drawn
}

// Lists each figure that leads from the state to a target, with that target's position.
simd fn arrivals(
  agenda: Agenda,
  state: State,
  calls: [Size],
  lineups: Set<Lineup>,
  targets: Map<State, List<Size>>,
) -> List<(Size, Size)> {
  var found = List<(Size, Size)>()
  for index in calls {
    call = agenda.calls[index]
    position = call.shuffle.apply(state.position)
    if not lineups.has(lineup_of(position.lanes)) or not state.allows(call) { continue }
    owed = state.owed & ~agenda.granted_by(call, state.position.lanes)
    after = State { position, owed, used: state.used.after(call.shuffle.figure) }
    if targets.position(after) is some(target) { found.push((call.shuffle.figure, target)) }
  }

  found
}
