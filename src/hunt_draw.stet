// Draws different dances at random from those that a hunt counted. As they walk back from the
// finish, each stop's layer is sifted for the ways in. A trail's place is its state's index there.
import parallel
import random { Rng }
import ./agenda { Agenda, State }
import ./beam
import ./hunt { Hunt, Ways }
import ./position { Lineup, lineup_of }
import ./raffle { Lottery, Raffle, Winner }
import ./trails { Origin, Trail }

type Step = Origin<Size>

// Returns `wanted` different dances, or all of them if there are fewer. Each is a list of positions
// in the book's figures.
pub fn dances(found: Hunt, wanted: Size, edit rng: Rng) -> List<List<Size>> {
  claim result.size == min(wanted, found.dance_count())

  count = Size(min(found.dance_count(), u64(wanted)))
  trails.walk_back<Size, Step>(
    count,
    found.layers.size - 1,
    draw_endings(found, count, edit rng),
    (stop, here) => draw_steps(found, stop, here, edit rng),
    step => step,
  )
}

// Draws the states that the dances end in.
fn draw_endings(found: Hunt, count: Size, edit rng: Rng) -> List<Winner<Size>> {
  lottery = Lottery.of(found.endings().map(((_, ways)) => F64(ways.count)))
  lottery.shares(count, edit rng).map((index, share) => Winner { choice: index, share })
}

// Draws the steps by which each trail's dances come to this stop.
fn draw_steps(found: Hunt, stop: Size, here: [Trail<Size>], edit rng: Rng) -> List<Raffle<Step>> {
  var targets = Map<State, List<Size>>()
  for i, trail in here {
    targets.get_or_insert(found.layers[stop][trail.place].0, []).push(i)
  }

  lineups = Set.of(targets.map((state, _) => lineup_of(state.position.lanes)))

  var drawn = here.map(trail => Raffle<Step>.new(trail.count))
  for link in found.agenda.stops[stop].earlier {
    calls = found.agenda.calls_from(link.stop, link.beats)
    layer = found.layers[link.stop]
    size = beam.batch_size(calls.size)
    for start in 0..layer.size by size {
      by_state = parallel.map(layer[start..].first_items(size), ((state, _)) => {
        arrivals(found.agenda, state, calls, lineups, targets)
      })

      var ways_in = Map<Size, List<Step>>()
      for i, own in by_state {
        for (figure, target) in own {
          ways_in.get_or_insert(target, []).push(Step { figure, stop: link.stop, place: start + i })
        }
      }

      for target, steps in ways_in {
        lottery = Lottery.of(steps.map(step => F64(layer[step.place].1.count)))
        for i in targets.value_at(target) { drawn[i].enter(steps, lottery, edit rng) }
      }
    }
  }

  drawn
}

// Lists each figure that leads from the state to a target, with that target's position.
simd fn arrivals(
  agenda: Agenda,
  state: State,
  calls: [Size],
  lineups: Set<Lineup>,
  targets: Map<State, List<Size>>,
) -> List<(Size, Size)> {
  var found = List<(Size, Size)>()
  for index in calls {
    call = agenda.calls[index]
    position = call.shuffle.apply(state.position)
    if not lineups.has(lineup_of(position.lanes)) or not state.allows(call) { continue }
    owed = state.owed & ~agenda.granted_by(call, state.position.lanes)
    after = State { position, owed, used: state.used.after(call.shuffle.figure) }
    if targets.position(after) is some(target) { found.push((call.shuffle.figure, target)) }
  }

  found
}
