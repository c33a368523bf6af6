// Counts the dances that grant the wishes. Like the search without wishes, it has a layer for each
// stop in the music, with the number of ways to reach each state there.
//
// The dances that are wished for may be very rare. So if room runs out it doesn't keep just any
// states, but favors those that grant more wishes and have more ways to reach them.
import parallel
import ./agenda { Agenda, Call, State, WishSet }
import ./beam { Beam, Candidate, Merging }
import ./table { mix }

// A state takes the room of this many of the positions that a search without wishes keeps.
const positions_per_state = 4

// All cores share about this many pairs of a state and a figure, before their finds are merged.
const batch_work = 1 << 17

// Granting one more wish is worth as much as having this many times the ways.
const wish_worth = 32.0

pub data Ways { count: u64 }

pub Ways is Merging {
  fn merge(edit self, other: Ways) { @count = @count.saturating_add(other.count) }
}

pub type Hunt {
  pub readonly agenda: Agenda,

  // The last has only the states at the finish that owe no wish.
  pub readonly layers: List<List<(State, Ways)>>,
  pub readonly is_cut_short: Bool,  // If so, there may be more dances than were counted.
  room: Int,                        // how many more states it may keep
  seed: u64,
}

pub fn Hunt.run(take agenda: Agenda, positions: u32, seed: Int) -> Hunt {
  room = Int(positions) / (positions_per_state + agenda.opening.used.size / 4)
  var hunt = Hunt {
    layers: [[(agenda.opening, Ways { count: 1 })]],
    agenda,
    is_cut_short: false,
    room,
    seed: u64.wrap(seed),
  }

  for left in reverse 1..hunt.agenda.stops.size { hunt.advance(hunt.share_of_room(left)) }
  finish = hunt.agenda.finish
  hunt.layers[hunt.layers.size - 1].retain(((state, _)) => {
    state.owed == 0 and finish.admits(state.position)
  })

  hunt
}

pub fn Hunt.endings(self) -> [(State, Ways)] { @layers[@layers.size - 1] }

pub fn Hunt.dance_count(self) -> u64 {
  var total: u64 = 0
  for (_, ways) in @endings() { total = total.saturating_add(ways.count) }
  total
}

// What a small layer doesn't use is left for the larger ones after it. Every layer gets some room.
fn Hunt.share_of_room(self, layers_left: Size) -> Size { max(@room / layers_left, 1) }

pub fn batch_size(calls: [Size]) -> Size { batch_work.ceil_div(calls.size + 1) }

// Adds the next stop's layer.
fn Hunt.advance(edit self, room: Size) {
  var found = Beam<State, Ways>.new(room)
  for link in @agenda.stops[@layers.size].earlier {
    calls = @agenda.calls_from(link.stop, link.beats)
    for batch in @layers[link.stop].chunks(batch_size(calls)) {
      by_state = parallel.map(batch, ((state, ways)) => @successors(state, ways, calls, found.bar))
      for candidates in take by_state { found.add_all(candidates) }
    }
  }

  (layer, has_dropped) = found.finish()
  @room -= layer.size
  @is_cut_short |= has_dropped
  @layers.push(layer)
}

simd fn Hunt.successors(
  self,
  state: State,
  ways: Ways,
  calls: [Size],
  bar: F64?,
) -> List<Candidate<State, Ways>> {
  var found = List<Candidate<State, Ways>>(), luck = mix(state.position.hash(), @seed ^ state.owed)
  for word in state.used { luck = mix(luck, word) }
  for index in calls {
    call = @agenda.calls[index]
    if not state.allows(call) { continue }
    position = call.shuffle.apply(state.position)
    owed = state.owed & ~@agenda.granted_by(call, state.position.lanes)
    merit = merit_of(ways, @agenda.opening.owed & ~owed, mix(luck, u64(index)))
    if bar is some(least) and merit <= least { continue }
    key = State { position, owed, used: state.used_after(call) }
    found.push(Candidate { key, value: ways, merit })
  }

  found
}

// With `luck` at random, the chance of having more than some high merit goes up with the worth.
inline fn merit_of(ways: Ways, granted: WishSet, luck: u64) -> F64 {
  F64(ways.count) * wish_worth.powi(granted.count_ones()) / F64(luck | 1)
}
